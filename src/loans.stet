// Which laptops are out on loan, and which of those are due back.
pub module

import time { Date }
import ./offers { Turn }
import ./school { School }

pub type Recall = overdue | due_today | has_own | replacement_ready | retiring | needs_work

// A loan is due back if it has a recall.
pub data Loan { tag: Text, student: Text, due: Date, recall: Recall? }

// Lists the loans by due date. `turns` are the school's present offers.
internal fn list(school: School, turns: [Turn], today: Date) -> List<Loan> {
  // Each laptop that's on loan is listed, and each loan that's listed is real.
  claim result.size == school.assets.values().count(asset => asset.due is not none)
  claim every tag, asset in school.assets {
    asset.due is none or result.any(loan => loan.tag == tag)
  }

  claim every loan in result { is_right(loan, school, turns, today) }

  // Nobody is left with a broken loaner.
  claim every loan in result {
    loan.recall is not none or (school.assets.get(loan.tag) is some(asset) and asset.laptop.works())
  }

  offer_to = Map.of(turns, turn => (turn.student, turn.offer))
  var loans = List<Loan>()
  for tag, asset in school.assets {
    invariant every loan in loans { is_right(loan, school, turns, today) }

    due = asset.due else continue
    :student(student) = asset.laptop.holder() else panic("a loan ends when the laptop comes back")
    recall: Recall? = match offer_to.get(student) {
      _ if due < today => :overdue
      _ if due == today => :due_today
      none => :has_own
      some(:own(_) | :spare(_)) => :replacement_ready
      _ if school.policy.retires(asset.laptop) => :retiring
      _ if asset.laptop.needs_work() => :needs_work
      _ => none
    }

    loans.push(Loan { tag, student, due, recall })
  }

  loans.sorted_by(loan => (loan.due, loan.tag[..]))
}

spec fn is_right(loan: Loan, school: School, turns: [Turn], today: Date) -> Bool {
  asset = school.assets.get(loan.tag) else return false
  has_turn = turns.any(turn => turn.student == loan.student)
  is_replaced =
    turns.any(turn => turn.student == loan.student and turn.offer is :own(_) | :spare(_))
  is_needed =
    turns.any(turn => turn.student == loan.student and turn.offer is :loan(_) | :keep_loan | :wait)
  is_retiring = asset.laptop.repeat_faults() >= school.policy.retire_after
  works = asset.laptop.works()
  asset.due == loan.due and asset.laptop.holder() == :student(loan.student) and match loan.recall {
    some(:overdue) => today > loan.due
    some(:due_today) => today == loan.due
    some(:has_own) => today < loan.due and not has_turn
    some(:replacement_ready) => today < loan.due and is_replaced
    some(:retiring) => today < loan.due and is_needed and is_retiring
    some(:needs_work) => today < loan.due and is_needed and not is_retiring and not works
    none => today < loan.due and is_needed and not is_retiring and works
  }
}
