// Which laptops are out on loan, and which of those are due back.
import time { Date }
import ./offers { Turn }
import ./school { School }

pub type Recall = overdue | due_today | has_own | replacement_ready | retiring

// A loan is due back if it has a recall.
pub data Loan { tag: Text, student: Text, due: Date, recall: Recall? }

// Lists the loans by due date. `turns` are the school's present offers.
pub fn list(school: School, turns: [Turn], today: Date) -> List<Loan> {
  offer_to = Map.of(turns, turn => (turn.student, turn.offer))
  var loans = List<Loan>()
  for tag, asset in school.assets {
    due = asset.due else continue
    :student(student) = asset.laptop.holder() else panic("a loan ends when the laptop comes back")
    recall: Recall? = match offer_to.get(student) {
      _ if due < today => :overdue
      _ if due == today => :due_today
      none => :has_own
      some(:own(_) | :spare(_)) => :replacement_ready
      _ if school.policy.retires(asset.laptop) => :retiring
      _ => none
    }

    loans.push(Loan { tag, student, due, recall })
  }

  loans.sorted_by(loan => (loan.due, loan.tag[..]))
}
