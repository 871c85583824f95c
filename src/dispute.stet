// Appeals and waivers, which excuse a student's damage without changing its diagnosis.
pub module

import time { Date }

// Where one problem stands. A denial is forgotten when the diagnosis changes.
pub type Dispute = undisputed | under_appeal(since: Date) | denied | waived

pub type Step = appeal | deny | waive

// Why a step can't be taken.
pub type Objection =
  | not_students_damage
  | already_waived
  | already_open
  | already_denied
  | no_open_appeal
  | late(last_day: Date)

// Excused damage stays on the student's record, but uses no allowance.
pub fn Dispute.excuses(self) -> Bool { self is :under_appeal(_) | :waived }

internal table objection_to(step: Step, present: Dispute) -> Objection? {
  _               | :waived                => :already_waived
  :appeal         | :undisputed            => none
  :appeal         | :under_appeal(_)       => :already_open
  :appeal         | :denied                => :already_denied
  :deny           | :undisputed or :denied => :no_open_appeal
  :deny or :waive | _                      => none
}

internal fn after_step(step: Step, date: Date) -> Dispute {
  match step {
    :appeal => :under_appeal(date)
    :deny => :denied
    :waive => :waived
  }
}

internal fn Dispute.after_changed_diagnosis(self, is_damage: Bool) -> Dispute {
  if self is :waived or (self is :under_appeal(_) and is_damage) { self } else { :undisputed }
}
