// One student's statement for one day, which their family may see, as it's about nobody else.
pub module

import time { Date }
import ./laptop { Diagnosis, Laptop, Problem }
import ./policy { Group, Positive }
import ./privileges { Privilege }
import ./school { School }

pub data Statement {
  today: Date,
  privilege: Privilege,
  periods: List<Period>,  // By first day, tag, and then as logged.
  items: List<Item>,      // By day found, tag, and then as logged.
}

// A time that the student held a laptop. It has no end if they still do.
pub data Period { tag: Text, from: Date, to: Date? }

// A problem that was first found while the student held the laptop.
pub data Item {
  found: Date,
  tag: Text,
  symptom: Text,
  diagnosis: Diagnosis?,
  last_sound: Date?,  // Only a problem on the student's record has one.
  status: Status,
  may_appeal: MayAppeal,
}

pub type Status =
  | on_device
  | awaits_diagnosis
  | waived
  | under_appeal
  | lapsed
  | counts(until: Date?)  // The first day that it won't, unless that never comes.

pub type MayAppeal = no | yes(last_day: Date?)

// Returns none if the student isn't enrolled. As for a standing, for an earlier day, apply only the
// events up to that day.
pub fn Statement.of(school: School, student: Str, today: Date) -> Statement? {
  require not (school.latest is some(latest) and today < latest)

  enrolled = privileges.list(school, today)
  privilege = try enrolled.first_where(each => each.student == student)
  appeal_days = school.policy.appeal_within_days
  var periods = List<Period>(), items = List<Item>()
  for tag, asset in school.assets {
    periods.append(periods_with(student, tag, asset.laptop))
    items.append(items_on(tag, asset.laptop, privilege, appeal_days, today))
  }

  periods.sort_by(period => (period.from, period.tag[..]))
  items.sort_by(item => (item.found, item.tag[..]))
  Statement { today, privilege, periods, items }
}

fn periods_with(student: Str, tag: Text, record: Laptop) -> List<Period> {
  var periods = List<Period>()
  for at, line in record.history {
    if line.what is :moved and line.custody.holder.is_student(student) {
      next_move = record.history[at + 1..].first_where(later => later.what is :moved)
      periods.push(Period { tag, from: line.date, to: next_move?.date })
    }
  }

  periods
}

fn items_on(
  tag: Text,
  record: Laptop,
  privilege: Privilege,
  appeal_days: Positive?,
  today: Date,
) -> List<Item> {
  var items = List<Item>()
  for problem in record.problems {
    check = record.history[problem.found_at]
    if not check.custody.holder.is_student(privilege.student) { continue }
    items.push(Item {
      found: check.date,
      tag,
      symptom: problem.symptom,
      diagnosis: problem.diagnosis,
      last_sound: if record.assignment(problem) is :custody(_, date) { date } else { none },
      status: status_of(record, problem, privilege.group, today),
      may_appeal: may_appeal(record, problem, appeal_days, today),
    })
  }

  items
}

// What the problem means for the student who held the laptop when it was found.
fn status_of(record: Laptop, problem: Problem, group: Group, today: Date) -> Status {
  if record.assignment(problem) is :device(_) { return :on_device }
  charge = record.liability(problem) else return :awaits_diagnosis
  match problem.dispute {
    :waived => :waived
    :under_appeal(_) => :under_appeal
    _ if not privileges.still_counts(charge, group, today) => :lapsed
    :undisputed | :denied => :counts(privileges.lapses_on(charge, group))
  }
}

fn may_appeal(record: Laptop, problem: Problem, appeal_days: Positive?, today: Date) -> MayAppeal {
  if record.objection(problem, today, :appeal, appeal_days) is not none { return :no }
  :yes(problem.last_day_to_appeal(appeal_days))
}
