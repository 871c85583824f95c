// One student's statement for one day, which their family may see, as it's about nobody else.
pub module

import time { Date }
import ./laptop { Diagnosis, Laptop, Problem, Severity }
import ./policy { Policy }
import ./privileges { Privilege }
import ./school { School }

pub data Statement {
  today: Date,
  privilege: Privilege,
  periods: List<Period>,  // By first day, tag, and then as logged.
  items: List<Item>,      // By day found, tag, and then as logged.
}

// A time that the student held a laptop. It has no end if they still do.
pub data Period { tag: Text, from: Date, to: Date? }

// A problem that was first found while the student held the laptop.
pub data Item {
  found: Date,
  tag: Text,
  symptom: Text,
  diagnosis: Diagnosis?,
  last_sound: Date?,  // Only a problem on the student's record has one.
  status: Status,
  may_appeal: MayAppeal,
}

pub type Status =
  | on_device
  | awaits_diagnosis
  | waived
  | under_appeal
  | lapsed
  | same_incident(worst: Text)  // The symptom that stands for its check.
  | counts(until: Date?)        // The first day that it won't, unless that never comes.

pub type MayAppeal = no | yes(last_day: Date?)

// Returns none if the student isn't enrolled. As for a standing, for an earlier day, apply only the
// events up to that day.
pub fn Statement.of(school: School, student: Str, today: Date) -> Statement? {
  require not (school.latest is some(latest) and today < latest)

  claim (result is not none) == school.students.has(student)

  // It shows the student's own row of the report, and its items that count add up to that.
  claim if result is some(given) {
    given.privilege.student == student and privileges.list(school, today).has(given.privilege)
  }

  claim if result is some(given) {
    counting(given.items, :minor) == given.privilege.minor_used
      and counting(given.items, :major) == given.privilege.major_used
  }

  // It tells of nothing that was found in another student's hands.
  claim if result is some(given) {
    every item in given.items { is_theirs(item, given.privilege.student, school) }
  }

  enrolled = privileges.list(school, today)
  privilege = try enrolled.first_where(each => each.student == student)
  proof privileges.tally_is_a_count(privilege, privileges.all_charges(school))
  Statement {
    today,
    privilege,
    periods: periods_of(school, student),
    items: items_of(school, privilege, today),
  }
}

spec fn counting(items: [Item], severity: Severity) -> Int {
  items.count(item => item.status is :counts(_) and item.diagnosis == :damage(severity))
}

spec fn is_theirs(item: Item, student: Text, school: School) -> Bool {
  school.assets.get(item.tag) is some(asset) and was_found_with(student, item, asset.laptop)
}

spec fn was_found_with(student: Text, item: Item, laptop: Laptop) -> Bool {
  opaque
  any problem in laptop.problems {
    problem.symptom == item.symptom
      and problem.diagnosis == item.diagnosis
      and laptop.history.get(problem.found_at) is some(check)
      and check.date == item.found
      and check.custody.holder == :student(student)
  }
}

fn periods_of(school: School, student: Str) -> List<Period> {
  var periods = List<Period>()
  for tag, asset in school.assets {
    history = asset.laptop.history
    for at, record in history {
      if record.what is :moved and record.custody.holder.is_student(student) {
        next_move = history[at + 1..].first_where(later => later.what is :moved)
        periods.push(Period { tag, from: record.date, to: next_move?.date })
      }
    }
  }

  periods.sorted_by(period => (period.from, period.tag[..]))
}

fn items_of(school: School, privilege: Privilege, today: Date) -> List<Item> {
  claim every item in result { is_theirs(item, privilege.student, school) }
  claim every severity: Severity {
    counting(result, severity)
      == privileges.charges_on_all(school.assets.values(), school.policy)
        .count(charge => privileges.uses_allowance(charge, privilege, severity))
  }

  var items = List<Item>()
  for tag, asset in school.assets {
    invariant every severity: Severity {
      counting(items, severity)
        == privileges.charges_on_all(
          school.assets.values()[..school.assets.size - _rest.size()],
          school.policy,
        ).count(charge => privileges.uses_allowance(charge, privilege, severity))
    }

    items.append(items_on(tag, asset.laptop, privilege, school.policy, today))
  }

  items.sorted_by(item => (item.found, item.tag[..]))
}

fn items_on(
  tag: Text,
  laptop: Laptop,
  privilege: Privilege,
  rules: Policy,
  today: Date,
) -> List<Item> {
  claim every item in result {
    item.tag == tag and was_found_with(privilege.student, item, laptop)
  }

  claim every severity: Severity {
    counting(result, severity) == privileges.charges_on(laptop, rules)
      .count(charge => privileges.uses_allowance(charge, privilege, severity))
  }

  var items = List<Item>()
  for at, problem in laptop.problems {
    invariant every severity: Severity {
      counting(items, severity)
        == laptop.problems[..at]
          .filter_map(each => laptop.charge(each, rules))
          .count(charge => privileges.uses_allowance(charge, privilege, severity))
    }

    check = laptop.history[problem.found_at]
    if not check.custody.holder.is_student(privilege.student) { continue }
    items.push(Item {
      found: check.date,
      tag,
      symptom: problem.symptom,
      diagnosis: problem.diagnosis,
      last_sound: if laptop.assignment(problem) is :custody(_, date) { date } else { none },
      status: status_of(laptop, problem, privilege, rules),
      may_appeal: may_appeal(laptop, problem, rules, today),
    })
  }

  items
}

// What the problem means for the student who held the laptop when it was found.
fn status_of(laptop: Laptop, problem: Problem, privilege: Privilege, rules: Policy) -> Status {
  if laptop.assignment(problem) is :device(_) { return :on_device }
  charge = laptop.liability(problem) else return :awaits_diagnosis
  match problem.dispute {
    :waived => :waived
    :under_appeal(_) => :under_appeal
    _ if not privileges.still_counts(charge, privilege.lapsed_through) => :lapsed
    _ if laptop.same_incident_as(problem, rules) is some(worst) => :same_incident(worst)
    :undisputed | :denied => :counts(privileges.lapses_on(charge.found, privilege.group))
  }
}

fn may_appeal(laptop: Laptop, problem: Problem, rules: Policy, today: Date) -> MayAppeal {
  claim (result is :no) == not laptop.allows_step(problem, today, :appeal, rules)

  // The family is told the true deadline.
  claim if result is :yes(last_day) {
    every date: Date {
      laptop.allows_step(problem, date, :appeal, rules)
        == not (last_day is some(last) and date > last)
    }
  }

  if laptop.objection(problem, today, :appeal, rules) is not none { return :no }
  :yes(laptop.last_day_to_appeal(problem, rules))
}
