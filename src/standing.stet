// The library's whole answer for one day.
import time { Date }
import ./laptop { Assignment, Diagnosis, Holder }
import ./loans { Loan }
import ./offers { Turn }
import ./privileges { Privilege }
import ./school { School }

pub data Standing {
  today: Date,
  privileges: List<Privilege>,
  loans: List<Loan>,
  machines: List<Machine>,  // By tag.
  turns: List<Turn>,
  findings: List<Finding>,  // By the date found, and then by tag.
}

pub type Condition = usable | needs_work | to_retire | retired

pub data Machine {
  tag: Text,
  holder: Holder,
  condition: Condition,
  defects: Size,
  repeat_faults: Size,

  // A student holds it, and no damage can count against them until it has been checked.
  needs_check: Bool,
}

// A problem, and what it's put down to.
pub data Finding {
  tag: Text,
  symptom: Text,
  found: Date,
  diagnosis: Diagnosis?,
  is_repaired: Bool,
  assignment: Assignment,
}

// A school can't be wound back, so for an earlier day, apply only the events up to that day.
pub fn Standing.of(school: School, today: Date) -> Standing {
  require not (school.latest is some(latest) and today < latest)

  turns = offers.list(school)
  Standing {
    today,
    privileges: privileges.list(school, today),
    loans: loans.list(school, turns, today),
    machines: machines(school),
    turns,
    findings: findings(school),
  }
}

fn machines(school: School) -> List<Machine> {
  // Each laptop is listed once, with its holder.
  claim result.size == school.assets.size
  claim every tag, asset in school.assets {
    result.any(machine => {
      machine.tag == tag
        and machine.holder == asset.laptop.holder()
        and (machine.condition is :to_retire)
          == (not asset.is_retired and asset.laptop.repeat_faults() >= school.policy.retire_after)
    })
  }

  var list = List<Machine>()
  for tag, asset in school.assets {
    record = asset.laptop
    list.push(Machine {
      tag,
      holder: record.holder(),
      condition: condition(asset.is_retired, school.policy.retires(record), record.needs_work()),
      defects: record.defects(),
      repeat_faults: record.repeat_faults(),
      needs_check: record.holder() is :student(_) and not record.was_just_checked(),
    })
  }

  list.sorted_by(machine => machine.tag[..])
}

table condition(is_retired: Bool, is_due_to_retire: Bool, needs_work: Bool) -> Condition {
  true | _    | _    => :retired
  _    | true | _    => :to_retire
  _    | _    | true => :needs_work
  _    | _    | _    => :usable
}

fn findings(school: School) -> List<Finding> {
  var list = List<Finding>()
  for tag, asset in school.assets {
    for problem in asset.laptop.problems {
      list.push(Finding {
        tag,
        symptom: problem.symptom,
        found: asset.laptop.history[problem.found_at].date,
        diagnosis: problem.diagnosis,
        is_repaired: problem.is_repaired,
        assignment: asset.laptop.assignment(problem),
      })
    }
  }

  list.sorted_by(finding => (finding.found, finding.tag[..]))
}
