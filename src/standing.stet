// The library's whole answer for one day.
pub module

import time { Date }
import ./appeals { Appeal }
import ./dispute { Dispute }
import ./laptop { Assignment, Charge, Diagnosis, Holder, Laptop, Problem }
import ./loans { Loan }
import ./offers { Turn }
import ./policy { Policy }
import ./privileges { Privilege }
import ./school { School }

pub data Standing {
  today: Date,
  privileges: List<Privilege>,
  loans: List<Loan>,
  machines: List<Machine>,  // By tag.
  turns: List<Turn>,
  findings: List<Finding>,  // By the date found, and then by tag.
  appeals: List<Appeal>,
}

pub type Condition = usable | needs_work | to_retire | retired

pub data Machine {
  tag: Text,
  holder: Holder,
  condition: Condition,
  defects: Size,
  repeat_faults: Size,

  // A student holds it, and no damage can count against them until it has been checked.
  needs_check: Bool,
}

// A problem, and what it's put down to.
pub data Finding {
  tag: Text,
  symptom: Text,
  found: Date,
  diagnosis: Diagnosis?,
  is_repaired: Bool,
  assignment: Assignment,
  dispute: Dispute,

  // The symptom that stands for its check, so that this wouldn't count even with no excuse.
  same_incident_as: Text? = none,
}

// The student whose record it's on, if it's on one.
pub spec fn Finding.student(self) -> Text? {
  if @assignment is :custody(custody, _) and custody.holder is :student(name) { name } else { none }
}

// What a reader of the records would take it to cost a student.
pub spec fn Finding.charge(self) -> Charge? {
  student = @student() else return none
  some(:damage(severity)) = @diagnosis else return none
  if @dispute is :under_appeal(_) | :waived or @same_incident_as is not none { return none }
  Charge { student, severity, found: @found }
}

// Returns whose record it's on, and the day of the check before, or none if it's on its laptop's.
internal fn Finding.student_and_last_sound(self) -> (Str, Date)? {
  claim (result is none) == (@student() is none)
  claim if result is some((student, _)) { @student() == student }

  :custody(custody, last_sound) = @assignment else return none
  :student(student) = custody.holder else return none
  (student, last_sound)
}

// What it would cost a student by itself, if no appeal or waiver had been logged.
pub fn Finding.liability(self) -> Charge? {
  claim result == Finding { ..self, dispute: :undisputed, same_incident_as: none }.charge()

  (student, _) = try @student_and_last_sound()
  some(:damage(severity)) = @diagnosis else return none
  Charge { student, severity, found: @found }
}

pub spec fn charges_in(listed: [Finding]) -> [Charge] {
  listed.filter_map(finding => finding.charge())
}

// A school can't be wound back, so for an earlier day, apply only the events up to that day.
pub fn Standing.of(school: School, today: Date) -> Standing {
  require not (school.latest is some(latest) and today < latest)

  // A student's allowances are used by just the damage that's on their record.
  claim every privilege in result.privileges {
    privileges.tallies(privilege, charges_in(result.findings))
  } by {
    privileges.order_is_ignored(
      privilege,
      privileges.all_charges(school),
      charges_in(result.findings),
    )
  }

  // Each part is for this school and this day, so the claims of the function that makes it apply.
  claim result.today == today
    and result.privileges == privileges.list(school, today)
    and result.turns == offers.list(school)
    and result.loans == loans.list(school, result.turns, today)
    and result.machines == machines(school)
    and result.findings == findings(school)
    and result.appeals == appeals.list(result.findings, result.privileges)

  turns = offers.list(school)
  enrolled = privileges.list(school, today)
  all_findings = findings(school)
  Standing {
    today,
    appeals: appeals.list(all_findings, enrolled),
    privileges: enrolled,
    loans: loans.list(school, turns, today),
    machines: machines(school),
    turns,
    findings: all_findings,
  }
}

fn machines(school: School) -> List<Machine> {
  // Each laptop is listed once, with its holder.
  claim result.size == school.assets.size
  claim every tag, asset in school.assets {
    result.any(machine => {
      machine.tag == tag
        and machine.holder == asset.laptop.holder()
        and (machine.condition is :to_retire)
          == (not asset.is_retired and asset.laptop.repeat_faults() >= school.policy.retire_after)
    })
  }

  // A check is asked for just when what the next one finds couldn't count against the holder.
  claim every machine in result {
    school.assets.get(machine.tag) is some(asset)
      and asset.laptop.history.last() is some(latest)
      and machine.needs_check
        == (latest.custody.holder is :student(_) and latest.what is not :checked(_))
  }

  var list = List<Machine>()
  for tag, asset in school.assets {
    laptop = asset.laptop
    list.push(Machine {
      tag,
      holder: laptop.holder(),
      condition: condition(asset.is_retired, school.policy.retires(laptop), laptop.needs_work()),
      defects: laptop.defects(),
      repeat_faults: laptop.repeat_faults(),
      needs_check: laptop.holder() is :student(_) and not laptop.was_just_checked(),
    })
  }

  list.sorted_by(machine => machine.tag[..])
}

table condition(is_retired: Bool, is_due_to_retire: Bool, needs_work: Bool) -> Condition {
  true | _    | _    => :retired
  _    | true | _    => :to_retire
  _    | _    | true => :needs_work
  _    | _    | _    => :usable
}

fn findings(school: School) -> List<Finding> {
  // Each problem is listed, as its laptop has it, and nothing else is.
  claim result.size == school.assets.values().sum(asset => asset.laptop.problems.size)
  claim every tag, asset in school.assets {
    every problem in asset.laptop.problems {
      result.any(finding => reports(finding, tag, asset.laptop, problem))
    }
  }

  claim every finding in result { is_real(finding, school) }

  // The damage on the students' records is just what they're charged for.
  claim is_permutation(charges_in(result), privileges.all_charges(school))

  var list = List<Finding>()
  for tag, asset in school.assets {
    invariant charges_in(list) == privileges.charges_on_all(
      school.assets.values()[..school.assets.size - _rest.size()],
      school.policy,
    )

    // Stating this keeps the proof quick.
    invariant every finding in list { is_real(finding, school) }

    list.append(findings_on(tag, asset.laptop, school.policy))
  }

  prove charges_in(list) == privileges.all_charges(school)
  spec unsorted = list
  list.sort_by(finding => (finding.found, finding.tag[..]))
  prove every charge: Charge {
    charges_in(list).count_of(charge) == charges_in(unsorted).count_of(charge)
  } by {
    counts_by_finding(list, charge)
    counts_by_finding(unsorted, charge)
  }

  list
}

fn findings_on(tag: Text, laptop: Laptop, rules: Policy) -> List<Finding> {
  claim result.size == laptop.problems.size
  claim every at, problem in laptop.problems { reports(result[at], tag, laptop, problem) }
  claim charges_in(result) == privileges.charges_on(laptop, rules)

  laptop.problems.map(problem => Finding {
    tag,
    symptom: problem.symptom,
    found: laptop.history[problem.found_at].date,
    diagnosis: problem.diagnosis,
    is_repaired: problem.is_repaired,
    assignment: laptop.assignment(problem),
    dispute: problem.dispute,
    same_incident_as: laptop.same_incident_as(problem, rules),
  })
}

spec fn is_real(finding: Finding, school: School) -> Bool {
  school.assets.get(finding.tag) is some(asset)
    and asset.laptop.problems.any(problem => reports(finding, finding.tag, asset.laptop, problem))
}

spec fn reports(finding: Finding, tag: Text, laptop: Laptop, problem: Problem) -> Bool {
  opaque
  finding.tag == tag
    and finding.symptom == problem.symptom
    and finding.found == laptop.history.get(problem.found_at)?.date
    and finding.diagnosis == problem.diagnosis
    and finding.is_repaired == problem.is_repaired
    and finding.dispute == problem.dispute
    and laptop.explains(problem, finding.assignment)
}

proof fn counts_by_finding(listed: [Finding], charge: Charge) {
  claim charges_in(listed).count_of(charge) == listed.count(finding => finding.charge() == charge)

  if listed.size > 0 { counts_by_finding(listed[..listed.size - 1], charge) }
}
