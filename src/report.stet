// Lays a standing or a statement out as plain-text tables.
pub module

import unicode
import ./appeals { Appeal }
import ./laptop { Assignment, Diagnosis, Holder }
import ./loans { Loan }
import ./offers { Offer }
import ./privileges { Privilege }
import ./standing { Finding, Standing }
import ./statement { Item, MayAppeal, Period, Statement, Status }

pub table Section | title: Str                 | columns: Str {
  privileges      | "Take-home privileges"     | "Student,Minor,Major,May take home"
  loaners         | "Loaners"                  | "Laptop,Student,Due,Due back now"
  retire          | "Machines to retire"       | "Laptop,Repeat faults,Where"
  next            | "Who gets what next"       | "Student,Gets"
  checks          | "Checks to do"             | "Laptop,Where"
  students        | "Students' damage records" | "Student,Found,Laptop,Symptom,Diagnosis,Last sound"
  devices         | "Laptops' fault records"   | "Laptop,Found,Symptom,Diagnosis,Repaired,Put down to"
  inventory       | "Inventory"                | "Laptop,Where,Condition,Defects,Repeat faults"
  appeals         | "Open appeals"             | "Student,Appealed,Found,Laptop,Symptom,Diagnosis,If denied"
}

pub fn section_text(standing: Standing, section: Section) -> Text {
  table_text(section.title, section.columns, rows(standing, section))
}

const item_columns = "Found,Laptop,Symptom,Diagnosis,Last sound,Status,May appeal"

// The statement's three tables, with a blank line between them.
pub fn statement_text(statement: Statement) -> Text {
  first = Section.privileges
  [
    table_text(first.title, first.columns, [privilege_row(statement.privilege)]),
    table_text("Laptops held", "Laptop,From,To", statement.periods.map(period_row)),
    table_text("Problems", item_columns, statement.items.map(item_row)),
  ].join("\n")
}

type Row = List<Text>

fn table_text(title: Str, columns: Str, body: [Row]) -> Text {
  if body.is_empty() { return "{title}: none\n" }
  heading = columns.split(',').map(column => Text(column))
  "{title}\n{unicode.format_table([heading] + body, [])}"
}

fn rows(standing: Standing, section: Section) -> List<Row> {
  // Each problem is printed once: on its student's record if it has one, or else on its laptop's.
  claim if section is :students {
    is_permutation(result, standing.findings.filter_map(student_row))
      and result.size == standing.findings.count(finding => finding.student() is not none)
      and every finding in standing.findings {
        finding.student() is none or result.any(row => shows_to_student(row, finding))
      }
  }

  claim if section is :devices {
    is_permutation(result, standing.findings.filter_map(device_row))
      and result.size == standing.findings.count(finding => finding.student() is none)
      and every finding in standing.findings {
        finding.student() is not none or result.any(row => shows_on_device(row, finding))
      }
  }

  machines = standing.machines
  match section {
    :privileges => standing.privileges.map(privilege_row)
    :loaners => standing.loans.map(loan => [loan.tag, loan.student, "{loan.due}", recall(loan)])
    :retire => machines.filter(machine => machine.condition is :to_retire).map(machine => {
      [machine.tag, "{machine.repeat_faults}", whereabouts(machine.holder)]
    })
    :next => standing.turns.map(turn => [turn.student, offer_text(turn.offer)])
    :checks => machines
      .filter(machine => machine.needs_check)
      .map(machine => { [machine.tag, whereabouts(machine.holder)] })
    :students => standing.findings.filter_map(student_row).sorted_by(row => row[0][..])
    :devices => standing.findings.filter_map(device_row).sorted_by(row => row[0][..])
    :inventory => machines.map(machine => [
      machine.tag,
      whereabouts(machine.holder),
      machine.condition.name.replace("_", " "),
      "{machine.defects}",
      "{machine.repeat_faults}",
    ])
    :appeals => standing.appeals.map(appeal_row)
  }
}

spec fn shows_to_student(row: Row, finding: Finding) -> Bool {
  [student, found, tag, symptom, diagnosis, last_sound] = row else return false
  :custody(_, date) = finding.assignment else return false
  finding.student() == student
    and found == "{finding.found}"
    and tag == finding.tag
    and symptom == finding.symptom
    and diagnosis == marked_diagnosis(finding)
    and last_sound == "{date}"
}

spec fn shows_on_device(row: Row, finding: Finding) -> Bool {
  [tag, found, symptom, diagnosis, _, _] = row else return false
  tag == finding.tag
    and found == "{finding.found}"
    and symptom == finding.symptom
    and diagnosis == diagnosis_text(finding.diagnosis)
}

fn privilege_row(privilege: Privilege) -> Row {
  [
    privilege.student,
    "{privilege.minor_used} of {privilege.group.minor_allowance}",
    "{privilege.major_used} of {privilege.group.major_allowance}",
    take_home_text(privilege),
  ]
}

fn take_home_text(privilege: Privilege) -> Text {
  if privilege.restored_on is some(date) { return "nothing (over allowance until {date})" }
  if privilege.is_suspended { return "nothing (over allowance)" }
  privilege.take_home.name.replace("_", " ")
}

fn recall(loan: Loan) -> Text {
  match loan.recall {
    none => "no"
    some(:overdue) => "yes, overdue"
    some(:due_today) => "yes, due today"
    some(:has_own) => "yes, they have their own"
    some(:replacement_ready) => "yes, a laptop is ready for them"
    some(:retiring) => "yes, it's due to retire"
    some(:needs_work) => "yes, it needs work"
  }
}

fn offer_text(offer: Offer) -> Text {
  match offer {
    :own(tag) => "{tag}, their own, back"
    :spare(tag) => "{tag} as their own"
    :loan(tag) => "{tag} on loan"
    :keep_loan => "still needs their loaner"
    :wait => "waits, as nothing is free"
  }
}

fn whereabouts(holder: Holder) -> Text {
  match holder {
    :student(student) => "with {student}"
    :place(place) => "at {place}"
  }
}

fn student_row(finding: Finding) -> Row? {
  claim (result is none) == (finding.student() is none)
  claim if result is some(row) { shows_to_student(row, finding) }

  (student, last_sound) = try finding.student_and_last_sound()
  diagnosis = marked_diagnosis(finding)
  [student, "{finding.found}", finding.tag, finding.symptom, diagnosis, "{last_sound}"]
}

// A laptop's record has every problem that isn't on a student's.
fn device_row(finding: Finding) -> Row? {
  claim (result is none) == (finding.student() is not none)
  claim if result is some(row) { shows_on_device(row, finding) }

  if finding.student_and_last_sound() is not none { return none }
  [
    finding.tag,
    "{finding.found}",
    finding.symptom,
    diagnosis_text(finding.diagnosis),
    if finding.is_repaired { "yes" } else { "no" },
    assignment_text(finding.assignment),
  ]
}

fn appeal_row(appeal: Appeal) -> Row {
  [
    appeal.charge.student,
    "{appeal.appealed}",
    "{appeal.charge.found}",
    appeal.tag,
    appeal.symptom,
    diagnosis_text(:damage(appeal.charge.severity)),
    appeal.if_denied.name.replace("_", " "),
  ]
}

fn period_row(period: Period) -> Row {
  [period.tag, "{period.from}", period.to.map(date => "{date}") else "now"]
}

fn item_row(item: Item) -> Row {
  [
    "{item.found}",
    item.tag,
    item.symptom,
    diagnosis_text(item.diagnosis),
    item.last_sound.map(date => "{date}") else "-",
    status_text(item.status),
    may_appeal_text(item.may_appeal),
  ]
}

fn status_text(status: Status) -> Text {
  match status {
    :on_device => "the device's"
    :awaits_diagnosis => "awaits diagnosis"
    :waived => "waived"
    :under_appeal => "under appeal"
    :lapsed => "lapsed"
    :same_incident(worst) => "same incident as {worst}"
    :counts(some(until)) => "counts until {until}"
    :counts(none) => "counts"
  }
}

fn may_appeal_text(may_appeal: MayAppeal) -> Text {
  match may_appeal {
    :no => "no"
    :yes(some(last_day)) => "by {last_day}"
    :yes(none) => "yes"
  }
}

fn diagnosis_text(diagnosis: Diagnosis?) -> Text {
  match diagnosis {
    none => "pending"
    some(:defect) => "defect"
    some(:wear) => "wear"
    some(:damage(severity)) => "{severity.name} damage"
  }
}

fn marked_diagnosis(finding: Finding) -> Text {
  diagnosis = diagnosis_text(finding.diagnosis)
  match finding.dispute {
    :under_appeal(_) => "{diagnosis}, under appeal"
    :waived => "{diagnosis}, waived"
    _ if finding.same_incident_as is not none => "{diagnosis}, same incident"
    :undisputed | :denied => diagnosis
  }
}

fn assignment_text(assignment: Assignment) -> Text {
  match assignment {
    :custody(custody, _) => "its time {whereabouts(custody.holder)} from {custody.since}"
    :device(:defect | :wear) => "the device"
    :device(:first_check) => "the device (no earlier check)"
    :device(:changed_hands) => "the device (moved between checks)"
    :device(:unchecked_since_repair) => "the device (no check since a repair)"
  }
}
