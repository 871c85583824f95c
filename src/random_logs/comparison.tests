// Compares all that the library says of one day with the model's answers.
import ../fixtures { day }
import ../laptop { Found }
import ../log_text
import ../policy { Policy }
import ../report
import ../school { School }
import ../standing { Finding, Standing }
import ../statement { Statement }
import ./model { Entry, names, tags }

pub fn compare(actual: School, rules: Policy, log: [Entry], today: Int) {
  answer = Standing.of(actual, day(today))
  compare_privileges(answer, rules, log, today)
  compare_findings(answer, rules, log)
  compare_appeals(answer, rules, log, today)
  compare_machines(answer, rules, log)
  compare_statements(actual, answer, log, today)
  try_offers(answer, actual)
}

fn compare_privileges(answer: Standing, rules: Policy, log: [Entry], today: Int) {
  // Just the enrolled students are listed, by name.
  expect answer.privileges.map(it => it.student)
    == names.filter(name => model.group_after(log, name) is not none)

  for privilege in answer.privileges {
    group = rules.groups[model.group_after(log, privilege.student) else panic("they're enrolled")]
    minor = model.damage_days(log, rules, privilege.student, :minor)
    major = model.damage_days(log, rules, privilege.student, :major)
    is_suspended = model.is_over(minor, major, group, today)
    wait =
      List.filled_by(20, n => n).find_where(n => not model.is_over(minor, major, group, today + n))

    // A student is suspended while the damage that still counts is over an allowance.
    expect privilege.minor_used == model.used(minor, group, today)
    expect privilege.major_used == model.used(major, group, today)
    expect privilege.is_suspended == is_suspended
    expect privilege.take_home == if is_suspended { :nothing } else { group.take_home }
    expect privilege.restored_on == if is_suspended { wait.map(n => day(today + n)) } else { none }
  }
}

// Each problem is listed, and put down to the right custody or to the device.
fn compare_findings(answer: Standing, rules: Policy, log: [Entry]) {
  faults = model.faults_in(log).sorted_by(fault => (log[fault.at].on, fault.tag[..]))
  expect answer.findings == faults.map(fault => Finding {
    tag: fault.tag,
    symptom: fault.symptom,
    found: day(log[fault.at].on),
    diagnosis: fault.diagnosis,
    is_repaired: not fault.is_open,
    assignment: model.assignment_of(log, fault),
    dispute: model.dispute_of(fault),
    same_incident_as: model.same_incident_as(log, rules, fault),
  })
}

// The open appeals are listed oldest first, with what denying each would mean.
fn compare_appeals(answer: Standing, rules: Policy, log: [Entry], today: Int) {
  expect answer.appeals
    == model.faults_in(log)
      .filter_map(fault => model.appeal_of(log, rules, fault, today))
      .sorted_by(it => (it.appealed, it.charge.student[..], it.charge.found, it.tag[..]))
}

// The machines' conditions, who gets what next and the loaners due back all follow from the log.
fn compare_machines(answer: Standing, rules: Policy, log: [Entry]) {
  machines = tags.map(tag => model.machine_after(log, rules, tag))
  turns = model.turns_after(log, rules, machines)
  loans = machines.filter_map(machine => model.loan_of(log, machine, turns, answer.today))
  expect answer.machines == machines
  expect answer.turns == turns
  expect answer.loans == loans.sorted_by(loan => (loan.due, loan.tag[..]))
}

fn compare_statements(actual: School, answer: Standing, log: [Entry], today: Int) {
  faults = model.faults_in(log).sorted_by(fault => (log[fault.at].on, fault.tag[..]))
  for privilege in answer.privileges {
    name = privilege.student
    items = faults
      .filter(fault => model.holder_after(log[..fault.at], fault.tag) == :student(name))
      .map(fault => model.item_of(log, actual.policy, name, fault, today))

    // It has the student's own row, their laptops, and each problem found in their hands.
    given = Statement.of(actual, name, day(today)) else panic("they're enrolled")
    expect given
      == Statement { today: day(today), privilege, periods: model.periods_of(log, name), items }

    // What the family reads names nobody else, and adds up.
    text = report.statement_text(given)
    counting = text.lines().filter(line => line.contains(" counts "))
    expect names.filter(each => text.contains(each)) == [name]
    expect counting.count(line => line.contains("minor damage")) == privilege.minor_used
    expect counting.count(line => line.contains("major damage")) == privilege.major_used
  }
}

// The offers go to just those who need a laptop, can all be carried out, and waste no machine.
fn try_offers(answer: Standing, take school: School) {
  for name, _ in school.students {
    has_own = answer.machines.any(machine => {
      machine.holder == :student(name)
        and machine.condition is :usable
        and not answer.loans.any(loan => loan.tag == machine.tag)
    })

    expect answer.turns.count(turn => turn.student == name) == if has_own { 0 } else { 1 }
  }

  for turn in answer.turns {
    match turn.offer {
      :own(tag) | :spare(tag) => school.apply(answer.today, :hand_out(tag, turn.student))
      :loan(tag) => school.apply(answer.today, :lend(tag, turn.student, answer.today))
      :keep_loan => expect answer.loans.any(loan => loan.student == turn.student)
      :wait => {}
    }
  }

  after = Standing.of(school, answer.today)
  expect after.turns.all(turn => turn.offer is :keep_loan | :wait)
  if after.turns.any(turn => turn.offer is :wait) {
    expect not after.machines.any(it => it.holder == :place("shelf") and it.condition is :usable)
  }
}

// The whole log's text, replayed to an earlier day, gives the standing as it was then.
pub fn compare_replay(rules: Policy, log: [Entry], until: Int) {
  replayed = log_text.replay(rules, log.map(line_of).join("\n"), day(until))
  expect replayed.later_entries == log.count(entry => entry.on > until)
  compare(replayed.school, rules, log.filter(entry => entry.on <= until), until)
}

fn line_of(entry: Entry) -> Text {
  words = match entry.event {
    :enroll(name, group) => "enroll {name} {group}"
    :leave(name) => "leave {name}"
    :add(tag, role, place) => "add {tag} {role.name} {place}"
    :hand_out(tag, name) => "handout {tag} {name}"
    :lend(tag, name, due) => "lend {tag} {name} due {due}"
    :swap(tag, loaner, place, due) => "swap {tag} {loaner} {place} due {due}"
    :extend(tag, due) => "extend {tag} due {due}"
    :move(tag, place) => "move {tag} {place}"
    :check(tag, symptoms) =>
      "check {tag} {if symptoms.is_empty() { "ok" } else { symptoms.join(" ") }}"
    :diagnose(tag, symptom, found, diagnosis) => {
      word = match diagnosis {
        :defect => "defect"
        :wear => "wear"
        :damage(severity) => "{severity.name}-damage"
      }

      "diagnose {tag} {symptom} {word}{found_text(found)}"
    }
    :repair(tag, symptom) => "repair {tag} {symptom}"
    :retire(tag) => "retire {tag}"
    :appeal(tag, symptom, found) => "appeal {tag} {symptom}{found_text(found)}"
    :deny(tag, symptom, found) => "deny {tag} {symptom}{found_text(found)}"
    :waive(tag, symptom, found) => "waive {tag} {symptom}{found_text(found)}"
  }

  "{day(entry.on)} {words}"
}

fn found_text(found: Found?) -> Text {
  date = found.map(it => " found {it.on}") else ""
  number = (found?.number).map(it => " number {it}") else ""
  date + number
}
