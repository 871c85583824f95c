// Compares the library with a slow model, on long random logs in a small school. The model keeps
// only the entries that were accepted, and answers each question by searching them.
import random
import time { Date }
import ./appeals { Appeal, IfDenied }
import ./dispute { Dispute }
import ./fixtures { day, refusal_of, sample_policy }
import ./laptop { Assignment, Charge, Custody, Diagnosis, Found, Holder, Severity }
import ./loans { Loan, Recall }
import ./log_text
import ./offers { Offer, Turn }
import ./policy { Group, Policy, TakeHome }
import ./report
import ./school { Event, Role, School }
import ./standing { Finding, Machine, Standing }
import ./statement { Item, Period, Statement }

const tags: List<Text> = ["L1", "L2", "L3", "X1", "X2"]
const names: List<Text> = ["ann", "bo", "cy"]

data Entry { on: Int, event: Event }

data Fault {
  tag: Text,
  symptom: Text,
  at: Int,
  diagnosis: Diagnosis?,
  is_open: Bool,
  rulings: List<Entry> = [],  // Its appeals, denials, waivers and changes of diagnosis.
}

fn holder_after(log: [Entry], tag: Str) -> Holder? {
  for at, entry in reverse log {
    match entry.event {
      :add(it, _, place) | :move(it, place) | :swap(it, _, place, _) if it == tag => {
        return :place(place)
      }
      :hand_out(it, name) | :lend(it, name, _) if it == tag => return :student(name)
      :swap(other, it, _, _) if it == tag => return holder_after(log[..at], other)
      else => {}
    }
  }

  none
}

fn due_after(log: [Entry], tag: Str) -> Date? {
  for entry in reverse log {
    match entry.event {
      :lend(it, _, due) | :swap(_, it, _, due) | :extend(it, due) if it == tag => return due
      :move(it, _) | :swap(it, _, _, _) if it == tag => return none
      else => {}
    }
  }

  none
}

fn group_after(log: [Entry], name: Str) -> Text? {
  for entry in reverse log {
    if entry.event is :enroll(it, group) and it == name { return group }
    if entry.event == :leave(name) { return none }
  }

  none
}

fn find_fault(log: [Entry], faults: [Fault], tag: Str, symptom: Str, found: Found?) -> Int? {
  fits = faults.filter(
    it => it.tag == tag and it.symptom == symptom and match found {
      some(named) => named.on == day(log[it.at].on)
      none => it.is_open
    }
  )

  if fits.size > 1 and found?.number is none { return none }
  faults.find(try fits.get((found?.number else 1) - 1))
}

fn faults_in(log: [Entry]) -> List<Fault> {
  var faults = List<Fault>()
  for at, entry in log {
    match entry.event {
      :check(tag, symptoms) => for symptom in symptoms {
        if not faults.any(it => it.tag == tag and it.symptom == symptom and it.is_open) {
          faults.push(Fault { tag, symptom, at, diagnosis: none, is_open: true })
        }
      }
      :repair(tag, symptom) => for edit fault in faults {
        if fault.tag == tag and fault.symptom == symptom { fault.is_open = false }
      }
      :diagnose(tag, symptom, found, diagnosis) => {
        index = find_fault(log, faults, tag, symptom, found) else panic("it names one fault")
        expect faults[index].diagnosis != :defect or diagnosis == :defect
        expect not is_unfair(log[..at], faults[index], diagnosis)
        if faults[index].diagnosis != diagnosis { faults[index].rulings.push(entry) }
        faults[index].diagnosis = diagnosis
      }
      :appeal(tag, symptom, found) | :deny(tag, symptom, found) | :waive(tag, symptom, found) => {
        index = find_fault(log, faults, tag, symptom, found) else panic("it names one fault")
        faults[index].rulings.push(entry)
      }
      else => {}
    }
  }

  faults
}

// Walks back to the check before, and gives up if anyone else had the laptop or repaired it.
fn sole_holder(log: [Entry], fault: Fault) -> Text? {
  some(:student(name)) = holder_after(log[..fault.at], fault.tag) else return none
  for at in reverse 0..fault.at {
    if holder_after(log[..at + 1], fault.tag) != :student(name) { return none }
    if log[at].event is :repair(tag, _) and tag == fault.tag { return none }
    if log[at].event is :check(tag, _) and tag == fault.tag { return name }
  }

  none
}

// The diagnosis is harsher, and would count against a student, though another has had the laptop
// with the fault unrepaired.
fn is_unfair(log: [Entry], fault: Fault, diagnosis: Diagnosis) -> Bool {
  order: List<Diagnosis?> = [:wear, :damage(:minor), :damage(:major)]
  present = order.find(fault.diagnosis) else return false
  if not order[present + 1..].has(diagnosis) { return false }
  first = sole_holder(log, fault) else return false
  for at in fault.at..log.size {
    if log[at].event == :repair(fault.tag, fault.symptom) { return false }
    if holder_after(log[..at + 1], fault.tag) is some(:student(name)) and name != first {
      return true
    }
  }

  false
}

// Counts the unbroken runs of checks that named the fault, up to its repair.
fn appearances(log: [Entry], fault: Fault) -> Int {
  var was_named = List<Bool>()
  for entry in log[fault.at..] {
    if entry.event == :repair(fault.tag, fault.symptom) { break }
    if entry.event is :check(tag, symptoms) and tag == fault.tag {
      was_named.push(symptoms.has(fault.symptom))
    }
  }

  was_named.dedup()
  was_named.count(it => it)
}

// Says whether a diagnosis with no date may follow the log.
fn may_diagnose(log: [Entry], tag: Str, symptom: Str, diagnosis: Diagnosis) -> Bool {
  pending =
    faults_in(log).filter(it => it.tag == tag and it.symptom == symptom and it.diagnosis is none)
  if not pending.any(it => it.is_open) { return false }
  diagnosis is :defect | :wear or pending.sum(it => appearances(log, it)) == 1
}

fn dispute_of(fault: Fault) -> Dispute {
  if fault.rulings.any(it => it.event is :waive(_, _, _)) { return :waived }
  if fault.rulings.last()?.event is some(:deny(_, _, _)) { return :denied }
  for entry in reverse fault.rulings {
    if entry.event is :deny(_, _, _) | :diagnose(_, _, _, :defect | :wear) { break }
    if entry.event is :appeal(_, _, _) { return :under_appeal(day(entry.on)) }
  }

  :undisputed
}

fn deadline_of(log: [Entry], fault: Fault, rules: Policy) -> Int? {
  changes = faults_in(log)
    .filter(it => it == fault or (rules.one_charge_per_check and it.at == fault.at))
    .flat_map(it => it.rulings)
    .filter(it => it.event is :diagnose(_, _, _, _))

  (try changes.map(it => it.on).max()) + try rules.appeal_within_days
}

// Says whether an appeal, a denial or a waiver may follow the log.
fn may_follow(log: [Entry], rules: Policy, entry: Entry) -> Bool {
  :appeal(tag, symptom, found) | :deny(tag, symptom, found) | :waive(tag, symptom, found) =
    entry.event else panic("it's one of the three")

  faults = faults_in(log)
  fault = faults[find_fault(log, faults, tag, symptom, found) else return false]
  if fault.diagnosis is not some(:damage(_)) or sole_holder(log, fault) is none { return false }
  is_late = deadline_of(log, fault, rules) is some(last) and entry.on > last
  match entry.event {
    :appeal(_, _, _) => dispute_of(fault) is :undisputed and not is_late
    :deny(_, _, _) => dispute_of(fault) is :under_appeal(_)
    else => dispute_of(fault) is not :waived
  }
}

fn is_dispute(event: Event) -> Bool { event is :appeal(_, _, _) | :deny(_, _, _) | :waive(_, _, _) }

fn used(days_found: [Int], group: Group, today: Int) -> Int {
  days = group.counts_for_days else return days_found.size
  days_found.count(found => today < found + days)
}

// Says whether some enroll found damage of that day too old for the group of the enroll before it.
fn lapsed_for_good(log: [Entry], rules: Policy, name: Str, found: Int) -> Bool {
  var previous: Group? = none
  for entry in log {
    if entry.event is :enroll(it, group) and it == name {
      if previous is some(left) and used([found], left, entry.on) == 0 { return true }
      previous = rules.groups[group]
    }
  }

  false
}

fn is_over(minor: [Int], major: [Int], group: Group, today: Int) -> Bool {
  used(minor, group, today) > group.minor_allowance
    or used(major, group, today) > group.major_allowance
}

fn is_excused(fault: Fault) -> Bool { dispute_of(fault) is :under_appeal(_) | :waived }

// Reads along the line of the fault's check, for other damage that stands in its place.
fn same_incident_as(log: [Entry], rules: Policy, fault: Fault) -> Text? {
  if not rules.one_charge_per_check or fault.diagnosis is not some(:damage(_)) { return none }
  if sole_holder(log, fault) is none { return none }

  :check(_, named) = log[fault.at].event else panic("a check found it")
  first_found = faults_in(log).filter(it => it.at == fault.at)
  in_order = named.filter_map(symptom => first_found.first_where(it => it.symptom == symptom))
  major = in_order.filter(it => it.diagnosis == :damage(:major))
  minor = in_order.filter(it => it.diagnosis == :damage(:minor))
  most_severe = if major.is_empty() { minor } else { major }
  match most_severe.first_where(it => not is_excused(it)) {
    some(counting) => if counting == fault { none } else { counting.symptom }
    none => if most_severe.has(fault) { none } else { most_severe[0].symptom }
  }
}

fn damage_days(log: [Entry], rules: Policy, name: Str, severity: Severity) -> List<Int> {
  faults_in(log)
    .filter(fault => fault.diagnosis == :damage(severity) and sole_holder(log, fault) == name)
    .filter(fault => dispute_of(fault) is :undisputed | :denied)
    .filter(fault => same_incident_as(log, rules, fault) is none)
    .map(fault => log[fault.at].on)
    .filter(found => not lapsed_for_good(log, rules, name, found))
}

fn compare_privileges(answer: Standing, rules: Policy, log: [Entry], today: Int) {
  expect answer.privileges.map(it => it.student)
    == names.filter(name => group_after(log, name) is not none)

  for privilege in answer.privileges {
    group = rules.groups[group_after(log, privilege.student) else panic("they're enrolled")]
    minor = damage_days(log, rules, privilege.student, :minor)
    major = damage_days(log, rules, privilege.student, :major)
    is_suspended = is_over(minor, major, group, today)
    wait = List.filled_by(20, n => n).find_where(n => not is_over(minor, major, group, today + n))
    expect privilege.minor_used == used(minor, group, today)
    expect privilege.major_used == used(major, group, today)
    expect privilege.is_suspended == is_suspended
    expect privilege.take_home == if is_suspended { :nothing } else { group.take_home }
    expect privilege.restored_on == if is_suspended { wait.map(n => day(today + n)) } else { none }
  }
}

fn moves(event: Event, tag: Str) -> Bool {
  match event {
    :add(it, _, _) | :move(it, _) | :hand_out(it, _) | :lend(it, _, _) => it == tag
    :swap(returned, lent, _, _) => returned == tag or lent == tag
    else => false
  }
}

fn checks(event: Event, tag: Str) -> Bool { event is :check(it, _) and it == tag }

fn repairs(event: Event, tag: Str) -> Bool { event is :repair(it, _) and it == tag }

// Looks at what happened between the check that found the fault and the check before.
fn assignment_of(log: [Entry], fault: Fault) -> Assignment {
  if fault.diagnosis == :defect { return :device(:defect) }
  if fault.diagnosis == :wear { return :device(:wear) }

  tag = fault.tag
  sound_at =
    log[..fault.at].find_last_where(it => checks(it.event, tag)) else return :device(:first_check)

  between = log[sound_at..fault.at]
  if between.last_where(it => moves(it.event, tag) or repairs(it.event, tag)) is some(last) {
    return :device(if moves(last.event, tag) { :changed_hands } else { :unchecked_since_repair })
  }

  arrival = log[..sound_at].last_where(it => moves(it.event, tag)) else panic("it was added")
  holder = holder_after(log[..sound_at], tag) else panic("it was added")
  :custody(Custody { holder, since: day(arrival.on) }, day(log[sound_at].on))
}

fn compare_findings(answer: Standing, rules: Policy, log: [Entry]) {
  faults = faults_in(log).sorted_by(fault => (log[fault.at].on, fault.tag[..]))
  expect answer.findings == faults.map(fault => Finding {
    tag: fault.tag,
    symptom: fault.symptom,
    found: day(log[fault.at].on),
    diagnosis: fault.diagnosis,
    is_repaired: not fault.is_open,
    assignment: assignment_of(log, fault),
    dispute: dispute_of(fault),
    same_incident_as: same_incident_as(log, rules, fault),
  })
}

// How an entry would name the fault.
fn naming(log: [Entry], fault: Fault) -> Found {
  earlier = faults_in(log[..fault.at]).count(it => {
    it.tag == fault.tag and it.symptom == fault.symptom and log[it.at].on == log[fault.at].on
  })

  Found { on: day(log[fault.at].on), number: earlier + 1 }
}

fn naming_latest(log: [Entry], tag: Str, symptom: Str) -> Found {
  faults = faults_in(log).filter(it => it.tag == tag and it.symptom == symptom)
  naming(log, faults.last() else panic("a check has found it"))
}

// Logs the denial, to see where the student stands then.
fn appeal_of(log: [Entry], rules: Policy, fault: Fault, today: Int) -> Appeal? {
  :under_appeal(appealed) = dispute_of(fault) else return none
  student = sole_holder(log, fault) else panic("it's a student's")
  some(:damage(severity)) = fault.diagnosis else panic("it's damage")
  denied = log + [Entry { on: today, event: :deny(fault.tag, fault.symptom, naming(log, fault)) }]
  minor = damage_days(denied, rules, student, :minor)
  major = damage_days(denied, rules, student, :major)
  if_denied: IfDenied = match group_after(log, student) {
    none => :has_left
    some(group) if is_over(minor, major, rules.groups[group], today) => :over_allowance
    some(_) => :within_allowance
  }

  charge = Charge { student, severity, found: day(log[fault.at].on) }
  Appeal { appealed, tag: fault.tag, symptom: fault.symptom, charge, if_denied }
}

fn compare_appeals(answer: Standing, rules: Policy, log: [Entry], today: Int) {
  expect answer.appeals
    == faults_in(log)
      .filter_map(fault => appeal_of(log, rules, fault, today))
      .sorted_by(it => (it.appealed, it.charge.student[..], it.charge.found, it.tag[..]))
}

fn machine_after(log: [Entry], rules: Policy, tag: Str) -> Machine {
  holder = holder_after(log, tag) else panic("it was added")
  faults = faults_in(log).filter(fault => fault.tag == tag)
  defects = faults.filter(fault => fault.diagnosis == :defect)
  repeats = defects.size - Set.of(defects.map(fault => fault.symptom)).size
  is_broken = faults.any(it => it.is_open and it.diagnosis is not some(:wear | :damage(:minor)))
  last_check = log.find_last_where(it => checks(it.event, tag)) else 0
  is_unchecked = log[last_check..].any(it => moves(it.event, tag) or repairs(it.event, tag))
  Machine {
    tag,
    holder,
    condition: if log.any(entry => entry.event == :retire(tag)) {
      :retired
    } else if repeats >= rules.retire_after {
      :to_retire
    } else if is_broken {
      :needs_work
    } else {
      :usable
    },
    defects: defects.size,
    repeat_faults: repeats,
    needs_check: holder is :student(_) and is_unchecked,
  }
}

// A student who needs a laptop.
data Need { name: Text, has_machine: Bool, has_loaner: Bool, since: Int, own: Text? }

fn is_in_service(machine: Machine) -> Bool { machine.condition is :usable | :needs_work }

fn need_of(log: [Entry], machines: [Machine], name: Str) -> Need? {
  if group_after(log, name) is none { return none }
  held = machines.filter(it => it.holder == :student(name) and it.condition is :usable)
  if held.any(it => due_after(log, it.tag) is none) { return none }

  var since: Int? = none, own: Text? = none
  for at, entry in log {
    match entry.event {
      :enroll(it, _) if it == name and since is none => since = entry.on
      :leave(it) if it == name => {
        since = none
        own = none
      }
      :hand_out(tag, it) if it == name => own = tag
      :hand_out(tag, _) if own == tag => own = none
      :move(tag, _) | :swap(tag, _, _, _) => {
        was_held = holder_after(log[..at], tag) == :student(name)
        if was_held and due_after(log[..at], tag) is none { since = entry.on }
      }
      else => {}
    }
  }

  if not machines.any(it => own == it.tag and is_in_service(it)) { own = none }
  has_machine = machines.any(it => it.holder == :student(name))
  Need {
    name,
    has_machine,
    has_loaner: held.size > 0,
    since: since else panic("they're enrolled"),
    own,
  }
}

fn is_loaner(tag: Str) -> Bool { tag.starts_with("X") }

// Each student in turn takes the best that suits them of what the others have left.
fn turns_after(log: [Entry], rules: Policy, machines: [Machine]) -> List<Turn> {
  needs = names
    .filter_map(name => need_of(log, machines, name))
    .sorted_by(need => (need.has_machine, need.has_loaner, need.since, need.name[..]))

  var left = machines
    .filter(
      it => it.condition is :usable and it.holder is :place(at) and rules.places[at] is :stock
    )
    .sorted_by(it => (it.defects, it.tag[..]))
    .map(it => it.tag)

  var turns = List<Turn>()
  for need in needs {
    unclaimed = left.filter(tag => not needs.any(other => other.own == tag))
    spare = unclaimed.first_where(tag => not is_loaner(tag))
    to_lend = unclaimed.first_where(tag => is_loaner(tag)) else spare
    offer: Offer = match (need.own, spare, to_lend) {
      (some(own), _, _) if left.has(own) => :own(own)
      (none, some(tag), _) => :spare(tag)
      _ if need.has_loaner => :keep_loan
      (_, _, some(tag)) => :loan(tag)
      else => :wait
    }

    if offer is :own(given) | :spare(given) | :loan(given) { left.retain(tag => tag != given) }
    turns.push(Turn { student: need.name, offer })
  }

  turns
}

fn loan_of(log: [Entry], machine: Machine, turns: [Turn], today: Date) -> Loan? {
  due = try due_after(log, machine.tag)
  :student(student) = machine.holder else panic("a student has it while it's on loan")
  offer = turns.first_where(turn => turn.student == student)?.offer
  reasons: List<(Recall, Bool)> = [
    (:overdue, today > due),
    (:due_today, today == due),
    (:has_own, offer is none),
    (:replacement_ready, offer is some(:own(_) | :spare(_))),
    (:retiring, machine.condition is :to_retire),
    (:needs_work, machine.condition is :needs_work),
  ]
  Loan { tag: machine.tag, student, due, recall: reasons.first_where(it => it.1).map(it => it.0) }
}

fn compare_machines(answer: Standing, rules: Policy, log: [Entry]) {
  machines = tags.map(tag => machine_after(log, rules, tag))
  turns = turns_after(log, rules, machines)
  loans = machines.filter_map(machine => loan_of(log, machine, turns, answer.today))
  expect answer.machines == machines
  expect answer.turns == turns
  expect answer.loans == loans.sorted_by(loan => (loan.due, loan.tag[..]))
}

fn periods_of(log: [Entry], name: Str) -> List<Period> {
  var periods = List<Period>()
  for at, entry in log {
    for tag in tags {
      if not moves(entry.event, tag) or holder_after(log[..at + 1], tag) != :student(name) {
        continue
      }

      end = log[at + 1..].first_where(it => moves(it.event, tag))
      periods.push(Period { tag, from: day(entry.on), to: end.map(it => day(it.on)) })
    }
  }

  periods.sorted_by(period => (period.from, period.tag[..]))
}

// Tries an appeal at the end of the day, to see whether it may be made.
fn item_of(log: [Entry], rules: Policy, name: Str, fault: Fault, today: Int) -> Item {
  group = rules.groups[group_after(log, name) else panic("they're enrolled")]
  found = log[fault.at].on
  appeal = Entry { on: today, event: :appeal(fault.tag, fault.symptom, naming(log, fault)) }
  deadline = deadline_of(log, fault, rules).map(last => day(last))
  Item {
    found: day(found),
    tag: fault.tag,
    symptom: fault.symptom,
    diagnosis: fault.diagnosis,
    last_sound: if assignment_of(log, fault) is :custody(_, date) { date } else { none },
    status: match dispute_of(fault) {
      _ if sole_holder(log, fault) is none or fault.diagnosis is some(:defect | :wear) => :on_device
      _ if fault.diagnosis is none => :awaits_diagnosis
      :waived => :waived
      :under_appeal(_) => :under_appeal
      _ if used([found], group, today) == 0 or lapsed_for_good(log, rules, name, found) => :lapsed
      _ if same_incident_as(log, rules, fault) is some(worst) => :same_incident(worst)
      _ => :counts(group.counts_for_days.map(days => day(found + days)))
    },
    may_appeal: if may_follow(log, rules, appeal) { :yes(deadline) } else { :no },
  }
}

fn compare_statements(actual: School, answer: Standing, log: [Entry], today: Int) {
  faults = faults_in(log).sorted_by(fault => (log[fault.at].on, fault.tag[..]))
  for privilege in answer.privileges {
    name = privilege.student
    items = faults
      .filter(fault => holder_after(log[..fault.at], fault.tag) == :student(name))
      .map(fault => item_of(log, actual.policy, name, fault, today))

    given = Statement.of(actual, name, day(today)) else panic("they're enrolled")
    expect given
      == Statement { today: day(today), privilege, periods: periods_of(log, name), items }

    // What the family reads names nobody else, and adds up.
    text = report.statement_text(given)
    counting = text.lines().filter(line => line.contains(" counts "))
    expect names.filter(each => text.contains(each)) == [name]
    expect counting.count(line => line.contains("minor damage")) == privilege.minor_used
    expect counting.count(line => line.contains("major damage")) == privilege.major_used
  }
}

// The offers go to just those who need a laptop, can all be carried out, and waste no machine.
fn try_offers(answer: Standing, take school: School) {
  for name, _ in school.students {
    has_own = answer.machines.any(machine => {
      machine.holder == :student(name)
        and machine.condition is :usable
        and not answer.loans.any(loan => loan.tag == machine.tag)
    })

    expect answer.turns.count(turn => turn.student == name) == if has_own { 0 } else { 1 }
  }

  for turn in answer.turns {
    match turn.offer {
      :own(tag) | :spare(tag) => school.apply(answer.today, :hand_out(tag, turn.student))
      :loan(tag) => school.apply(answer.today, :lend(tag, turn.student, answer.today))
      :keep_loan => expect answer.loans.any(loan => loan.student == turn.student)
      :wait => {}
    }
  }

  after = Standing.of(school, answer.today)
  expect after.turns.all(turn => turn.offer is :keep_loan | :wait)
  if after.turns.any(turn => turn.offer is :wait) {
    expect not after.machines.any(it => it.holder == :place("shelf") and it.condition is :usable)
  }
}

fn pick<T: Copy>(edit rng: random.Rng, items: [T]) -> T { items[rng.below(items.size)] }

fn random_event(edit rng: random.Rng, today: Int) -> Event {
  diagnoses: List<Diagnosis> = [:defect, :wear, :damage(:minor), :damage(:minor), :damage(:major)]
  tag = pick(edit rng, tags)
  name = pick(edit rng, names)
  symptom = pick(edit rng, ["crack", "battery"])
  place = pick(edit rng, ["shelf", "shelf", "bench"])
  due = day(today + rng.below(5))
  match rng.below(200) {
    0 => :retire(tag)
    1..=4 => :leave(name)
    5..=14 => :enroll(name, pick(edit rng, ["upper", "upper", "lower"]))
    15..=34 => :hand_out(tag, name)
    35..=42 => :lend(tag, name, due)
    43..=48 => :swap(tag, pick(edit rng, tags), place, due)
    49..=52 => :extend(tag, due)
    53..=64 => :move(tag, place)
    65..=99 => :check(tag, [])
    100..=129 => :check(tag, [symptom])
    130..=132 => :check(tag, ["crack", "battery"])
    133..=169 => :diagnose(tag, symptom, none, pick(edit rng, diagnoses))
    170..=179 => {
      number: Int? = if rng.below(2) == 0 { none } else { 1 + rng.below(2) }
      found = Found { on: day(today - rng.below(3)), number }
      :diagnose(tag, symptom, found, pick(edit rng, diagnoses))
    }
    else => :repair(tag, symptom)
  }
}

// In `random_event`'s logs, most laptops are soon held or broken, which leaves few to offer.
fn desk_event(edit rng: random.Rng, today: Int) -> Event {
  tag = pick(edit rng, tags)
  symptom = pick(edit rng, ["crack", "battery"])
  match rng.below(10) {
    0..=1 => :move(tag, "shelf")
    2 => :lend(tag, pick(edit rng, names), day(today + rng.below(12)))
    3 => :repair(tag, symptom)
    4 => :diagnose(tag, symptom, none, :defect)
    else => random_event(edit rng, today)
  }
}

// One laptop goes from student to student, and its problems keep being diagnosed again.
fn second_opinion_event(edit rng: random.Rng, today: Int) -> Event {
  diagnoses: List<Diagnosis> = [:wear, :damage(:minor), :damage(:major)]
  symptom = pick(edit rng, ["crack", "battery"])
  match rng.below(20) {
    0..=1 => :move("L1", "shelf")
    2 => :hand_out("L1", pick(edit rng, names))
    3 => :lend("L1", pick(edit rng, names), day(today + 9))
    4 => :enroll(pick(edit rng, names), "upper")
    5..=8 => :check("L1", [symptom])
    9..=10 => :repair("L1", symptom)
    11..=17 => {
      found = Found { on: day(today - rng.below(3)), number: 1 }
      :diagnose("L1", symptom, found, pick(edit rng, diagnoses))
    }
    else => random_event(edit rng, today)
  }
}

// Two laptops keep being damaged, and most entries dispute or diagnose again a recent problem.
fn dispute_event(edit rng: random.Rng, today: Int, log: [Entry]) -> Event {
  diagnoses: List<Diagnosis> = [:wear, :damage(:minor), :damage(:minor), :damage(:major)]
  faults = faults_in(log)
  if faults.is_empty() or rng.below(2) == 0 {
    tag = pick(edit rng, ["L2", "X1"])
    symptom = pick(edit rng, ["crack", "battery"])
    return match rng.below(20) {
      0..=1 => :move(tag, "shelf")
      2..=5 => :lend(tag, pick(edit rng, names), day(today + 9))
      6..=7 => :enroll(pick(edit rng, names), pick(edit rng, ["upper", "lower"]))
      8 => :leave(pick(edit rng, names))
      9..=11 => :check(tag, [])
      12..=15 => :check(tag, [symptom])
      16..=18 => :repair(tag, symptom)
      else => random_event(edit rng, today)
    }
  }

  fault = pick(edit rng, faults.last_items(5))
  var found = naming(log, fault)
  if rng.below(2) == 0 { found.number = none }
  match rng.below(40) {
    0 => :diagnose(fault.tag, fault.symptom, found, :defect)
    1..=14 => :diagnose(fault.tag, fault.symptom, found, pick(edit rng, diagnoses))
    15..=29 => :appeal(fault.tag, fault.symptom, found)
    30..=36 => :deny(fault.tag, fault.symptom, found)
    else => :waive(fault.tag, fault.symptom, found)
  }
}

const drop_symptoms: List<Text> = ["crack", "battery", "hinge", "key"]

// Checks find several problems at once, in any order, and may name one twice.
fn drop_event(edit rng: random.Rng, today: Int, log: [Entry]) -> Event {
  diagnoses: List<Diagnosis> = [:damage(:minor), :damage(:major)]
  tag = pick(edit rng, ["L2", "X1"])
  open = faults_in(log).filter(fault => fault.tag == tag and fault.is_open)
  if open.first_where(fault => fault.diagnosis is none) is some(pending) and rng.below(3) > 0 {
    return :diagnose(tag, pending.symptom, none, pick(edit rng, diagnoses))
  }

  match rng.below(10) {
    0..=2 if open.size > 0 => :repair(tag, pick(edit rng, open).symptom)
    0..=2 if log.last()?.event == :check(tag, []) => {
      :check(tag, List.filled_by(2 + rng.below(4), _ => pick(edit rng, drop_symptoms)))
    }
    0..=2 => :check(tag, [])
    else => dispute_event(edit rng, today, log)
  }
}

// Damage counts for under 20 days or for good, which is as far ahead as the model looks.
fn random_group(edit rng: random.Rng) -> Group {
  Group {
    minor_allowance: rng.below(3),
    major_allowance: rng.below(3),
    take_home: pick(edit rng, TakeHome.all),
    counts_for_days: if rng.below(4) == 0 { none } else { 1 + rng.below(19) },
  }
}

fn random_policy(edit rng: random.Rng) -> Policy {
  var policy = sample_policy()
  policy.retire_after = 1 + rng.below(3)
  for name in ["upper", "lower"] { policy.groups[name] = random_group(edit rng) }
  if rng.below(4) == 0 { policy.places["bench"] = :stock }
  if rng.below(4) > 0 { policy.appeal_within_days = 1 + rng.below(4) }
  policy.one_charge_per_check = rng.below(2) == 0
  policy
}

fn found_text(found: Found?) -> Text {
  date = found.map(it => " found {it.on}") else ""
  number = (found?.number).map(it => " number {it}") else ""
  date + number
}

fn line_of(entry: Entry) -> Text {
  words = match entry.event {
    :enroll(name, group) => "enroll {name} {group}"
    :leave(name) => "leave {name}"
    :add(tag, role, place) => "add {tag} {role.name} {place}"
    :hand_out(tag, name) => "handout {tag} {name}"
    :lend(tag, name, due) => "lend {tag} {name} due {due}"
    :swap(tag, loaner, place, due) => "swap {tag} {loaner} {place} due {due}"
    :extend(tag, due) => "extend {tag} due {due}"
    :move(tag, place) => "move {tag} {place}"
    :check(tag, symptoms) =>
      "check {tag} {if symptoms.is_empty() { "ok" } else { symptoms.join(" ") }}"
    :diagnose(tag, symptom, found, diagnosis) => {
      word = match diagnosis {
        :defect => "defect"
        :wear => "wear"
        :damage(severity) => "{severity.name}-damage"
      }

      "diagnose {tag} {symptom} {word}{found_text(found)}"
    }
    :repair(tag, symptom) => "repair {tag} {symptom}"
    :retire(tag) => "retire {tag}"
    :appeal(tag, symptom, found) => "appeal {tag} {symptom}{found_text(found)}"
    :deny(tag, symptom, found) => "deny {tag} {symptom}{found_text(found)}"
    :waive(tag, symptom, found) => "waive {tag} {symptom}{found_text(found)}"
  }

  "{day(entry.on)} {words}"
}

fn compare(actual: School, rules: Policy, log: [Entry], today: Int) {
  answer = Standing.of(actual, day(today))
  compare_privileges(answer, rules, log, today)
  compare_findings(answer, rules, log)
  compare_appeals(answer, rules, log, today)
  compare_machines(answer, rules, log)
  compare_statements(actual, answer, log, today)
  try_offers(answer, actual)
}

// The whole log's text, replayed to an earlier day, gives the standing as it was then.
fn compare_replay(rules: Policy, log: [Entry], until: Int) {
  replayed = log_text.replay(rules, log.map(line_of).join("\n"), day(until))
  expect replayed.later_entries == log.count(entry => entry.on > until)
  compare(replayed.school, rules, log.filter(entry => entry.on <= until), until)
}

// `undisputed` has had the same entries, but for the appeals, denials and waivers.
fn compare_undisputed(actual: School, undisputed: School, today: Int) {
  answer = Standing.of(actual, day(today))
  other = Standing.of(undisputed, day(today))
  expect answer.machines == other.machines
  expect answer.turns == other.turns and answer.loans == other.loans
  expect report.section_text(answer, :devices) == report.section_text(other, :devices)
  for at, privilege in answer.privileges {
    expect privilege.minor_used <= other.privileges[at].minor_used
    expect privilege.major_used <= other.privileges[at].major_used
  }
}

// `other` has had the same entries, and just one of the two has one-charge-per-check.
fn compare_charging(actual: School, other: School, today: Int) {
  (with_line, without) = if actual.policy.one_charge_per_check {
    (actual, other)
  } else {
    (other, actual)
  }

  once = Standing.of(with_line, day(today))
  plain = Standing.of(without, day(today))
  expect once.machines == plain.machines
  expect once.turns == plain.turns and once.loans == plain.loans
  expect once.findings.map(it => Finding { ..it, same_incident_as: none }) == plain.findings
  for at, privilege in once.privileges {
    expect privilege.minor_used <= plain.privileges[at].minor_used
    expect privilege.major_used <= plain.privileges[at].major_used
  }
}

fn compare_on_random_log(
  edit rng: random.Rng,
  rules: Policy,
  next_event: fn(edit random.Rng, Int, [Entry]) -> Event,
) {
  var actual = School.new(rules), log = List<Entry>()

  // The line changes which appeals are late, so `other` has no limit, and isn't given the late
  // ones.
  var other = School.new(Policy {
    ..rules,
    one_charge_per_check: not rules.one_charge_per_check,
    appeal_within_days: none,
  })

  for tag in tags {
    event: Event = :add(tag, if is_loaner(tag) { Role.loaner } else { Role.regular }, "shelf")
    actual.apply(day(1), event)
    other.apply(day(1), event)
    log.push(Entry { on: 1, event })
  }

  var undisputed = copy actual
  for today in 1..=24 {
    for _ in 0..13 {
      event = next_event(edit rng, today, log)
      var entry = Entry { on: today, event }
      var refusal = refusal_of(edit actual, today, entry.event)
      if event is :diagnose(tag, symptom, none, diagnosis) {
        expect (refusal is none) == may_diagnose(log, tag, symptom, diagnosis)

        // A date is added where it's asked for, or these logs would soon have little damage.
        if refusal is some(:came_back(_, _) | :earlier_undiagnosed(_, _)) {
          entry.event = :diagnose(tag, symptom, naming_latest(log, tag, symptom), diagnosis)
          refusal = refusal_of(edit actual, today, entry.event)
        }
      }

      if refusal is not some(:cannot_dispute(_, _, :late(_))) {
        expect refusal == refusal_of(edit other, today, entry.event)
      }

      if is_dispute(entry.event) {
        expect (refusal is none) == may_follow(log, rules, entry)
      } else {
        expect refusal == refusal_of(edit undisputed, today, entry.event)
      }

      if refusal is none { log.push(entry) }
    }

    if today % 4 == 0 {
      compare(actual, rules, log, today)
      compare_undisputed(actual, undisputed, today)
      compare_charging(actual, other, today)
    }
  }

  compare_replay(rules, log, 1 + rng.below(24))
}

test "the standing agrees with the model" (seed: u64) {
  var rng = random.new(seed)
  compare_on_random_log(
    edit rng,
    sample_policy(),
    (edit source, today, _) => random_event(edit source, today),
  )
}

test "the standing agrees with the model under any policy" (seed: u64) {
  var rng = random.new(seed)
  rules = random_policy(edit rng)
  compare_on_random_log(
    edit rng,
    rules,
    (edit source, today, _) => random_event(edit source, today),
  )
}

test "the standing agrees with the model when laptops keep changing hands" (seed: u64) {
  var rng = random.new(seed)
  rules = random_policy(edit rng)
  compare_on_random_log(edit rng, rules, (edit source, today, _) => desk_event(edit source, today))
}

test "the standing agrees with the model when diagnoses keep changing" (seed: u64) {
  var rng = random.new(seed)
  rules = random_policy(edit rng)
  compare_on_random_log(
    edit rng,
    rules,
    (edit source, today, _) => second_opinion_event(edit source, today),
  )
}

test "the standing agrees with the model when damage keeps being disputed" (seed: u64) {
  var rng = random.new(seed)
  rules = random_policy(edit rng)
  compare_on_random_log(edit rng, rules, dispute_event)
}

test "the standing agrees with the model when one check finds several problems" (seed: u64) {
  var rng = random.new(seed)
  var rules = Policy { ..random_policy(edit rng), one_charge_per_check: true }
  rules.symptoms.extend(drop_symptoms)
  compare_on_random_log(edit rng, rules, drop_event)
}
