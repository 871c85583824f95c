// A slow model of a small school. It keeps only the entries that were accepted, and answers each
// question by searching them. It shares the library's types, but must call none of its code.
import time { Date }
import ../appeals { Appeal, IfDenied }
import ../dispute { Dispute }
import ../fixtures { day }
import ../laptop { Assignment, Charge, Custody, Diagnosis, Found, Holder, Severity }
import ../loans { Loan, Recall }
import ../offers { Offer, Turn }
import ../policy { Group, Policy }
import ../school { Event }
import ../standing { Machine }
import ../statement { Item, Period }

pub const tags: List<Text> = ["L1", "L2", "L3", "X1", "X2"]
pub const names: List<Text> = ["ann", "bo", "cy"]

pub data Entry { on: Int, event: Event }

pub data Fault {
  tag: Text,
  symptom: Text,
  at: Int,
  diagnosis: Diagnosis?,
  is_open: Bool,
  rulings: List<Entry> = [],  // Its appeals, denials, waivers and changes of diagnosis.
}

pub fn holder_after(log: [Entry], tag: Str) -> Holder? {
  for at, entry in reverse log {
    match entry.event {
      :add(it, _, place) | :move(it, place) | :swap(it, _, place, _) if it == tag => {
        return :place(place)
      }
      :hand_out(it, name) | :lend(it, name, _) if it == tag => return :student(name)
      :swap(other, it, _, _) if it == tag => return holder_after(log[..at], other)
      else => {}
    }
  }

  none
}

fn due_after(log: [Entry], tag: Str) -> Date? {
  for entry in reverse log {
    match entry.event {
      :lend(it, _, due) | :swap(_, it, _, due) | :extend(it, due) if it == tag => return due
      :move(it, _) | :swap(it, _, _, _) if it == tag => return none
      else => {}
    }
  }

  none
}

pub fn group_after(log: [Entry], name: Str) -> Text? {
  for entry in reverse log {
    if entry.event is :enroll(it, group) and it == name { return group }
    if entry.event == :leave(name) { return none }
  }

  none
}

fn find_fault(log: [Entry], faults: [Fault], tag: Str, symptom: Str, found: Found?) -> Int? {
  fits = faults.filter(
    it => it.tag == tag and it.symptom == symptom and match found {
      some(named) => named.on == day(log[it.at].on)
      none => it.is_open
    }
  )

  if fits.size > 1 and found?.number is none { return none }
  faults.find(try fits.get((found?.number else 1) - 1))
}

pub fn faults_in(log: [Entry]) -> List<Fault> {
  var faults = List<Fault>()
  for at, entry in log {
    match entry.event {
      :check(tag, symptoms) => for symptom in symptoms {
        if not faults.any(it => it.tag == tag and it.symptom == symptom and it.is_open) {
          faults.push(Fault { tag, symptom, at, diagnosis: none, is_open: true })
        }
      }
      :repair(tag, symptom) => for edit fault in faults {
        if fault.tag == tag and fault.symptom == symptom { fault.is_open = false }
      }
      :diagnose(tag, symptom, found, diagnosis) => {
        index = find_fault(log, faults, tag, symptom, found) else panic("it names one fault")

        // No accepted diagnosis undoes a defect, or blames a student for what the next one did.
        expect faults[index].diagnosis != :defect or diagnosis == :defect
        expect not is_unfair(log[..at], faults[index], diagnosis)
        if faults[index].diagnosis != diagnosis { faults[index].rulings.push(entry) }
        faults[index].diagnosis = diagnosis
      }
      :appeal(tag, symptom, found) | :deny(tag, symptom, found) | :waive(tag, symptom, found) => {
        index = find_fault(log, faults, tag, symptom, found) else panic("it names one fault")
        faults[index].rulings.push(entry)
      }
      else => {}
    }
  }

  faults
}

// Walks back to the check before, and gives up if anyone else had the laptop or repaired it.
fn sole_holder(log: [Entry], fault: Fault) -> Text? {
  some(:student(name)) = holder_after(log[..fault.at], fault.tag) else return none
  for at in reverse 0..fault.at {
    if holder_after(log[..at + 1], fault.tag) != :student(name) { return none }
    if log[at].event is :repair(tag, _) and tag == fault.tag { return none }
    if log[at].event is :check(tag, _) and tag == fault.tag { return name }
  }

  none
}

// The diagnosis is harsher, and would count against a student, though another has had the laptop
// with the fault unrepaired.
fn is_unfair(log: [Entry], fault: Fault, diagnosis: Diagnosis) -> Bool {
  order: List<Diagnosis?> = [:wear, :damage(:minor), :damage(:major)]
  present = order.find(fault.diagnosis) else return false
  if not order[present + 1..].has(diagnosis) { return false }
  first = sole_holder(log, fault) else return false
  for at in fault.at..log.size {
    if log[at].event == :repair(fault.tag, fault.symptom) { return false }
    if holder_after(log[..at + 1], fault.tag) is some(:student(name)) and name != first {
      return true
    }
  }

  false
}

// Counts the unbroken runs of checks that named the fault, up to its repair.
fn appearances(log: [Entry], fault: Fault) -> Int {
  var was_named = List<Bool>()
  for entry in log[fault.at..] {
    if entry.event == :repair(fault.tag, fault.symptom) { break }
    if entry.event is :check(tag, symptoms) and tag == fault.tag {
      was_named.push(symptoms.has(fault.symptom))
    }
  }

  was_named.dedup()
  was_named.count(it => it)
}

// Says whether a diagnosis with no date may follow the log.
pub fn may_diagnose(log: [Entry], tag: Str, symptom: Str, diagnosis: Diagnosis) -> Bool {
  pending =
    faults_in(log).filter(it => it.tag == tag and it.symptom == symptom and it.diagnosis is none)
  if not pending.any(it => it.is_open) { return false }
  diagnosis is :defect | :wear or pending.sum(it => appearances(log, it)) == 1
}

pub fn dispute_of(fault: Fault) -> Dispute {
  if fault.rulings.any(it => it.event is :waive(_, _, _)) { return :waived }
  if fault.rulings.last()?.event is some(:deny(_, _, _)) { return :denied }
  for entry in reverse fault.rulings {
    if entry.event is :deny(_, _, _) | :diagnose(_, _, _, :defect | :wear) { break }
    if entry.event is :appeal(_, _, _) { return :under_appeal(day(entry.on)) }
  }

  :undisputed
}

fn deadline_of(log: [Entry], fault: Fault, rules: Policy) -> Int? {
  changes = faults_in(log)
    .filter(it => it == fault or (rules.one_charge_per_check and it.at == fault.at))
    .flat_map(it => it.rulings)
    .filter(it => it.event is :diagnose(_, _, _, _))

  (try changes.map(it => it.on).max()) + try rules.appeal_within_days
}

// Says whether an appeal, a denial or a waiver may follow the log.
pub fn may_follow(log: [Entry], rules: Policy, entry: Entry) -> Bool {
  :appeal(tag, symptom, found) | :deny(tag, symptom, found) | :waive(tag, symptom, found) =
    entry.event else panic("it's one of the three")

  faults = faults_in(log)
  fault = faults[find_fault(log, faults, tag, symptom, found) else return false]
  if fault.diagnosis is not some(:damage(_)) or sole_holder(log, fault) is none { return false }
  is_late = deadline_of(log, fault, rules) is some(last) and entry.on > last
  match entry.event {
    :appeal(_, _, _) => dispute_of(fault) is :undisputed and not is_late
    :deny(_, _, _) => dispute_of(fault) is :under_appeal(_)
    else => dispute_of(fault) is not :waived
  }
}

pub fn used(days_found: [Int], group: Group, today: Int) -> Int {
  days = group.counts_for_days else return days_found.size
  days_found.count(found => today < found + days)
}

// Says whether some enroll found damage of that day too old for the group of the enroll before it.
fn lapsed_for_good(log: [Entry], rules: Policy, name: Str, found: Int) -> Bool {
  var previous: Group? = none
  for entry in log {
    if entry.event is :enroll(it, group) and it == name {
      if previous is some(left) and used([found], left, entry.on) == 0 { return true }
      previous = rules.groups[group]
    }
  }

  false
}

pub fn is_over(minor: [Int], major: [Int], group: Group, today: Int) -> Bool {
  used(minor, group, today) > group.minor_allowance
    or used(major, group, today) > group.major_allowance
}

fn is_excused(fault: Fault) -> Bool { dispute_of(fault) is :under_appeal(_) | :waived }

// Reads along the line of the fault's check, for other damage that stands in its place.
pub fn same_incident_as(log: [Entry], rules: Policy, fault: Fault) -> Text? {
  if not rules.one_charge_per_check or fault.diagnosis is not some(:damage(_)) { return none }
  if sole_holder(log, fault) is none { return none }

  :check(_, named) = log[fault.at].event else panic("a check found it")
  first_found = faults_in(log).filter(it => it.at == fault.at)
  in_order = named.filter_map(symptom => first_found.first_where(it => it.symptom == symptom))
  major = in_order.filter(it => it.diagnosis == :damage(:major))
  minor = in_order.filter(it => it.diagnosis == :damage(:minor))
  most_severe = if major.is_empty() { minor } else { major }
  match most_severe.first_where(it => not is_excused(it)) {
    some(counting) => if counting == fault { none } else { counting.symptom }
    none => if most_severe.has(fault) { none } else { most_severe[0].symptom }
  }
}

pub fn damage_days(log: [Entry], rules: Policy, name: Str, severity: Severity) -> List<Int> {
  faults_in(log)
    .filter(fault => fault.diagnosis == :damage(severity) and sole_holder(log, fault) == name)
    .filter(fault => dispute_of(fault) is :undisputed | :denied)
    .filter(fault => same_incident_as(log, rules, fault) is none)
    .map(fault => log[fault.at].on)
    .filter(found => not lapsed_for_good(log, rules, name, found))
}

fn moves(event: Event, tag: Str) -> Bool {
  match event {
    :add(it, _, _) | :move(it, _) | :hand_out(it, _) | :lend(it, _, _) => it == tag
    :swap(returned, lent, _, _) => returned == tag or lent == tag
    else => false
  }
}

fn checks(event: Event, tag: Str) -> Bool { event is :check(it, _) and it == tag }

fn repairs(event: Event, tag: Str) -> Bool { event is :repair(it, _) and it == tag }

// Looks at what happened between the check that found the fault and the check before.
pub fn assignment_of(log: [Entry], fault: Fault) -> Assignment {
  if fault.diagnosis == :defect { return :device(:defect) }
  if fault.diagnosis == :wear { return :device(:wear) }

  tag = fault.tag
  sound_at =
    log[..fault.at].find_last_where(it => checks(it.event, tag)) else return :device(:first_check)

  between = log[sound_at..fault.at]
  if between.last_where(it => moves(it.event, tag) or repairs(it.event, tag)) is some(last) {
    return :device(if moves(last.event, tag) { :changed_hands } else { :unchecked_since_repair })
  }

  arrival = log[..sound_at].last_where(it => moves(it.event, tag)) else panic("it was added")
  holder = holder_after(log[..sound_at], tag) else panic("it was added")
  :custody(Custody { holder, since: day(arrival.on) }, day(log[sound_at].on))
}

// How an entry would name the fault.
pub fn naming(log: [Entry], fault: Fault) -> Found {
  earlier = faults_in(log[..fault.at]).count(it => {
    it.tag == fault.tag and it.symptom == fault.symptom and log[it.at].on == log[fault.at].on
  })

  Found { on: day(log[fault.at].on), number: earlier + 1 }
}

pub fn naming_latest(log: [Entry], tag: Str, symptom: Str) -> Found {
  faults = faults_in(log).filter(it => it.tag == tag and it.symptom == symptom)
  naming(log, faults.last() else panic("a check has found it"))
}

// Logs the denial, to see where the student stands then.
pub fn appeal_of(log: [Entry], rules: Policy, fault: Fault, today: Int) -> Appeal? {
  :under_appeal(appealed) = dispute_of(fault) else return none
  student = sole_holder(log, fault) else panic("it's a student's")
  some(:damage(severity)) = fault.diagnosis else panic("it's damage")
  denied = log + [Entry { on: today, event: :deny(fault.tag, fault.symptom, naming(log, fault)) }]
  minor = damage_days(denied, rules, student, :minor)
  major = damage_days(denied, rules, student, :major)
  if_denied: IfDenied = match group_after(log, student) {
    none => :has_left
    some(group) if is_over(minor, major, rules.groups[group], today) => :over_allowance
    some(_) => :within_allowance
  }

  charge = Charge { student, severity, found: day(log[fault.at].on) }
  Appeal { appealed, tag: fault.tag, symptom: fault.symptom, charge, if_denied }
}

pub fn machine_after(log: [Entry], rules: Policy, tag: Str) -> Machine {
  holder = holder_after(log, tag) else panic("it was added")
  faults = faults_in(log).filter(fault => fault.tag == tag)
  defects = faults.filter(fault => fault.diagnosis == :defect)
  repeats = defects.size - Set.of(defects.map(fault => fault.symptom)).size
  is_broken = faults.any(it => it.is_open and it.diagnosis is not some(:wear | :damage(:minor)))
  last_check = log.find_last_where(it => checks(it.event, tag)) else 0
  is_unchecked = log[last_check..].any(it => moves(it.event, tag) or repairs(it.event, tag))
  Machine {
    tag,
    holder,
    condition: if log.any(entry => entry.event == :retire(tag)) {
      :retired
    } else if repeats >= rules.retire_after {
      :to_retire
    } else if is_broken {
      :needs_work
    } else {
      :usable
    },
    defects: defects.size,
    repeat_faults: repeats,
    needs_check: holder is :student(_) and is_unchecked,
  }
}

// A student who needs a laptop.
data Need { name: Text, has_machine: Bool, has_sound_loaner: Bool, since: Int, own: Text? }

fn is_in_service(machine: Machine) -> Bool { machine.condition is :usable | :needs_work }

fn need_of(log: [Entry], machines: [Machine], name: Str) -> Need? {
  if group_after(log, name) is none { return none }
  held = machines.filter(it => it.holder == :student(name) and it.condition is :usable)
  if held.any(it => due_after(log, it.tag) is none) { return none }

  var since: Int? = none, own: Text? = none
  for at, entry in log {
    match entry.event {
      :enroll(it, _) if it == name and since is none => since = entry.on
      :leave(it) if it == name => {
        since = none
        own = none
      }
      :hand_out(tag, it) if it == name => own = tag
      :hand_out(tag, _) if own == tag => own = none
      :move(tag, _) | :swap(tag, _, _, _) => {
        was_held = holder_after(log[..at], tag) == :student(name)
        if was_held and due_after(log[..at], tag) is none { since = entry.on }
      }
      else => {}
    }
  }

  if not machines.any(it => own == it.tag and is_in_service(it)) { own = none }
  has_machine = machines.any(it => it.holder == :student(name))
  Need {
    name,
    has_machine,
    has_sound_loaner: held.size > 0,
    since: since else panic("they're enrolled"),
    own,
  }
}

pub fn is_loaner(tag: Str) -> Bool { tag.starts_with("X") }

// Each student in turn takes the best that suits them of what the others have left.
pub fn turns_after(log: [Entry], rules: Policy, machines: [Machine]) -> List<Turn> {
  needs = names
    .filter_map(name => need_of(log, machines, name))
    .sorted_by(need => (need.has_machine, need.has_sound_loaner, need.since, need.name[..]))

  var left = machines
    .filter(
      it => it.condition is :usable and it.holder is :place(at) and rules.places[at] is :stock
    )
    .sorted_by(it => (it.defects, it.tag[..]))
    .map(it => it.tag)

  var turns = List<Turn>()
  for need in needs {
    unclaimed = left.filter(tag => not needs.any(other => other.own == tag))
    spare = unclaimed.first_where(tag => not is_loaner(tag))
    to_lend = unclaimed.first_where(tag => is_loaner(tag)) else spare
    offer: Offer = match (need.own, spare, to_lend) {
      (some(own), _, _) if left.has(own) => :own(own)
      (none, some(tag), _) => :spare(tag)
      _ if need.has_sound_loaner => :keep_loan
      (_, _, some(tag)) => :loan(tag)
      else => :wait
    }

    if offer is :own(given) | :spare(given) | :loan(given) { left.retain(tag => tag != given) }
    turns.push(Turn { student: need.name, offer })
  }

  turns
}

pub fn loan_of(log: [Entry], machine: Machine, turns: [Turn], today: Date) -> Loan? {
  due = try due_after(log, machine.tag)
  :student(student) = machine.holder else panic("a student has it while it's on loan")
  offer = turns.first_where(turn => turn.student == student)?.offer
  reasons: List<(Recall, Bool)> = [
    (:overdue, today > due),
    (:due_today, today == due),
    (:has_own, offer is none),
    (:replacement_ready, offer is some(:own(_) | :spare(_))),
    (:retiring, machine.condition is :to_retire),
    (:needs_work, machine.condition is :needs_work),
  ]
  Loan { tag: machine.tag, student, due, recall: reasons.first_where(it => it.1).map(it => it.0) }
}

pub fn periods_of(log: [Entry], name: Str) -> List<Period> {
  var periods = List<Period>()
  for at, entry in log {
    for tag in tags {
      if not moves(entry.event, tag) or holder_after(log[..at + 1], tag) != :student(name) {
        continue
      }

      end = log[at + 1..].first_where(it => moves(it.event, tag))
      periods.push(Period { tag, from: day(entry.on), to: end.map(it => day(it.on)) })
    }
  }

  periods.sorted_by(period => (period.from, period.tag[..]))
}

// Tries an appeal at the end of the day, to see whether it may be made.
pub fn item_of(log: [Entry], rules: Policy, name: Str, fault: Fault, today: Int) -> Item {
  group = rules.groups[group_after(log, name) else panic("they're enrolled")]
  found = log[fault.at].on
  appeal = Entry { on: today, event: :appeal(fault.tag, fault.symptom, naming(log, fault)) }
  deadline = deadline_of(log, fault, rules).map(last => day(last))
  Item {
    found: day(found),
    tag: fault.tag,
    symptom: fault.symptom,
    diagnosis: fault.diagnosis,
    last_sound: if assignment_of(log, fault) is :custody(_, date) { date } else { none },
    status: match dispute_of(fault) {
      _ if sole_holder(log, fault) is none or fault.diagnosis is some(:defect | :wear) => :on_device
      _ if fault.diagnosis is none => :awaits_diagnosis
      :waived => :waived
      :under_appeal(_) => :under_appeal
      _ if used([found], group, today) == 0 or lapsed_for_good(log, rules, name, found) => :lapsed
      _ if same_incident_as(log, rules, fault) is some(worst) => :same_incident(worst)
      _ => :counts(group.counts_for_days.map(days => day(found + days)))
    },
    may_appeal: if may_follow(log, rules, appeal) { :yes(deadline) } else { :no },
  }
}
