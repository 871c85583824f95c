// Random policies, and five kinds of random event, each of which reaches states that the others
// seldom do. Many of the events are refused.
import random
import ../fixtures { day, sample_policy }
import ../laptop { Diagnosis, Found }
import ../policy { Group, Policy, TakeHome }
import ../school { Event }
import ./model { Entry, names, tags }

fn pick<T: Copy>(edit rng: random.Rng, items: [T]) -> T { items[rng.below(items.size)] }

// Damage counts for under 20 days or for good, which is as far ahead as the model looks.
fn random_group(edit rng: random.Rng) -> Group {
  Group {
    minor_allowance: rng.below(3),
    major_allowance: rng.below(3),
    take_home: pick(edit rng, TakeHome.all),
    counts_for_days: if rng.below(4) == 0 { none } else { 1 + rng.below(19) },
  }
}

pub fn random_policy(edit rng: random.Rng) -> Policy {
  var policy = sample_policy()
  policy.retire_after = 1 + rng.below(3)
  for name in ["upper", "lower"] { policy.groups[name] = random_group(edit rng) }
  if rng.below(4) == 0 { policy.places["bench"] = :stock }
  if rng.below(4) > 0 { policy.appeal_within_days = 1 + rng.below(4) }
  policy.one_charge_per_check = rng.below(2) == 0
  policy
}

pub fn random_event(edit rng: random.Rng, today: Int) -> Event {
  diagnoses: List<Diagnosis> = [:defect, :wear, :damage(:minor), :damage(:minor), :damage(:major)]
  tag = pick(edit rng, tags)
  name = pick(edit rng, names)
  symptom = pick(edit rng, ["crack", "battery"])
  place = pick(edit rng, ["shelf", "shelf", "bench"])
  due = day(today + rng.below(5))
  match rng.below(200) {
    0 => :retire(tag)
    1..=4 => :leave(name)
    5..=14 => :enroll(name, pick(edit rng, ["upper", "upper", "lower"]))
    15..=34 => :hand_out(tag, name)
    35..=42 => :lend(tag, name, due)
    43..=48 => :swap(tag, pick(edit rng, tags), place, due)
    49..=52 => :extend(tag, due)
    53..=64 => :move(tag, place)
    65..=99 => :check(tag, [])
    100..=129 => :check(tag, [symptom])
    130..=132 => :check(tag, ["crack", "battery"])
    133..=169 => :diagnose(tag, symptom, none, pick(edit rng, diagnoses))
    170..=179 => {
      number: Int? = if rng.below(2) == 0 { none } else { 1 + rng.below(2) }
      found = Found { on: day(today - rng.below(3)), number }
      :diagnose(tag, symptom, found, pick(edit rng, diagnoses))
    }
    else => :repair(tag, symptom)
  }
}

// In `random_event`'s logs, most laptops are soon held or broken, which leaves few to offer.
pub fn desk_event(edit rng: random.Rng, today: Int) -> Event {
  tag = pick(edit rng, tags)
  symptom = pick(edit rng, ["crack", "battery"])
  match rng.below(10) {
    0..=1 => :move(tag, "shelf")
    2 => :lend(tag, pick(edit rng, names), day(today + rng.below(12)))
    3 => :repair(tag, symptom)
    4 => :diagnose(tag, symptom, none, :defect)
    else => random_event(edit rng, today)
  }
}

// One laptop goes from student to student, and its problems keep being diagnosed again.
pub fn second_opinion_event(edit rng: random.Rng, today: Int) -> Event {
  diagnoses: List<Diagnosis> = [:wear, :damage(:minor), :damage(:major)]
  symptom = pick(edit rng, ["crack", "battery"])
  match rng.below(20) {
    0..=1 => :move("L1", "shelf")
    2 => :hand_out("L1", pick(edit rng, names))
    3 => :lend("L1", pick(edit rng, names), day(today + 9))
    4 => :enroll(pick(edit rng, names), "upper")
    5..=8 => :check("L1", [symptom])
    9..=10 => :repair("L1", symptom)
    11..=17 => {
      found = Found { on: day(today - rng.below(3)), number: 1 }
      :diagnose("L1", symptom, found, pick(edit rng, diagnoses))
    }
    else => random_event(edit rng, today)
  }
}

// Two laptops keep being damaged, and most entries dispute or diagnose again a recent problem.
pub fn dispute_event(edit rng: random.Rng, today: Int, log: [Entry]) -> Event {
  diagnoses: List<Diagnosis> = [:wear, :damage(:minor), :damage(:minor), :damage(:major)]
  faults = model.faults_in(log)
  if faults.is_empty() or rng.below(2) == 0 {
    tag = pick(edit rng, ["L2", "X1"])
    symptom = pick(edit rng, ["crack", "battery"])
    return match rng.below(20) {
      0..=1 => :move(tag, "shelf")
      2..=5 => :lend(tag, pick(edit rng, names), day(today + 9))
      6..=7 => :enroll(pick(edit rng, names), pick(edit rng, ["upper", "lower"]))
      8 => :leave(pick(edit rng, names))
      9..=11 => :check(tag, [])
      12..=15 => :check(tag, [symptom])
      16..=18 => :repair(tag, symptom)
      else => random_event(edit rng, today)
    }
  }

  fault = pick(edit rng, faults.last_items(5))
  var found = model.naming(log, fault)
  if rng.below(2) == 0 { found.number = none }
  match rng.below(40) {
    0 => :diagnose(fault.tag, fault.symptom, found, :defect)
    1..=14 => :diagnose(fault.tag, fault.symptom, found, pick(edit rng, diagnoses))
    15..=29 => :appeal(fault.tag, fault.symptom, found)
    30..=36 => :deny(fault.tag, fault.symptom, found)
    else => :waive(fault.tag, fault.symptom, found)
  }
}

pub const drop_symptoms: List<Text> = ["crack", "battery", "hinge", "key"]

// Checks find several problems at once, in any order, and may name one twice.
pub fn drop_event(edit rng: random.Rng, today: Int, log: [Entry]) -> Event {
  diagnoses: List<Diagnosis> = [:damage(:minor), :damage(:major)]
  tag = pick(edit rng, ["L2", "X1"])
  open = model.faults_in(log).filter(fault => fault.tag == tag and fault.is_open)
  if open.first_where(fault => fault.diagnosis is none) is some(pending) and rng.below(3) > 0 {
    return :diagnose(tag, pending.symptom, none, pick(edit rng, diagnoses))
  }

  match rng.below(10) {
    0..=2 if open.size > 0 => :repair(tag, pick(edit rng, open).symptom)
    0..=2 if log.last()?.event == :check(tag, []) => {
      :check(tag, List.filled_by(2 + rng.below(4), _ => pick(edit rng, drop_symptoms)))
    }
    0..=2 => :check(tag, [])
    else => dispute_event(edit rng, today, log)
  }
}
