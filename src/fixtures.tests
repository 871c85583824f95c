// Helpers that the tests share.
import time { Date }
import ./laptop { Diagnosis, Found }
import ./policy { Group, Policy, Positive }
import ./privileges { Privilege }
import ./school { Event, Refusal, School }
import ./statement { Statement }

// Day 1 is 2026-09-01.
pub fn day(number: Int) -> Date {
  Date { year: 2026, month: 8, day: 31 }.plus_days(number) else panic("a test's day is a date")
}

pub fn sample_policy() -> Policy {
  upper = Group {
    minor_allowance: 1,
    major_allowance: 0,
    take_home: :own_laptop,
    counts_for_days: 10,
  }

  lower = Group { minor_allowance: 0, major_allowance: 1, take_home: :nothing }
  Policy {
    retire_after: 1,
    groups: Map.of_pairs([("upper", upper), ("lower", lower)]),
    places: Map.of_pairs([("shelf", :stock), ("bench", :aside)]),
    symptoms: Set.of(["crack", "battery"]),
  }
}

// On day 1, ann and bo are in the upper group, and L1, L2 and the loaner X1 are on the shelf.
pub fn sample_school(appeal_within_days: Positive? = none) -> School {
  var school = School.new(Policy { ..sample_policy(), appeal_within_days })
  log(edit school, 1, [
    :enroll("ann", "upper"),
    :enroll("bo", "upper"),
    :add("L1", :regular, "shelf"),
    :add("L2", :regular, "shelf"),
    :add("X1", :loaner, "shelf"),
  ])
  school
}

pub fn log(edit school: School, on: Int, events: [Event]) {
  for event in events { school.apply(day(on), event) }
}

// Returns none if the event is accepted.
pub fn refusal_of(edit school: School, on: Int, event: Event) -> Refusal? {
  school.apply(day(on), event) catch refusal { return refusal }
  none
}

pub fn ann(school: School, on: Int) -> Privilege { privileges.list(school, day(on))[0] }

// Ann's minor and major counts, on which the report and her statement have to agree.
pub fn used(school: School, on: Int) -> (Int, Int) {
  privilege = ann(school, on)
  expect Statement.of(school, "ann", day(on))?.privilege == privilege
  (privilege.minor_used, privilege.major_used)
}

// A clean check, and then a problem that's found, diagnosed and repaired.
pub fn incident(tag: Str, symptom: Str, diagnosis: Diagnosis) -> List<Event> {
  [
    :check(tag, []),
    :check(tag, [symptom]),
    :diagnose(tag, symptom, none, diagnosis),
    :repair(tag, symptom),
  ]
}

// Ann holds L1, whose crack was found, diagnosed and repaired on day 2.
pub fn school_with_crack(diagnosis: Diagnosis, appeal_within_days: Positive? = none) -> School {
  var school = sample_school(appeal_within_days)
  log(edit school, 2, [:hand_out("L1", "ann")] + incident("L1", "crack", diagnosis))
  school
}

pub const on_day_2 = Found { on: day(2) }
pub const appeal_crack: Event = :appeal("L1", "crack", on_day_2)
pub const deny_crack: Event = :deny("L1", "crack", on_day_2)
pub const waive_crack: Event = :waive("L1", "crack", on_day_2)

pub fn diagnose_crack(diagnosis: Diagnosis) -> Event {
  :diagnose("L1", "crack", on_day_2, diagnosis)
}

// Only the worst of a check's damage counts. Ann holds L1, and one check on day 2 found these.
pub fn school_with_drop(
  found: [(Text, Diagnosis)],
  appeal_within_days: Positive? = none,
) -> School {
  symptoms = found.map(((symptom, _)) => symptom)
  var policy = Policy { ..sample_policy(), one_charge_per_check: true, appeal_within_days }
  policy.symptoms.extend(symptoms)
  var school = School.new(policy)
  log(edit school, 1, [:enroll("ann", "upper"), :add("L1", :regular, "shelf")])
  log(edit school, 2, [:hand_out("L1", "ann"), :check("L1", []), :check("L1", symptoms)])
  for (symptom, diagnosis) in found {
    school.apply(day(2), :diagnose("L1", symptom, none, diagnosis))
  }

  school
}

// This says the same as `sample_policy`.
pub const sample_policy_text = """
  retire-after 1
  group upper minor 1 major 0 home own-laptop for 10 days
  group lower minor 0 major 1 home nothing
  stock shelf
  aside bench
  symptoms crack battery
  """
