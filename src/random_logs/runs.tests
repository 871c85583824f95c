// Makes up long random logs for a small school, and then checks each against one rule at a time.
import random
import ../fixtures { day, refusal_of, sample_policy }
import ../policy { Policy }
import ../report
import ../school { Event, Refusal, Role, School }
import ../standing { Finding, Standing }
import ./comparison { compare, compare_replay }
import ./generators {
  desk_event, dispute_event, drop_event, drop_symptoms, random_event, random_policy,
  second_opinion_event,
}
import ./model { Entry, tags }

const last_day = 24
const days_to_compare = [4, 8, 12, 16, 20, last_day]
const events_per_day = 13

// An entry that was tried. It went into the log if it has no refusal.
data Attempt { entry: Entry, refusal: Refusal? }

fn compare_on_random_log(
  edit rng: random.Rng,
  rules: Policy,
  next_event: fn(edit random.Rng, Int, [Entry]) -> Event,
) {
  attempts = random_attempts(edit rng, rules, next_event)
  refusals_match_the_model(rules, attempts)
  for today in days_to_compare {
    so_far = attempts.filter(it => it.entry.on <= today)
    compare(school_after(rules, so_far), rules, accepted(so_far), today)
    disputes_only_excuse_students(rules, so_far, today)
    one_charge_per_check_only_lowers_counts(rules, so_far, today)
  }

  compare_replay(rules, accepted(attempts), 1 + rng.below(last_day))
}

fn refusals_match_the_model(rules: Policy, attempts: [Attempt]) {
  var log = List<Entry>()
  for attempt in attempts {
    Attempt { entry, refusal } = attempt

    // A diagnosis with no date is accepted just when it's clear which problem awaits it.
    if entry.event is :diagnose(tag, symptom, none, diagnosis) {
      expect (refusal is none) == model.may_diagnose(log, tag, symptom, diagnosis)
    }

    // An appeal, a denial or a waiver is accepted just when its problem and its date allow it.
    if is_dispute(entry.event) {
      expect (refusal is none) == model.may_follow(log, rules, entry)
    }

    if refusal is none { log.push(entry) }
  }
}

// Compares the school with one that had the same entries, but no appeals, denials or waivers.
fn disputes_only_excuse_students(rules: Policy, attempts: [Attempt], today: Int) {
  rest = attempts.filter(it => not is_dispute(it.entry.event))
  disputed = Standing.of(school_after(rules, attempts), day(today))
  undisputed = Standing.of(school_after(rules, rest), day(today))

  // They change no other entry's refusal.
  expect first_to_differ(rules, rest) == none

  // They change no laptop's condition or fault record, and no offer or loan.
  expect disputed.machines == undisputed.machines
  expect report.section_text(disputed, :devices) == report.section_text(undisputed, :devices)
  expect disputed.turns == undisputed.turns and disputed.loans == undisputed.loans

  // They raise neither count of any student.
  for at, privilege in disputed.privileges {
    expect privilege.minor_used <= undisputed.privileges[at].minor_used
    expect privilege.major_used <= undisputed.privileges[at].major_used
  }
}

// Compares the school with one whose policy has one-charge-per-check the other way round.
fn one_charge_per_check_only_lowers_counts(rules: Policy, attempts: [Attempt], today: Int) {
  // It changes which appeals are late, so the second school has no limit, and isn't given those.
  is_on = rules.one_charge_per_check
  flipped = Policy { ..rules, one_charge_per_check: not is_on, appeal_within_days: none }
  timely = attempts.filter(it => it.refusal is not some(:cannot_dispute(_, _, :late(_))))
  as_given = Standing.of(school_after(rules, attempts), day(today))
  as_flipped = Standing.of(school_after(flipped, timely), day(today))
  (per_check, per_problem) = if is_on { (as_given, as_flipped) } else { (as_flipped, as_given) }

  // It changes no other refusal.
  expect first_to_differ(flipped, timely) == none

  // It changes no machine, offer or loan, and nothing on the records but "same incident".
  expect per_check.machines == per_problem.machines
  expect per_check.turns == per_problem.turns and per_check.loans == per_problem.loans
  expect per_check.findings.map(it => Finding { ..it, same_incident_as: none })
    == per_problem.findings

  // It raises neither count of any student.
  for at, privilege in per_check.privileges {
    expect privilege.minor_used <= per_problem.privileges[at].minor_used
    expect privilege.major_used <= per_problem.privileges[at].major_used
  }
}

fn is_dispute(event: Event) -> Bool { event is :appeal(_, _, _) | :deny(_, _, _) | :waive(_, _, _) }

fn accepted(attempts: [Attempt]) -> List<Entry> {
  attempts.filter(it => it.refusal is none).map(it => it.entry)
}

// The refused entries are tried too, since they have to change nothing.
fn school_after(rules: Policy, attempts: [Attempt]) -> School {
  var school = School.new(rules)
  for it in attempts { _ = refusal_of(edit school, it.entry.on, it.entry.event) }
  school
}

// Tries the entries in a new school, and returns the first that has another outcome there.
fn first_to_differ(rules: Policy, attempts: [Attempt]) -> Attempt? {
  var school = School.new(rules)
  for it in attempts {
    if refusal_of(edit school, it.entry.on, it.entry.event) != it.refusal { return it }
  }

  none
}

// A log as it's being made up, with the school that decides which entries go into it.
type Draft { school: School, attempts: List<Attempt> = [], log: List<Entry> = [] }

fn random_attempts(
  edit rng: random.Rng,
  rules: Policy,
  next_event: fn(edit random.Rng, Int, [Entry]) -> Event,
) -> List<Attempt> {
  var draft = Draft { school: School.new(rules) }
  for tag in tags {
    role: Role = if model.is_loaner(tag) { :loaner } else { :regular }
    expect draft.attempt(1, :add(tag, role, "shelf")) is none
  }

  for today in 1..=last_day {
    for _ in 0..events_per_day { draft.enter(today, next_event(edit rng, today, draft.log)) }
  }

  draft.attempts
}

// Like a technician, this adds a date to a diagnosis when it's asked to. Otherwise the logs would
// soon have little damage.
fn Draft.enter(edit self, today: Int, event: Event) {
  if @attempt(today, event) is some(:came_back(_, _) | :earlier_undiagnosed(_, _))
      and event is :diagnose(tag, symptom, none, diagnosis) {
    found = model.naming_latest(@log, tag, symptom)
    _ = @attempt(today, :diagnose(tag, symptom, found, diagnosis))
  }
}

fn Draft.attempt(edit self, today: Int, event: Event) -> Refusal? {
  entry = Entry { on: today, event }
  refusal = refusal_of(edit @school, today, event)
  @attempts.push(Attempt { entry, refusal })
  if refusal is none { @log.push(entry) }
  refusal
}

test "the standing agrees with the model" (seed: u64) {
  var rng = random.new(seed)
  compare_on_random_log(
    edit rng,
    sample_policy(),
    (edit source, today, _) => random_event(edit source, today),
  )
}

test "the standing agrees with the model under any policy" (seed: u64) {
  var rng = random.new(seed)
  rules = random_policy(edit rng)
  compare_on_random_log(
    edit rng,
    rules,
    (edit source, today, _) => random_event(edit source, today),
  )
}

test "the standing agrees with the model when laptops keep changing hands" (seed: u64) {
  var rng = random.new(seed)
  rules = random_policy(edit rng)
  compare_on_random_log(edit rng, rules, (edit source, today, _) => desk_event(edit source, today))
}

test "the standing agrees with the model when diagnoses keep changing" (seed: u64) {
  var rng = random.new(seed)
  rules = random_policy(edit rng)
  compare_on_random_log(
    edit rng,
    rules,
    (edit source, today, _) => second_opinion_event(edit source, today),
  )
}

test "the standing agrees with the model when damage keeps being disputed" (seed: u64) {
  var rng = random.new(seed)
  rules = random_policy(edit rng)
  compare_on_random_log(edit rng, rules, dispute_event)
}

test "the standing agrees with the model when one check finds several problems" (seed: u64) {
  var rng = random.new(seed)
  var rules = Policy { ..random_policy(edit rng), one_charge_per_check: true }
  rules.symptoms.extend(drop_symptoms)
  compare_on_random_log(edit rng, rules, drop_event)
}
