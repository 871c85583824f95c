// Runs long random logs through a small school, and checks the answers.
import random
import ../fixtures { day, refusal_of, sample_policy }
import ../policy { Policy }
import ../report
import ../school { Event, Role, School }
import ../standing { Finding, Standing }
import ./comparison { compare, compare_replay }
import ./generators {
  desk_event, dispute_event, drop_event, drop_symptoms, random_event, random_policy,
  second_opinion_event,
}
import ./model { Entry, tags }

fn is_dispute(event: Event) -> Bool { event is :appeal(_, _, _) | :deny(_, _, _) | :waive(_, _, _) }

// `undisputed` has had the same entries, but for the appeals, denials and waivers.
fn compare_undisputed(actual: School, undisputed: School, today: Int) {
  answer = Standing.of(actual, day(today))
  other = Standing.of(undisputed, day(today))
  expect answer.machines == other.machines
  expect answer.turns == other.turns and answer.loans == other.loans
  expect report.section_text(answer, :devices) == report.section_text(other, :devices)
  for at, privilege in answer.privileges {
    expect privilege.minor_used <= other.privileges[at].minor_used
    expect privilege.major_used <= other.privileges[at].major_used
  }
}

// `other` has had the same entries, and just one of the two has one-charge-per-check.
fn compare_charging(actual: School, other: School, today: Int) {
  (with_line, without) = if actual.policy.one_charge_per_check {
    (actual, other)
  } else {
    (other, actual)
  }

  once = Standing.of(with_line, day(today))
  plain = Standing.of(without, day(today))
  expect once.machines == plain.machines
  expect once.turns == plain.turns and once.loans == plain.loans
  expect once.findings.map(it => Finding { ..it, same_incident_as: none }) == plain.findings
  for at, privilege in once.privileges {
    expect privilege.minor_used <= plain.privileges[at].minor_used
    expect privilege.major_used <= plain.privileges[at].major_used
  }
}

fn compare_on_random_log(
  edit rng: random.Rng,
  rules: Policy,
  next_event: fn(edit random.Rng, Int, [Entry]) -> Event,
) {
  var actual = School.new(rules), log = List<Entry>()

  // The line changes which appeals are late, so `other` has no limit, and isn't given the late
  // ones.
  var other = School.new(Policy {
    ..rules,
    one_charge_per_check: not rules.one_charge_per_check,
    appeal_within_days: none,
  })

  for tag in tags {
    event: Event = :add(tag, if model.is_loaner(tag) { Role.loaner } else { Role.regular }, "shelf")
    actual.apply(day(1), event)
    other.apply(day(1), event)
    log.push(Entry { on: 1, event })
  }

  var undisputed = copy actual
  for today in 1..=24 {
    for _ in 0..13 {
      event = next_event(edit rng, today, log)
      var entry = Entry { on: today, event }
      var refusal = refusal_of(edit actual, today, entry.event)
      if event is :diagnose(tag, symptom, none, diagnosis) {
        expect (refusal is none) == model.may_diagnose(log, tag, symptom, diagnosis)

        // A date is added where it's asked for, or these logs would soon have little damage.
        if refusal is some(:came_back(_, _) | :earlier_undiagnosed(_, _)) {
          entry.event = :diagnose(tag, symptom, model.naming_latest(log, tag, symptom), diagnosis)
          refusal = refusal_of(edit actual, today, entry.event)
        }
      }

      if refusal is not some(:cannot_dispute(_, _, :late(_))) {
        expect refusal == refusal_of(edit other, today, entry.event)
      }

      if is_dispute(entry.event) {
        expect (refusal is none) == model.may_follow(log, rules, entry)
      } else {
        expect refusal == refusal_of(edit undisputed, today, entry.event)
      }

      if refusal is none { log.push(entry) }
    }

    if today % 4 == 0 {
      compare(actual, rules, log, today)
      compare_undisputed(actual, undisputed, today)
      compare_charging(actual, other, today)
    }
  }

  compare_replay(rules, log, 1 + rng.below(24))
}

test "the standing agrees with the model" (seed: u64) {
  var rng = random.new(seed)
  compare_on_random_log(
    edit rng,
    sample_policy(),
    (edit source, today, _) => random_event(edit source, today),
  )
}

test "the standing agrees with the model under any policy" (seed: u64) {
  var rng = random.new(seed)
  rules = random_policy(edit rng)
  compare_on_random_log(
    edit rng,
    rules,
    (edit source, today, _) => random_event(edit source, today),
  )
}

test "the standing agrees with the model when laptops keep changing hands" (seed: u64) {
  var rng = random.new(seed)
  rules = random_policy(edit rng)
  compare_on_random_log(edit rng, rules, (edit source, today, _) => desk_event(edit source, today))
}

test "the standing agrees with the model when diagnoses keep changing" (seed: u64) {
  var rng = random.new(seed)
  rules = random_policy(edit rng)
  compare_on_random_log(
    edit rng,
    rules,
    (edit source, today, _) => second_opinion_event(edit source, today),
  )
}

test "the standing agrees with the model when damage keeps being disputed" (seed: u64) {
  var rng = random.new(seed)
  rules = random_policy(edit rng)
  compare_on_random_log(edit rng, rules, dispute_event)
}

test "the standing agrees with the model when one check finds several problems" (seed: u64) {
  var rng = random.new(seed)
  var rules = Policy { ..random_policy(edit rng), one_charge_per_check: true }
  rules.symptoms.extend(drop_symptoms)
  compare_on_random_log(edit rng, rules, drop_event)
}
