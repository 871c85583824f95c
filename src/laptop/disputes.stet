// Records appeals, denials and waivers, and works out the time to appeal.
part of laptop

pub type StepOutcome = recorded | no_such_problem | ambiguous | refused(Objection)

// Records an appeal, a denial or a waiver.
pub fn Laptop.take_step(
  edit self,
  date: Date,
  step: Step,
  symptom: Str,
  found: Found,
  rules: Policy,
) -> StepOutcome {
  claim result is :recorded or identical(self, old self)
  claim (result is :recorded) == (old self).can_take_step(date, step, symptom, found, rules)
  claim if result is :recorded { @is_after_step(old self, date, step, symptom, found) }

  claim step is :deny or @charges_no_more_than(old self)

  // Excusing a student neither puts a smashed laptop back in use nor brings it nearer to retiring.
  claim @history == old @history and @works() == (old self).works()
  claim @defects() == (old self).defects() and @repeats() == (old self).repeats()

  at = match @look_up(symptom, found) {
    :at(position) => position
    :no_such_problem => return :no_such_problem
    :ambiguous => return :ambiguous
  }

  if @objection(@problems[at], date, step, rules) is some(objection) { return :refused(objection) }

  @problems[at].dispute = dispute.after_step(step, date)
  :recorded
}

// Returns none if the step can be taken.
pub fn Laptop.objection(
  self,
  problem: Problem,
  date: Date,
  step: Step,
  rules: Policy,
) -> Objection? {
  require 0 < problem.found_at < @history.size

  claim (result is none) == @allows_step(problem, date, step, rules)

  if @liability(problem) is none { return :not_students_damage }
  if dispute.objection_to(step, problem.dispute) is some(objection) { return objection }
  if step is :appeal and @last_day_to_appeal(problem, rules) is some(last) and date > last {
    return :late(last)
  }

  none
}

// Returns none if no appeal is late, as when the limit outlasts the calendar.
pub fn Laptop.last_day_to_appeal(self, problem: Problem, rules: Policy) -> Date? {
  claim every date: Date {
    (result is some(last) and date > last) == @is_late(problem, date, rules)
  }

  days = try rules.appeal_within_days
  own = try problem.diagnosed_on
  if not rules.one_charge_per_check { return own.plus_days(days) }

  // Diagnosing any of the check's problems may be what makes this one count.
  dates = @problems.filter_map(other => {
    if other.found_at == problem.found_at { other.diagnosed_on } else { none }
  })

  from = if dates.max() is some(latest) and latest > own { latest } else { own }
  from.plus_days(days)
}

// The spec functions below define the claims' terms. Keep them separate from the code they check.

pub spec fn Laptop.can_take_step(
  self,
  date: Date,
  step: Step,
  symptom: Str,
  found: Found,
  rules: Policy,
) -> Bool {
  any at, problem in @problems {
    @is_meant(at, symptom, found) and @allows_step(problem, date, step, rules)
  }
}

// The problem is diagnosed damage on a student's record, and isn't waived. An appeal can't be late
// or follow one that's open or denied, and a denial needs one that's open.
pub spec fn Laptop.allows_step(
  self,
  problem: Problem,
  date: Date,
  step: Step,
  rules: Policy,
) -> Bool {
  @is_students_damage(problem) and match step {
    :appeal => problem.dispute is :undisputed and not @is_late(problem, date, rules)
    :deny => problem.dispute is :under_appeal(_)
    :waive => problem.dispute is not :waived
  }
}

spec fn Laptop.is_students_damage(self, problem: Problem) -> Bool {
  problem.diagnosis is some(:damage(_))
    and @history.get(problem.found_at - 1) is some(before)
    and before.what is :checked(_)
    and before.custody.holder is :student(_)
}

// The time has run out since its own diagnosis, and with one charge per check, since each of those
// of its check's problems.
spec fn Laptop.is_late(self, problem: Problem, date: Date, rules: Policy) -> Bool {
  problem.diagnosed_on is some(own) and has_run_out(own, date, rules) and every other in @problems {
    if rules.one_charge_per_check
        and other.found_at == problem.found_at
        and other.diagnosed_on is some(its) {
      has_run_out(its, date, rules)
    }
  }
}

spec fn has_run_out(from: Date, date: Date, rules: Policy) -> Bool {
  rules.appeal_within_days is some(days) and date.day_number() > from.day_number() + days
}

spec fn Laptop.has_full_time_to_appeal(self, problem: Problem, from: Date, rules: Policy) -> Bool {
  every date: Date {
    @allows_step(problem, date, :appeal, rules) or has_run_out(from, date, rules)
  }
}

// The problem that's meant is under appeal, denied or waived, and nothing else changes.
pub spec fn Laptop.is_after_step(
  self,
  was: Laptop,
  date: Date,
  step: Step,
  symptom: Str,
  found: Found,
) -> Bool {
  @history == was.history and any at, problem in was.problems {
    was.is_meant(at, symptom, found)
      and @problems == was.problems.with_item_at(at, match step {
        :appeal => Problem { ..problem, dispute: :under_appeal(date) }
        :deny => Problem { ..problem, dispute: :denied }
        :waive => Problem { ..problem, dispute: :waived }
      })
  }
}
