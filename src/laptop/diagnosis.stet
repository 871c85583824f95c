// Records a diagnosis, unless it would undo a defect or could blame the wrong student.
part of laptop

pub type DiagnosisOutcome =
  | recorded
  | no_such_problem
  | ambiguous
  | came_back
  | earlier_undiagnosed
  | defect_is_final
  | passed_on

// Without `found`, this only diagnoses an open problem for the first time.
pub fn Laptop.diagnose(
  edit self,
  date: Date,
  symptom: Str,
  found: Found?,
  diagnosis: Diagnosis,
) -> DiagnosisOutcome {
  claim result is :recorded or identical(self, old self)
  claim (result is :recorded) == (old self).can_diagnose(symptom, found, diagnosis)
  claim if result is :recorded {
    @is_after_diagnosis(old self, date, symptom, found, diagnosis)
  }

  // An earlier student's diagnosis can't be changed by accident, but only by giving its date.
  claim every at, was in old @problems {
    was.diagnosis is none
      or @problems[at].diagnosis == was.diagnosis
      or (was.symptom == symptom and found?.on == @history[was.found_at].date)
  }

  // No diagnosis makes a student pay for damage that was excused.
  claim every at, was in old @problems {
    if was.dispute is :under_appeal(_) | :waived {
      every rules: Policy { @charge(@problems[at], rules) is none }
    }
  }

  // It never guesses: a date alone is only enough if it fits just one problem.
  claim if result is :recorded and found is some(Found { on, number: none }) {
    (old self).times_found(symptom, on, (old @problems).size) == 1
  }

  // Nor does a line with no date change what anyone is charged, if it could mean either of two
  // things.
  claim if found is none and (old self).appears_twice_undiagnosed(symptom) {
    every at, was in old @problems {
      every rules: Policy {
        @charge(@problems[at], rules) == (old self).charge(was, rules)
      }
    }
  }

  // Whatever it makes count can be appealed for the full time, unless a denial bars that.
  claim every at, was in old @problems {
    every rules: Policy {
      if @charge(@problems[at], rules) is some(charge) and (old self).charge(was, rules) != charge {
        @problems[at].dispute is :denied or @has_full_time_to_appeal(@problems[at], date, rules)
      }
    }
  }

  at = match @look_up(symptom, found) {
    :at(position) => position
    :no_such_problem => return :no_such_problem
    :ambiguous => return :ambiguous
  }

  if found is none and @refusal_without_date(at, diagnosis) is some(refusal) { return refusal }
  if @problems[at].diagnosis == diagnosis { return :recorded }  // Repeating it changes nothing.
  if @problems[at].diagnosis == :defect { return :defect_is_final }

  // Checks record no severity, so the other student may be the one who made it worse.
  if is_harsher(diagnosis, @problems[at].diagnosis)
      and @liability(Problem { ..@problems[at], diagnosis }) is some(charge)
      and @was_passed_on(@problems[at], charge.student) {
    return :passed_on
  }

  edit problem = @problems[at]
  problem.diagnosis = diagnosis
  problem.diagnosed_on = date
  problem.dispute = problem.dispute.after_changed_diagnosis(is_damage: diagnosis is :damage(_))
  :recorded
}

// Returns none if the open problem at `at` can have this diagnosis from a line with no date. Such a
// line can't change a diagnosis, as it may be about new damage and not an earlier student's. Nor
// can it diagnose damage while two appearances await diagnosis, as the wrong student could be
// charged.
fn Laptop.refusal_without_date(self, at: Size, diagnosis: Diagnosis) -> DiagnosisOutcome? {
  open = @problems[at]
  is_damage = diagnosis is :damage(_)
  if is_damage and @came_back(open) { return :came_back }
  if open.diagnosis is not none { return :no_such_problem }
  if is_damage and @problems[..at].any(earlier => earlier.awaits_diagnosis(open.symptom)) {
    return :earlier_undiagnosed
  }

  none
}

// An open problem that came back may be new damage, after a repair that wasn't logged.
fn Laptop.came_back(self, problem: Problem) -> Bool {
  claim result == @reappears(problem)

  var was_left_out = false
  for at in problem.found_at..@history.size {
    invariant was_left_out
      == any gap in problem.found_at..at { leaves_out(@history[gap], problem.symptom) }

    :checked(seen) = @history[at].what else continue
    if not seen.has(problem.symptom) { was_left_out = true } else if was_left_out { return true }
  }

  false
}

table is_harsher(diagnosis: Diagnosis, present: Diagnosis?) -> Bool {
  :damage(_)      | some(:wear)           => true
  :damage(:major) | some(:damage(:minor)) => true
  _               | _                     => false
}

fn Laptop.was_passed_on(self, problem: Problem, student: Text) -> Bool {
  claim result == @reached_another(problem, student)

  for at in problem.found_at..@history.size {
    record = @history[at]
    if record.what is :repaired(symptom) and symptom == problem.symptom { return false }
    if record.custody.holder is :student(other) and other != student { return true }
  }

  false
}

// The spec functions below define the claims' terms. Keep them separate from the code they check.

pub spec fn Laptop.can_diagnose(self, symptom: Str, found: Found?, diagnosis: Diagnosis) -> Bool {
  any at, problem in @problems {
    @is_meant(at, symptom, found)
      and (problem.diagnosis != :defect or diagnosis == :defect)
      and not @may_blame_wrongly(problem, diagnosis)
      and not (found is none and diagnosis is :damage(_) and @appears_twice_undiagnosed(symptom))
  }
}

// The two appearances may be on record as one problem or as two.
spec fn Laptop.appears_twice_undiagnosed(self, symptom: Str) -> Bool {
  any at, problem in @problems {
    problem.awaits_diagnosis(symptom)
      and (@reappears(problem)
        or any earlier in 0..at { @problems[earlier].awaits_diagnosis(symptom) })
  }
}

// Since the problem was found, one check has left its symptom out and a later one has named it.
spec fn Laptop.reappears(self, problem: Problem) -> Bool {
  any again in problem.found_at..@history.size {
    shows(@history[again], problem.symptom)
      and any gap in problem.found_at..again { leaves_out(@history[gap], problem.symptom) }
  }
}

// The diagnosis is harsher than the present one and would count against a student, though another
// has held the laptop with the problem unrepaired.
spec fn Laptop.may_blame_wrongly(self, problem: Problem, diagnosis: Diagnosis) -> Bool {
  problem.diagnosis is not none
    and @history.get(problem.found_at) is some(record)
    and record.custody.holder is :student(student)
    and @cost(Problem { ..problem, diagnosis }, student) > @cost(problem, student)
    and @reached_another(problem, student)
}

// Says whether a student other than `student` has held the laptop since the problem was found, and
// before it was repaired.
spec fn Laptop.reached_another(self, problem: Problem, student: Text) -> Bool {
  any at in problem.found_at..@history.size {
    @history[at].custody.holder is :student(other)
      and other != student
      and every earlier in problem.found_at..=at {
        @history[earlier].what != :repaired(problem.symptom)
      }
  }
}

// Ranks what the student is liable for: nothing, minor damage or major damage.
spec fn Laptop.cost(self, problem: Problem, student: Text) -> Int {
  if not (0 < problem.found_at < @history.size) { return 0 }
  charge = @liability(problem) else return 0
  if charge.student != student { 0 } else if charge.severity is :minor { 1 } else { 2 }
}

// The problem that's meant is diagnosed, and nothing else changes.
pub spec fn Laptop.is_after_diagnosis(
  self,
  was: Laptop,
  date: Date,
  symptom: Str,
  found: Found?,
  diagnosis: Diagnosis,
) -> Bool {
  @history == was.history and any at, problem in was.problems {
    was.is_meant(at, symptom, found)
      and @problems == was.problems.with_item_at(at, problem.diagnosed(date, diagnosis))
  }
}

// A waiver outlasts any change of diagnosis, and an open appeal one between minor and major.
spec fn Problem.diagnosed(self, date: Date, diagnosis: Diagnosis) -> Problem {
  if @diagnosis == diagnosis { return self }
  changed = Problem { ..self, diagnosis, diagnosed_on: date }
  match (@dispute, diagnosis) {
    (:waived, _) | (:under_appeal(_), :damage(_)) => changed
    else => Problem { ..changed, dispute: :undisputed }
  }
}
