// Finds the problem that a diagnosis, an appeal, a denial or a waiver names.
part of laptop

// Picks out one of a symptom's problems by the day that it was found. If that day had several,
// `number` says which, counting from 1.
pub data Found { on: Date, number: Int? = none }

type Lookup = at(position: Size) | no_such_problem | ambiguous

// With no date, an entry names the open problem that has its symptom.
fn Laptop.look_up(self, symptom: Str, found: Found?) -> Lookup {
  position = match found {
    none => @problems.find_where(problem => problem.is_open(symptom))
    some(named) => {
      if named.number is none and @nth_found(symptom, named.on, 2) is not none { return :ambiguous }
      @nth_found(symptom, named.on, named.number else 1)
    }
  }

  if position is some(at) { :at(at) } else { :no_such_problem }
}

// Returns the position of the problem that was the `number`th with this symptom on this day.
fn Laptop.nth_found(self, symptom: Str, date: Date, number: Int) -> Size? {
  claim (result is not none) == (1 <= number <= @times_found(symptom, date, @problems.size))
  claim if result is some(at) { at < @problems.size }
  claim every at, problem in @problems {
    (result == at)
      == (@was_found(problem, symptom, date) and @times_found(symptom, date, at) == number - 1)
  }

  var times = 0
  for at, problem in @problems {
    invariant times == @times_found(symptom, date, at)
    invariant number < 1 or times < number

    if problem.symptom != symptom or @history[problem.found_at].date != date { continue }
    times += 1
    if times == number { return at }
  }

  none
}

// The spec functions below define the claims' terms. Keep them separate from the code they check.

// Says whether a diagnosis of `symptom` is about the problem at `at`. With a date, that's the only
// one found on that day, or the one with the number. Without, it's the open one if that has no
// diagnosis yet.
spec fn Laptop.is_meant(self, at: Int, symptom: Str, found: Found?) -> Bool {
  if not (0 <= at < @problems.size and @problems[at].symptom == symptom) { return false }
  named = found else return not @problems[at].is_repaired and @problems[at].diagnosis is none
  @was_found(@problems[at], symptom, named.on) and match named.number {
    some(number) => @times_found(symptom, named.on, at) == number - 1
    none => @times_found(symptom, named.on, @problems.size) == 1
  }
}

spec fn Laptop.was_found(self, problem: Problem, symptom: Str, date: Date) -> Bool {
  problem.symptom == symptom and @history.get(problem.found_at)?.date == date
}

// Counts among the problems before position `end`.
spec fn Laptop.times_found(self, symptom: Str, date: Date, end: Int) -> Int {
  @problems[..end.clamp(0, @problems.size)].count(problem => @was_found(problem, symptom, date))
}

// The proofs below state rules that aren't about any one call.

// No problem is out of reach, so a student can always be cleared of one that was a defect.
pub proof fn any_problem_can_be_named(laptop: Laptop, at: Int) {
  require 0 <= at < laptop.problems.size

  claim any found: Found { laptop.is_meant(at, laptop.problems[at].symptom, found) }

  problem = laptop.problems[at]
  date = laptop.history[problem.found_at].date
  number = laptop.times_found(problem.symptom, date, at) + 1
  prove laptop.is_meant(at, problem.symptom, Found { on: date, number })
}
