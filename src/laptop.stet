// One laptop's own record: who has had it, what checks found, and what each problem is put down to.
pub module

import time { Date }
import ./dispute { Dispute, Objection, Step }
import ./policy { Policy }

pub type Holder = student(Text) | place(Text)

// A period with one holder, which lasts until the laptop next moves.
pub data Custody { holder: Holder, since: Date }

pub type Happening = moved | checked(symptoms: List<Text>) | repaired(symptom: Text)

// A line of a laptop's history, with the custody that the laptop was in afterward.
pub data Record { date: Date, what: Happening, custody: Custody }

pub type Severity = minor | major
pub type Diagnosis = defect | wear | damage(Severity)

// A problem lasts from the first check that shows its symptom until that is repaired.
pub data Problem {
  symptom: Text,
  found_at: Size,  // The position of that check in the history.
  diagnosis: Diagnosis? = none,
  diagnosed_on: Date? = none,  // When the diagnosis was made or last changed.
  is_repaired: Bool = false,
  dispute: Dispute = :undisputed,
}

pub type Assignment = custody(Custody, last_sound: Date) | device(DeviceReason)

pub type DeviceReason = defect | wear | first_check | changed_hands | unchecked_since_repair

// Damage that counts against a student.
pub data Charge { student: Text, severity: Severity, found: Date }

// Picks out one of a symptom's problems by the day that it was found. If that day had several,
// `number` says which, counting from 1.
pub data Found { on: Date, number: Int? = none }

pub type DiagnosisOutcome =
  | recorded
  | no_such_problem
  | ambiguous
  | came_back
  | earlier_undiagnosed
  | defect_is_final
  | passed_on

pub type StepOutcome = recorded | no_such_problem | ambiguous | refused(Objection)

pub type Laptop { pub readonly history: List<Record>, pub readonly problems: List<Problem> = [] }
  // A laptop always has a holder, which changes only when the laptop is moved.
  claim @history.size > 0
  claim every at in 1..@history.size {
    @history[at].what is :moved or @history[at].custody == @history[at - 1].custody
  }

  // A problem was seen at its check, and not at a check just before it.
  claim every problem in @problems {
    0 < problem.found_at < @history.size
      and shows(@history[problem.found_at], problem.symptom)
      and not shows(@history[problem.found_at - 1], problem.symptom)
  }

  // A symptom has one open problem at most, so the same damage isn't on record twice.
  claim every at, problem in @problems {
    problem.is_repaired
      or every later in at + 1..@problems.size { @problems[later].symptom != problem.symptom }
  }

  // A check finds each symptom once, even if it names it twice.
  claim every at, problem in @problems {
    every later in at + 1..@problems.size {
      @problems[later].found_at != problem.found_at or @problems[later].symptom != problem.symptom
    }
  }

  // Nothing that the latest check saw goes unrecorded.
  claim if @history[@history.size - 1].what is :checked(symptoms) {
    every symptom in symptoms { @problems.any(problem => problem.is_open(symptom)) }
  }

  // A diagnosis has a date, from which the time to appeal runs.
  claim every problem in @problems {
    (problem.diagnosis is none) == (problem.diagnosed_on is none)
  }

  // Only a student's damage is under appeal.
  claim every problem in @problems {
    if problem.dispute is :under_appeal(_) { @is_students_damage(problem) }
  }

  // A waiver is for good.
  claim every method {
    every at, was in old @problems {
      if was.dispute is :waived { at < @problems.size and @problems[at].dispute is :waived }
    }
  }

  // The past is never rewritten, and a defect stays a defect.
  claim every method {
    @history.starts_with(old @history) and every at, was in old @problems {
      at < @problems.size
        and @problems[at].symptom == was.symptom
        and @problems[at].found_at == was.found_at
        and (was.diagnosis != :defect or @problems[at].diagnosis == :defect)
    }
  }

  // Once another student has held it with a diagnosed problem unrepaired, that stays on record, and
  // nothing raises what the first is liable for.
  claim every method {
    every at, was in old @problems {
      every student: Text {
        if was.diagnosis is not none and (old self).reached_another(was, student) {
          at < @problems.size
            and @problems[at].diagnosis is not none
            and @reached_another(@problems[at], student)
            and @cost(@problems[at], student) <= (old self).cost(was, student)
        }
      }
    }
  }

// Says whether a student other than `student` has held the laptop since the problem was found, and
// before it was repaired.
spec fn Laptop.reached_another(self, problem: Problem, student: Text) -> Bool {
  any at in problem.found_at..@history.size {
    @history[at].custody.holder is :student(other)
      and other != student
      and every earlier in problem.found_at..=at {
        @history[earlier].what != :repaired(problem.symptom)
      }
  }
}

// Ranks what the student is liable for: nothing, minor damage or major damage.
spec fn Laptop.cost(self, problem: Problem, student: Text) -> Int {
  if not (0 < problem.found_at < @history.size) { return 0 }
  charge = @liability(problem) else return 0
  if charge.student != student { 0 } else if charge.severity is :minor { 1 } else { 2 }
}

spec fn shows(record: Record, symptom: Str) -> Bool {
  record.what is :checked(symptoms) and symptoms.has(symptom)
}

spec fn leaves_out(record: Record, symptom: Str) -> Bool {
  record.what is :checked(symptoms) and not symptoms.has(symptom)
}

pub fn Holder.is_student(self, name: Str) -> Bool { self is :student(student) and student == name }

fn Problem.is_open(self, symptom: Str) -> Bool { @symptom == symptom and not @is_repaired }

fn Problem.awaits_diagnosis(self, symptom: Str) -> Bool {
  @symptom == symptom and @diagnosis is none
}

pub spec fn Laptop.has_open(self, symptom: Str) -> Bool {
  any problem in @problems { problem.symptom == symptom and not problem.is_repaired }
}

pub fn Laptop.new(date: Date, place: Str) -> Laptop {
  claim result.holder() == :place(place)
  claim result.is_new(date, place)

  custody = Custody { holder: :place(place), since: date }
  Laptop { history: [Record { date, what: :moved, custody }] }
}

pub spec fn Laptop.is_new(self, date: Date, place: Str) -> Bool {
  custody = Custody { holder: :place(place), since: date }
  @history == [Record { date, what: :moved, custody }] and @problems.is_empty()
}

pub fn Laptop.custody(self) -> read Custody { @history[@history.size - 1].custody }

pub fn Laptop.holder(self) -> read Holder { @custody().holder }

pub fn Laptop.move(edit self, date: Date, take holder: Holder) {
  claim @holder() == old holder
  claim @history.size == (old @history).size + 1 and not @was_just_checked()
  claim @is_after_move(old self, date, old holder)

  @history.push(Record { date, what: :moved, custody: Custody { holder, since: date } })
}

// A new custody begins on the date, and no problem changes.
pub spec fn Laptop.is_after_move(self, was: Laptop, date: Date, holder: Holder) -> Bool {
  record = Record { date, what: :moved, custody: Custody { holder, since: date } }
  @history == was.history + [record] and @problems == was.problems
}

// A problem that's already open isn't found again, even if the checks in between missed it.
pub fn Laptop.check(edit self, date: Date, symptoms: [Text]) {
  claim @holder() == (old self).holder()
  claim @history.size == (old @history).size + 1
  claim @history[@history.size - 1].what is :checked(seen) and seen == symptoms
  claim @is_after_check(old self, date, symptoms)

  record = Record { date, what: :checked(copy symptoms), custody: @custody() }
  found_at = @history.size
  for symptom in symptoms {
    if not @problems.any(problem => problem.is_open(symptom)) {
      @problems.push(Problem { symptom, found_at })
    }
  }

  @history.push(record)
}

// The check is on record, each symptom that wasn't open is a new problem that awaits diagnosis, and
// no earlier problem changes.
pub spec fn Laptop.is_after_check(self, was: Laptop, date: Date, symptoms: [Text]) -> Bool {
  record = @history[@history.size - 1]
  @history == was.history + [record]
    and record.date == date
    and record.custody == was.custody()
    and record.what is :checked(seen)
    and seen == symptoms
    and @problems.starts_with(was.problems)
    and (every symptom in symptoms { @has_open(symptom) })
    and every at in was.problems.size..@problems.size {
      @problems[at] == Problem { symptom: @problems[at].symptom, found_at: was.history.size }
        and symptoms.has(@problems[at].symptom)
        and not was.has_open(@problems[at].symptom)
    }
}

// Returns false if the laptop has no such problem to repair.
pub fn Laptop.repair(edit self, date: Date, symptom: Str) -> Bool {
  claim @holder() == (old self).holder()
  claim result or identical(self, old self)
  claim result == (old self).has_open(symptom)
  claim if result { @is_after_repair(old self, date, symptom) }

  at = @problems.find_where(problem => problem.is_open(symptom)) else return false
  @history.push(Record { date, what: :repaired(symptom), custody: @custody() })
  @problems[at].is_repaired = true
  true
}

// The repair is on record, and the problems change only in that none with the symptom is open.
pub spec fn Laptop.is_after_repair(self, was: Laptop, date: Date, symptom: Str) -> Bool {
  @history == was.history + [Record { date, what: :repaired(symptom), custody: was.custody() }]
    and @problems.size == was.problems.size
    and every at, problem in was.problems {
      @problems[at]
        == if problem.symptom == symptom {
          Problem { ..problem, is_repaired: true }
        } else {
          problem
        }
    }
}

// Without `found`, this only diagnoses an open problem for the first time. Otherwise a line about
// new damage could change the diagnosis of an earlier student's. Damage also needs `found` if two
// appearances of the symptom await diagnosis, since the wrong student could be charged.
pub fn Laptop.diagnose(
  edit self,
  date: Date,
  symptom: Str,
  found: Found?,
  diagnosis: Diagnosis,
) -> DiagnosisOutcome {
  claim @history == old @history
  claim result is :recorded or identical(self, old self)
  claim if result is :recorded {
    @problems.any(problem => problem.symptom == symptom and problem.diagnosis == diagnosis)
  }

  claim (result is :recorded) == (old self).can_diagnose(symptom, found, diagnosis)
  claim if result is :recorded {
    @is_after_diagnosis(old self, date, symptom, found, diagnosis)
  }

  // An earlier student's diagnosis can't be changed by accident, but only by giving its date.
  claim every at, was in old @problems {
    was.diagnosis is none
      or @problems[at].diagnosis == was.diagnosis
      or (was.symptom == symptom and found?.on == @history[was.found_at].date)
  }

  // No diagnosis makes a student pay for damage that was excused.
  claim every at, was in old @problems {
    if was.dispute is :under_appeal(_) | :waived {
      every one_per_check: Bool { @charge(@problems[at], one_per_check) is none }
    }
  }

  // It never guesses: a date alone is only enough if it fits just one problem.
  claim if result is :recorded and found is some(Found { on, number: none }) {
    (old self).times_found(symptom, on, (old @problems).size) == 1
  }

  // Nor does a line with no date change what anyone is charged, if it could mean either of two
  // things.
  claim if found is none and (old self).appears_twice_undiagnosed(symptom) {
    every at, was in old @problems {
      every one_per_check: Bool {
        @charge(@problems[at], one_per_check) == (old self).charge(was, one_per_check)
      }
    }
  }

  // Whatever it makes count can be appealed for the full time, unless a denial bars that.
  claim every at, was in old @problems {
    every rules: Policy {
      if @charge(@problems[at], rules.one_charge_per_check) is some(charge)
          and (old self).charge(was, rules.one_charge_per_check) != charge {
        @problems[at].dispute is :denied or @has_full_time_to_appeal(@problems[at], date, rules)
      }
    }
  }

  meant = match found {
    some(named) => {
      if @is_ambiguous(symptom, named) { return :ambiguous }
      @nth_found(symptom, named.on, named.number else 1)
    }
    none => {
      open = @problems.find_where(problem => problem.is_open(symptom)) else return :no_such_problem
      if diagnosis is :damage(_) and @came_back(@problems[open]) { return :came_back }
      if @problems[open].diagnosis is not none { return :no_such_problem }
      if diagnosis is :damage(_)
          and @problems[..open].any(earlier => earlier.awaits_diagnosis(symptom)) {
        return :earlier_undiagnosed
      }

      open
    }
  }

  at = meant else return :no_such_problem
  if @problems[at].diagnosis == diagnosis { return :recorded }  // Repeating it changes nothing.
  if @problems[at].diagnosis == :defect { return :defect_is_final }

  // Checks record no severity, so the other student may be the one who made it worse.
  if is_harsher(diagnosis, @problems[at].diagnosis)
      and @liability(Problem { ..@problems[at], diagnosis }) is some(charge)
      and @was_passed_on(@problems[at], charge.student) {
    return :passed_on
  }

  edit problem = @problems[at]
  problem.diagnosis = diagnosis
  problem.diagnosed_on = date
  problem.dispute = problem.dispute.after_changed_diagnosis(is_damage: diagnosis is :damage(_))
  :recorded
}

// The two appearances may be on record as one problem or as two.
spec fn Laptop.appears_twice_undiagnosed(self, symptom: Str) -> Bool {
  any at, problem in @problems {
    problem.awaits_diagnosis(symptom)
      and (@reappears(problem)
        or any earlier in 0..at { @problems[earlier].awaits_diagnosis(symptom) })
  }
}

// Since the problem was found, one check has left its symptom out and a later one has named it.
spec fn Laptop.reappears(self, problem: Problem) -> Bool {
  any again in problem.found_at..@history.size {
    shows(@history[again], problem.symptom)
      and any gap in problem.found_at..again { leaves_out(@history[gap], problem.symptom) }
  }
}

table is_harsher(diagnosis: Diagnosis, present: Diagnosis?) -> Bool {
  :damage(_)      | some(:wear)           => true
  :damage(:major) | some(:damage(:minor)) => true
  _               | _                     => false
}

fn Laptop.was_passed_on(self, problem: Problem, student: Text) -> Bool {
  claim result == @reached_another(problem, student)

  for at in problem.found_at..@history.size {
    record = @history[at]
    if record.what is :repaired(symptom) and symptom == problem.symptom { return false }
    if record.custody.holder is :student(other) and other != student { return true }
  }

  false
}

// An open problem that came back may be new damage, after a repair that wasn't logged.
fn Laptop.came_back(self, problem: Problem) -> Bool {
  claim result == @reappears(problem)

  var was_left_out = false
  for at in problem.found_at..@history.size {
    invariant was_left_out
      == any gap in problem.found_at..at { leaves_out(@history[gap], problem.symptom) }

    :checked(seen) = @history[at].what else continue
    if not seen.has(problem.symptom) { was_left_out = true } else if was_left_out { return true }
  }

  false
}

fn Laptop.is_ambiguous(self, symptom: Str, found: Found) -> Bool {
  found.number is none and @nth_found(symptom, found.on, 2) is not none
}

// Returns the position of the problem that was the `number`th with this symptom on this day.
fn Laptop.nth_found(self, symptom: Str, date: Date, number: Int) -> Size? {
  claim (result is not none) == (1 <= number <= @times_found(symptom, date, @problems.size))
  claim if result is some(at) { at < @problems.size }
  claim every at, problem in @problems {
    (result == at)
      == (@was_found(problem, symptom, date) and @times_found(symptom, date, at) == number - 1)
  }

  var times = 0
  for at, problem in @problems {
    invariant times == @times_found(symptom, date, at)
    invariant number < 1 or times < number

    if problem.symptom != symptom or @history[problem.found_at].date != date { continue }
    times += 1
    if times == number { return at }
  }

  none
}

// Says whether a diagnosis of `symptom` is about the problem at `at`. With a date, that's the only
// one found on that day, or the one with the number. Without, it's the open one if that has no
// diagnosis yet.
spec fn Laptop.is_meant(self, at: Int, symptom: Str, found: Found?) -> Bool {
  if not (0 <= at < @problems.size and @problems[at].symptom == symptom) { return false }
  named = found else return not @problems[at].is_repaired and @problems[at].diagnosis is none
  @was_found(@problems[at], symptom, named.on) and match named.number {
    some(number) => @times_found(symptom, named.on, at) == number - 1
    none => @times_found(symptom, named.on, @problems.size) == 1
  }
}

spec fn Laptop.was_found(self, problem: Problem, symptom: Str, date: Date) -> Bool {
  problem.symptom == symptom and @history.get(problem.found_at)?.date == date
}

// Counts among the problems before position `end`.
spec fn Laptop.times_found(self, symptom: Str, date: Date, end: Int) -> Int {
  @problems[..end.clamp(0, @problems.size)].count(problem => @was_found(problem, symptom, date))
}

// No problem is out of reach, so a student can always be cleared of one that was a defect.
pub proof fn any_problem_can_be_named(laptop: Laptop, at: Int) {
  require 0 <= at < laptop.problems.size

  claim any found: Found { laptop.is_meant(at, laptop.problems[at].symptom, found) }

  problem = laptop.problems[at]
  date = laptop.history[problem.found_at].date
  number = laptop.times_found(problem.symptom, date, at) + 1
  prove laptop.is_meant(at, problem.symptom, Found { on: date, number })
}

pub spec fn Laptop.can_diagnose(self, symptom: Str, found: Found?, diagnosis: Diagnosis) -> Bool {
  any at, problem in @problems {
    @is_meant(at, symptom, found)
      and (problem.diagnosis != :defect or diagnosis == :defect)
      and not @may_blame_wrongly(problem, diagnosis)
      and not (found is none and diagnosis is :damage(_) and @appears_twice_undiagnosed(symptom))
  }
}

// The diagnosis is harsher than the present one and would count against a student, though another
// has held the laptop with the problem unrepaired.
spec fn Laptop.may_blame_wrongly(self, problem: Problem, diagnosis: Diagnosis) -> Bool {
  problem.diagnosis is not none
    and @history.get(problem.found_at) is some(record)
    and record.custody.holder is :student(student)
    and @cost(Problem { ..problem, diagnosis }, student) > @cost(problem, student)
    and @reached_another(problem, student)
}

// The problem that's meant is diagnosed, and nothing else changes.
pub spec fn Laptop.is_after_diagnosis(
  self,
  was: Laptop,
  date: Date,
  symptom: Str,
  found: Found?,
  diagnosis: Diagnosis,
) -> Bool {
  @history == was.history and any at, problem in was.problems {
    was.is_meant(at, symptom, found)
      and @problems == was.problems.with_item_at(at, problem.diagnosed(date, diagnosis))
  }
}

// A waiver outlasts any change of diagnosis, and an open appeal one between minor and major.
spec fn Problem.diagnosed(self, date: Date, diagnosis: Diagnosis) -> Problem {
  if @diagnosis == diagnosis { return self }
  changed = Problem { ..self, diagnosis, diagnosed_on: date }
  match (@dispute, diagnosis) {
    (:waived, _) | (:under_appeal(_), :damage(_)) => changed
    else => Problem { ..changed, dispute: :undisputed }
  }
}

// Records an appeal, a denial or a waiver.
pub fn Laptop.take_step(
  edit self,
  date: Date,
  step: Step,
  symptom: Str,
  found: Found,
  rules: Policy,
) -> StepOutcome {
  claim result is :recorded or identical(self, old self)
  claim (result is :recorded) == (old self).can_take_step(date, step, symptom, found, rules)
  claim if result is :recorded { @is_after_step(old self, date, step, symptom, found) }

  claim step is :deny or @charges_no_more_than(old self)

  // Excusing a student neither puts a smashed laptop back in use nor brings it nearer to retiring.
  claim @history == old @history and @works() == (old self).works()
  claim @defects() == (old self).defects() and @repeats() == (old self).repeats()

  if @is_ambiguous(symptom, found) { return :ambiguous }
  at = @nth_found(symptom, found.on, found.number else 1) else return :no_such_problem
  if @objection(@problems[at], date, step, rules) is some(objection) { return :refused(objection) }

  @problems[at].dispute = dispute.after_step(step, date)
  :recorded
}

// Returns none if the step can be taken.
pub fn Laptop.objection(
  self,
  problem: Problem,
  date: Date,
  step: Step,
  rules: Policy,
) -> Objection? {
  require 0 < problem.found_at < @history.size

  claim (result is none) == @allows_step(problem, date, step, rules)

  if @liability(problem) is none { return :not_students_damage }
  if dispute.objection_to(step, problem.dispute) is some(objection) { return objection }
  if step is :appeal and @last_day_to_appeal(problem, rules) is some(last) and date > last {
    return :late(last)
  }

  none
}

// Returns none if no appeal is late, as when the limit outlasts the calendar.
pub fn Laptop.last_day_to_appeal(self, problem: Problem, rules: Policy) -> Date? {
  claim every date: Date {
    (result is some(last) and date > last) == @is_late(problem, date, rules)
  }

  days = try rules.appeal_within_days
  own = try problem.diagnosed_on
  if not rules.one_charge_per_check { return own.plus_days(days) }

  // Diagnosing any of the check's problems may be what makes this one count.
  dates = @problems.filter_map(other => {
    if other.found_at == problem.found_at { other.diagnosed_on } else { none }
  })

  from = if dates.max() is some(latest) and latest > own { latest } else { own }
  from.plus_days(days)
}

pub spec fn Laptop.can_take_step(
  self,
  date: Date,
  step: Step,
  symptom: Str,
  found: Found,
  rules: Policy,
) -> Bool {
  any at, problem in @problems {
    @is_meant(at, symptom, found) and @allows_step(problem, date, step, rules)
  }
}

// The problem is diagnosed damage on a student's record, and isn't waived. An appeal can't be late
// or follow one that's open or denied, and a denial needs one that's open.
pub spec fn Laptop.allows_step(
  self,
  problem: Problem,
  date: Date,
  step: Step,
  rules: Policy,
) -> Bool {
  @is_students_damage(problem) and match step {
    :appeal => problem.dispute is :undisputed and not @is_late(problem, date, rules)
    :deny => problem.dispute is :under_appeal(_)
    :waive => problem.dispute is not :waived
  }
}

spec fn Laptop.is_students_damage(self, problem: Problem) -> Bool {
  problem.diagnosis is some(:damage(_))
    and @history.get(problem.found_at - 1) is some(before)
    and before.what is :checked(_)
    and before.custody.holder is :student(_)
}

// The time has run out since its own diagnosis, and with one charge per check, since each of those
// of its check's problems.
spec fn Laptop.is_late(self, problem: Problem, date: Date, rules: Policy) -> Bool {
  problem.diagnosed_on is some(own) and has_run_out(own, date, rules) and every other in @problems {
    if rules.one_charge_per_check
        and other.found_at == problem.found_at
        and other.diagnosed_on is some(its) {
      has_run_out(its, date, rules)
    }
  }
}

spec fn has_run_out(from: Date, date: Date, rules: Policy) -> Bool {
  rules.appeal_within_days is some(days) and date.day_number() > from.day_number() + days
}

spec fn Laptop.has_full_time_to_appeal(self, problem: Problem, from: Date, rules: Policy) -> Bool {
  every date: Date {
    @allows_step(problem, date, :appeal, rules) or has_run_out(from, date, rules)
  }
}

// The problem that's meant is under appeal, denied or waived, and nothing else changes.
pub spec fn Laptop.is_after_step(
  self,
  was: Laptop,
  date: Date,
  step: Step,
  symptom: Str,
  found: Found,
) -> Bool {
  @history == was.history and any at, problem in was.problems {
    was.is_meant(at, symptom, found)
      and @problems == was.problems.with_item_at(at, match step {
        :appeal => Problem { ..problem, dispute: :under_appeal(date) }
        :deny => Problem { ..problem, dispute: :denied }
        :waive => Problem { ..problem, dispute: :waived }
      })
  }
}

// Every move and repair is in the history, so two checks in a row had one holder between them.
pub fn Laptop.assignment(self, problem: Problem) -> Assignment {
  require 0 < problem.found_at < @history.size

  claim @explains(problem, result)

  // The date that a student is shown is that of a real check, which didn't see the symptom, and the
  // laptop stayed in that custody from then until the symptom was found.
  claim if result is :custody(custody, last_sound) and @problems.has(problem) {
    any earlier in 0..problem.found_at {
      @history[earlier].date == last_sound
        and @history[earlier].what is :checked(_)
        and not shows(@history[earlier], problem.symptom)
        and every at in earlier..=problem.found_at { @history[at].custody == custody }
    }
  }

  if problem.diagnosis == :defect { return :device(:defect) }
  if problem.diagnosis == :wear { return :device(:wear) }

  before = @history[problem.found_at - 1]
  if before.what is :checked(_) { return :custody(before.custody, before.date) }
  if not @history[..problem.found_at].any(record => record.what is :checked(_)) {
    return :device(:first_check)
  }

  :device(if before.what is :repaired(_) { :unchecked_since_repair } else { :changed_hands })
}

// Says whether the history bears an assignment out. It bears out just one for each problem.
pub spec fn Laptop.explains(self, problem: Problem, assignment: Assignment) -> Bool {
  if not (0 < problem.found_at < @history.size) { return false }
  before = @history[problem.found_at - 1]
  may_be_damage = problem.diagnosis is none | some(:damage(_))
  was_checked = any at in 0..problem.found_at { @history[at].what is :checked(_) }
  match assignment {
    :custody(custody, last_sound) => {
      may_be_damage
        and before.what is :checked(_)
        and before.date == last_sound
        and before.custody == custody
    }
    :device(:defect) => problem.diagnosis == :defect
    :device(:wear) => problem.diagnosis == :wear
    :device(:first_check) => may_be_damage and not was_checked
    :device(:changed_hands) => may_be_damage and was_checked and before.what is :moved
    :device(:unchecked_since_repair) =>
      may_be_damage and was_checked and before.what is :repaired(_)
  }
}

// What a student is liable for, unless it's excused or another problem stands for its check.
pub fn Laptop.charge(self, problem: Problem, one_per_check: Bool) -> Charge? {
  require 0 < problem.found_at < @history.size

  claim if result is some(charge) and @problems.has(problem) { @justifies(problem, charge) }
  claim if problem.diagnosis == :defect { result is none }
  claim if problem.dispute is :waived | :under_appeal(_) { result is none }
  claim if problem.dispute is :undisputed | :denied and not one_per_check {
    result == @liability(problem)
  }

  claim every at, each in @problems {
    if each == problem and problem.dispute is :undisputed | :denied and one_per_check {
      result == if @is_outranked(at) { none } else { @liability(problem) }
    }
  }

  if problem.dispute.excuses() or @same_incident_as(problem, one_per_check) is not none {
    return none
  }

  @liability(problem)
}

// The same check first found damage that's more severe, or just as severe, earlier and not excused.
spec fn Laptop.is_outranked(self, at: Int) -> Bool {
  problem = @problems.get(at) else return false
  any other_at, other in @problems {
    other.found_at == problem.found_at and match (other.diagnosis, problem.diagnosis) {
      (some(:damage(:major)), some(:damage(:minor))) => true
      (some(:damage(its)), some(:damage(own))) => {
        its == own and other_at < at and other.dispute is :undisputed | :denied
      }
      else => false
    }
  }
}

pub proof fn one_check_is_charged_once(laptop: Laptop, check_at: Int) {
  claim laptop.problems.count(problem => {
    problem.found_at == check_at and laptop.charge(problem, true) is not none
  }) <= 1
}

// Returns the symptom of the worst damage that the problem's check first found, if that keeps this
// problem from counting against its student, or would if this one weren't excused.
pub fn Laptop.same_incident_as(self, problem: Problem, one_per_check: Bool) -> Text? {
  require 0 < problem.found_at < @history.size

  claim one_per_check or result is none

  if not one_per_check or @liability(problem) is none { return none }

  // A check's problems are in the order that it named them, and `max_by` takes the first of a tie.
  worst = try @problems.max_by(other => {
    if other.found_at == problem.found_at { weight(other.diagnosis, other.dispute) } else { 0 }
  })

  is_as_bad = weight(worst.diagnosis, worst.dispute) >= weight(problem.diagnosis, :undisputed)
  if is_as_bad and worst.symptom != problem.symptom { worst.symptom } else { none }
}

// Excused major damage still outweighs minor damage, or excusing it would raise the minor count.
fn weight(diagnosis: Diagnosis?, dispute: Dispute) -> Int {
  match diagnosis {
    some(:damage(:major)) => if dispute.excuses() { 3 } else { 4 }
    some(:damage(:minor)) => if dispute.excuses() { 1 } else { 2 }
    none | some(:defect | :wear) => 0
  }
}

// Nothing has changed but the problems' disputes, and each one that was excused still is.
pub spec fn Laptop.charges_no_more_than(self, was: Laptop) -> Bool {
  @history == was.history
    and @problems.size == was.problems.size
    and every at, problem in @problems {
      problem == Problem { ..was.problems[at], dispute: problem.dispute }
        and (problem.dispute.excuses() or not was.problems[at].dispute.excuses())
    }
}

// Excusing damage may move a check's charge to another of its problems, but never changes it.
pub proof fn charge_is_not_new(before: Laptop, after: Laptop, at: Int) {
  require after.charges_no_more_than(before), 0 <= at < after.problems.size

  claim if after.charge(after.problems[at], true) is some(charge) {
    any problem in before.problems {
      problem.found_at == after.problems[at].found_at and before.charge(problem, true) == charge
    }
  }
}

// What a student would be charged if no appeal or waiver had been logged. A problem that awaits
// diagnosis isn't charged, since it may turn out to be a defect.
pub fn Laptop.liability(self, problem: Problem) -> Charge? {
  require 0 < problem.found_at < @history.size

  claim if result is some(charge) and @problems.has(problem) { @justifies(problem, charge) }
  claim if problem.diagnosis == :defect { result is none }

  // Nobody is let off for damage between two checks in a row while they held the laptop.
  claim if problem.diagnosis is some(:damage(_))
      and @problems.has(problem)
      and @history[problem.found_at - 1].what is :checked(_)
      and @history[problem.found_at].custody.holder is :student(_) {
    result is not none
  }

  some(:damage(severity)) = problem.diagnosis else return none
  :custody(custody, _) = @assignment(problem) else return none
  :student(student) = custody.holder else return none
  Charge { student, severity, found: @history[problem.found_at].date }
}

// The spec's rule: the problem is damage, one check didn't show it and a later one did, and the
// student held the laptop from the one to the other.
pub spec fn Laptop.justifies(self, problem: Problem, charge: Charge) -> Bool {
  problem.diagnosis == :damage(charge.severity)
    and 0 < problem.found_at < @history.size
    and shows(@history[problem.found_at], problem.symptom)
    and charge.found == @history[problem.found_at].date
    and any earlier in 0..problem.found_at {
      @history[earlier].what is :checked(_)
        and not shows(@history[earlier], problem.symptom)
        and every at in earlier..=problem.found_at {
          @history[at].custody.holder == :student(charge.student)
        }
    }
}

// Says whether it has been checked since it was last moved or repaired.
pub fn Laptop.was_just_checked(self) -> Bool { @history[@history.size - 1].what is :checked(_) }

// Wear and minor damage often go unrepaired, and don't keep a laptop from being used.
pub spec fn Laptop.works(self) -> Bool {
  every problem in @problems {
    problem.is_repaired or problem.diagnosis == :wear or problem.diagnosis == :damage(:minor)
  }
}

pub fn Laptop.needs_work(self) -> Bool {
  claim result == not @works()

  @problems.any(problem => {
    not problem.is_repaired and problem.diagnosis is none | some(:defect) | some(:damage(:major))
  })
}

pub fn Laptop.defects(self) -> Size { @problems.count(problem => problem.diagnosis == :defect) }

// Counts the defects that have the same symptom as an earlier defect.
pub fn Laptop.repeat_faults(self) -> Size {
  claim never panics
  claim result == @repeats()

  // Damage and wear never add to it, and nor does a first defect.
  claim result == 0 or result < @defects()

  var seen = Set<Text>(), repeats = 0
  for at, problem in @problems {
    invariant repeats == range_list(0, at).count(each => is_repeat(@problems, each))
    invariant repeats + seen.size == @problems[..at].count(each => each.diagnosis == :defect)
    invariant every symptom: Text {
      seen.has(symptom) == any earlier in 0..at {
        @problems[earlier].diagnosis == :defect and @problems[earlier].symptom == symptom
      }
    }

    invariant repeats == 0 or seen.size > 0

    if problem.diagnosis != :defect { continue }
    if seen.has(problem.symptom) { repeats += 1 } else { seen.add(problem.symptom) }
  }

  repeats
}

pub spec fn Laptop.repeats(self) -> Int {
  range_list(0, @problems.size).count(at => is_repeat(@problems, at))
}

spec fn is_repeat(problems: [Problem], at: Int) -> Bool {
  0 <= at < problems.size and problems[at].diagnosis == :defect and any earlier in 0..at {
    problems[earlier].diagnosis == :defect and problems[earlier].symptom == problems[at].symptom
  }
}
