// What each problem is put down to, and which problems count against a student.
part of laptop

pub type Assignment = custody(Custody, last_sound: Date) | device(DeviceReason)

pub type DeviceReason = defect | wear | first_check | changed_hands | unchecked_since_repair

// Damage that counts against a student.
pub data Charge { student: Text, severity: Severity, found: Date }

// Every move and repair is in the history, so two checks in a row had one holder between them.
pub fn Laptop.assignment(self, problem: Problem) -> Assignment {
  require 0 < problem.found_at < @history.size

  claim @explains(problem, result)

  // The date that a student is shown is that of a real check, which didn't see the symptom, and the
  // laptop stayed in that custody from then until the symptom was found.
  claim if result is :custody(custody, last_sound) and @problems.has(problem) {
    any earlier in 0..problem.found_at {
      @history[earlier].date == last_sound
        and @history[earlier].what is :checked(_)
        and not shows(@history[earlier], problem.symptom)
        and every at in earlier..=problem.found_at { @history[at].custody == custody }
    }
  }

  if problem.diagnosis == :defect { return :device(:defect) }
  if problem.diagnosis == :wear { return :device(:wear) }

  before = @history[problem.found_at - 1]
  if before.what is :checked(_) { return :custody(before.custody, before.date) }
  if not @history[..problem.found_at].any(record => record.what is :checked(_)) {
    return :device(:first_check)
  }

  :device(if before.what is :repaired(_) { :unchecked_since_repair } else { :changed_hands })
}

// What a student would be charged if no appeal or waiver had been logged. A problem that awaits
// diagnosis isn't charged, since it may turn out to be a defect.
pub fn Laptop.liability(self, problem: Problem) -> Charge? {
  require 0 < problem.found_at < @history.size

  claim if result is some(charge) and @problems.has(problem) { @justifies(problem, charge) }
  claim if problem.diagnosis == :defect { result is none }

  // Nobody is let off for damage between two checks in a row while they held the laptop.
  claim if problem.diagnosis is some(:damage(_))
      and @problems.has(problem)
      and @history[problem.found_at - 1].what is :checked(_)
      and @history[problem.found_at].custody.holder is :student(_) {
    result is not none
  }

  some(:damage(severity)) = problem.diagnosis else return none
  :custody(custody, _) = @assignment(problem) else return none
  :student(student) = custody.holder else return none
  Charge { student, severity, found: @history[problem.found_at].date }
}

// What a student is liable for, unless it's excused or another problem stands for its check.
pub fn Laptop.charge(self, problem: Problem, rules: Policy) -> Charge? {
  require 0 < problem.found_at < @history.size

  claim if result is some(charge) and @problems.has(problem) { @justifies(problem, charge) }
  claim if problem.diagnosis == :defect { result is none }
  claim if problem.dispute is :waived | :under_appeal(_) { result is none }
  claim if problem.dispute is :undisputed | :denied and not rules.one_charge_per_check {
    result == @liability(problem)
  }

  claim every at, each in @problems {
    if each == problem and problem.dispute is :undisputed | :denied and rules.one_charge_per_check {
      result == if @is_outranked(at) { none } else { @liability(problem) }
    }
  }

  if problem.dispute.excuses() or @same_incident_as(problem, rules) is not none { return none }

  @liability(problem)
}

// Returns the symptom of the worst damage that the problem's check first found, if that keeps this
// problem from counting against its student, or would if this one weren't excused.
pub fn Laptop.same_incident_as(self, problem: Problem, rules: Policy) -> Text? {
  require 0 < problem.found_at < @history.size

  claim rules.one_charge_per_check or result is none

  if not rules.one_charge_per_check or @liability(problem) is none { return none }

  // A check's problems are in the order that it named them, and `max_by` takes the first of a tie.
  worst = try @problems.max_by(other => {
    is_same_check = other.found_at == problem.found_at
    Int(if is_same_check { weight(other.diagnosis, other.dispute) } else { Weight.nothing })
  })

  unexcused = weight(problem.diagnosis, :undisputed)
  is_as_bad = Int(weight(worst.diagnosis, worst.dispute)) >= Int(unexcused)
  if is_as_bad and worst.symptom != problem.symptom { worst.symptom } else { none }
}

// How a check's problems rank, from lightest to heaviest. Excused major damage still outweighs
// minor damage, or excusing it would raise the minor count.
type Weight = nothing | excused_minor | minor | excused_major | major

fn weight(diagnosis: Diagnosis?, dispute: Dispute) -> Weight {
  match diagnosis {
    some(:damage(:major)) => if dispute.excuses() { :excused_major } else { :major }
    some(:damage(:minor)) => if dispute.excuses() { :excused_minor } else { :minor }
    none | some(:defect | :wear) => :nothing
  }
}

// The spec functions below define the claims' terms. Keep them separate from the code they check.

// Says whether the history bears an assignment out. It bears out just one for each problem.
pub spec fn Laptop.explains(self, problem: Problem, assignment: Assignment) -> Bool {
  if not (0 < problem.found_at < @history.size) { return false }
  before = @history[problem.found_at - 1]
  may_be_damage = problem.diagnosis is none | some(:damage(_))
  was_checked = any at in 0..problem.found_at { @history[at].what is :checked(_) }
  match assignment {
    :custody(custody, last_sound) => {
      may_be_damage
        and before.what is :checked(_)
        and before.date == last_sound
        and before.custody == custody
    }
    :device(:defect) => problem.diagnosis == :defect
    :device(:wear) => problem.diagnosis == :wear
    :device(:first_check) => may_be_damage and not was_checked
    :device(:changed_hands) => may_be_damage and was_checked and before.what is :moved
    :device(:unchecked_since_repair) =>
      may_be_damage and was_checked and before.what is :repaired(_)
  }
}

// The spec's rule: the problem is damage, one check didn't show it and a later one did, and the
// student held the laptop from the one to the other.
pub spec fn Laptop.justifies(self, problem: Problem, charge: Charge) -> Bool {
  problem.diagnosis == :damage(charge.severity)
    and 0 < problem.found_at < @history.size
    and shows(@history[problem.found_at], problem.symptom)
    and charge.found == @history[problem.found_at].date
    and any earlier in 0..problem.found_at {
      @history[earlier].what is :checked(_)
        and not shows(@history[earlier], problem.symptom)
        and every at in earlier..=problem.found_at {
          @history[at].custody.holder == :student(charge.student)
        }
    }
}

// The same check first found damage that's more severe, or just as severe, earlier and not excused.
spec fn Laptop.is_outranked(self, at: Int) -> Bool {
  problem = @problems.get(at) else return false
  any other_at, other in @problems {
    other.found_at == problem.found_at and match (other.diagnosis, problem.diagnosis) {
      (some(:damage(:major)), some(:damage(:minor))) => true
      (some(:damage(its)), some(:damage(own))) => {
        its == own and other_at < at and other.dispute is :undisputed | :denied
      }
      else => false
    }
  }
}

// Nothing has changed but the problems' disputes, and each one that was excused still is.
pub spec fn Laptop.charges_no_more_than(self, was: Laptop) -> Bool {
  @history == was.history
    and @problems.size == was.problems.size
    and every at, problem in @problems {
      problem == Problem { ..was.problems[at], dispute: problem.dispute }
        and (problem.dispute.excuses() or not was.problems[at].dispute.excuses())
    }
}

// The proofs below state rules that aren't about any one call.

pub proof fn one_check_is_charged_once(laptop: Laptop, check_at: Int, rules: Policy) {
  require rules.one_charge_per_check

  claim laptop.problems.count(problem => {
    problem.found_at == check_at and laptop.charge(problem, rules) is not none
  }) <= 1
}

// Excusing damage may move a check's charge to another of its problems, but never changes it.
pub proof fn charge_is_not_new(before: Laptop, after: Laptop, at: Int, rules: Policy) {
  require rules.one_charge_per_check
  require after.charges_no_more_than(before), 0 <= at < after.problems.size

  claim if after.charge(after.problems[at], rules) is some(charge) {
    any problem in before.problems {
      problem.found_at == after.problems[at].found_at and before.charge(problem, rules) == charge
    }
  }
}
