// One laptop: who has had it, what its checks found, and what follows from that. This file has the
// data, and the rules that every method keeps. Each job is a part:
// - history logs moves, checks and repairs.
// - lookup finds the problem that an entry names, for the next two.
// - diagnosis records a diagnosis, or refuses it.
// - disputes does the same for an appeal, a denial or a waiver.
// - charges says what each problem is put down to, and which count against a student.
// - fitness says whether the laptop is fit for use, and counts its repeat faults.
pub module

part laptop/history
part laptop/lookup
part laptop/diagnosis
part laptop/disputes
part laptop/charges
part laptop/fitness

import time { Date }
import ./dispute { Dispute, Objection, Step }
import ./policy { Policy }

pub type Holder = student(Text) | place(Text)

// A period with one holder, which lasts until the laptop next moves.
pub data Custody { holder: Holder, since: Date }

pub type Happening = moved | checked(symptoms: List<Text>) | repaired(symptom: Text)

// A line of a laptop's history, with the custody that the laptop was in afterward.
pub data Record { date: Date, what: Happening, custody: Custody }

pub type Severity = minor | major
pub type Diagnosis = defect | wear | damage(Severity)

// A problem lasts from the first check that shows its symptom until that is repaired.
pub data Problem {
  symptom: Text,
  found_at: Size,  // The position of that check in the history.
  diagnosis: Diagnosis? = none,
  diagnosed_on: Date? = none,  // When the diagnosis was made or last changed.
  is_repaired: Bool = false,
  dispute: Dispute = :undisputed,
}

pub type Laptop { pub readonly history: List<Record>, pub readonly problems: List<Problem> = [] }
  // A laptop always has a holder, which changes only when the laptop is moved.
  claim @history.size > 0
  claim every at in 1..@history.size {
    @history[at].what is :moved or @history[at].custody == @history[at - 1].custody
  }

  // A problem was seen at its check, and not at a check just before it.
  claim every problem in @problems {
    0 < problem.found_at < @history.size
      and shows(@history[problem.found_at], problem.symptom)
      and not shows(@history[problem.found_at - 1], problem.symptom)
  }

  // A symptom has one open problem at most, so the same damage isn't on record twice.
  claim every at, problem in @problems {
    problem.is_repaired
      or every later in at + 1..@problems.size { @problems[later].symptom != problem.symptom }
  }

  // A check finds each symptom once, even if it names it twice.
  claim every at, problem in @problems {
    every later in at + 1..@problems.size {
      @problems[later].found_at != problem.found_at or @problems[later].symptom != problem.symptom
    }
  }

  // Nothing that the latest check saw goes unrecorded.
  claim if @history[@history.size - 1].what is :checked(symptoms) {
    every symptom in symptoms { @problems.any(problem => problem.is_open(symptom)) }
  }

  // A diagnosis has a date, from which the time to appeal runs.
  claim every problem in @problems {
    (problem.diagnosis is none) == (problem.diagnosed_on is none)
  }

  // Only a student's damage is under appeal.
  claim every problem in @problems {
    if problem.dispute is :under_appeal(_) { @is_students_damage(problem) }
  }

  // A waiver is for good.
  claim every method {
    every at, was in old @problems {
      if was.dispute is :waived { at < @problems.size and @problems[at].dispute is :waived }
    }
  }

  // The past is never rewritten, and a defect stays a defect.
  claim every method {
    @history.starts_with(old @history) and every at, was in old @problems {
      at < @problems.size
        and @problems[at].symptom == was.symptom
        and @problems[at].found_at == was.found_at
        and (was.diagnosis != :defect or @problems[at].diagnosis == :defect)
    }
  }

  // Once another student has held it with a diagnosed problem unrepaired, that stays on record, and
  // nothing raises what the first is liable for.
  claim every method {
    every at, was in old @problems {
      every student: Text {
        if was.diagnosis is not none and (old self).reached_another(was, student) {
          at < @problems.size
            and @problems[at].diagnosis is not none
            and @reached_another(@problems[at], student)
            and @cost(@problems[at], student) <= (old self).cost(was, student)
        }
      }
    }
  }

pub fn Holder.is_student(self, name: Str) -> Bool { self is :student(student) and student == name }

fn Problem.is_open(self, symptom: Str) -> Bool { @symptom == symptom and not @is_repaired }

fn Problem.awaits_diagnosis(self, symptom: Str) -> Bool {
  @symptom == symptom and @diagnosis is none
}
