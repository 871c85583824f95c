// One laptop's own record: who has had it, what checks found, and what each problem is put down to.
import time { Date }

pub type Holder = student(Text) | place(Text)

// A period with one holder, which lasts until the laptop next moves.
pub data Custody { holder: Holder, since: Date }

pub type Happening = moved | checked(symptoms: List<Text>) | repaired

// A line of a laptop's history, with the custody that the laptop was in afterward.
pub data Record { date: Date, what: Happening, custody: Custody }

// A problem lasts from the first check that shows its symptom until that is repaired.
pub data Problem {
  symptom: Text,
  found_at: Size,  // The position of that check in the history.
  is_repaired: Bool = false,
}

pub type Assignment = custody(Custody, last_sound: Date) | device(DeviceReason)

pub type DeviceReason = first_check | changed_hands | unchecked_since_repair

pub type Laptop { pub readonly history: List<Record>, pub readonly problems: List<Problem> = [] }
  // A laptop always has a holder, which changes only when the laptop is moved.
  claim @history.size > 0
  claim every at in 1..@history.size {
    @history[at].what is :moved or @history[at].custody == @history[at - 1].custody
  }

  // A problem was seen at its check, and not at a check just before it.
  claim every problem in @problems {
    0 < problem.found_at < @history.size
      and shows(@history[problem.found_at], problem.symptom)
      and not shows(@history[problem.found_at - 1], problem.symptom)
  }

  // Nothing that the latest check saw goes unrecorded.
  claim if @history[@history.size - 1].what is :checked(symptoms) {
    every symptom in symptoms { @problems.any(problem => problem.is_open(symptom)) }
  }

spec fn shows(record: Record, symptom: Str) -> Bool {
  record.what is :checked(symptoms) and symptoms.has(symptom)
}

fn Problem.is_open(self, symptom: Str) -> Bool { @symptom == symptom and not @is_repaired }

pub fn Laptop.new(date: Date, place: Str) -> Laptop {
  claim result.holder() == :place(place)

  custody = Custody { holder: :place(place), since: date }
  Laptop { history: [Record { date, what: :moved, custody }] }
}

pub fn Laptop.custody(self) -> read Custody { @history[@history.size - 1].custody }

pub fn Laptop.holder(self) -> read Holder { @custody().holder }

pub fn Laptop.move(edit self, date: Date, take holder: Holder) {
  claim @holder() == old holder

  @history.push(Record { date, what: :moved, custody: Custody { holder, since: date } })
}

// A problem that's already open isn't found again, even if the checks in between missed it.
pub fn Laptop.check(edit self, date: Date, symptoms: [Text]) {
  claim @holder() == (old self).holder()

  record = Record { date, what: :checked(copy symptoms), custody: @custody() }
  found_at = @history.size
  for symptom in symptoms {
    if not @problems.any(problem => problem.is_open(symptom)) {
      @problems.push(Problem { symptom, found_at })
    }
  }

  @history.push(record)
}

// Returns false if the laptop has no such problem to repair.
pub fn Laptop.repair(edit self, date: Date, symptom: Str) -> Bool {
  claim @holder() == (old self).holder()
  claim result or identical(self, old self)

  at = @problems.find_where(problem => problem.is_open(symptom)) else return false
  @history.push(Record { date, what: :repaired, custody: @custody() })
  @problems[at].is_repaired = true
  true
}

// Every move and repair is in the history, so two checks in a row had one holder between them.
pub fn Laptop.assignment(self, problem: Problem) -> Assignment {
  require 0 < problem.found_at < @history.size

  before = @history[problem.found_at - 1]
  if before.what is :checked(_) { return :custody(before.custody, before.date) }
  if not @history[..problem.found_at].any(record => record.what is :checked(_)) {
    return :device(:first_check)
  }

  :device(if before.what is :repaired { :unchecked_since_repair } else { :changed_hands })
}
