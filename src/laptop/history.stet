// A laptop's moves, checks and repairs.
part of laptop

pub fn Laptop.new(date: Date, place: Str) -> Laptop {
  claim result.is_new(date, place)

  custody = Custody { holder: :place(place), since: date }
  Laptop { history: [Record { date, what: :moved, custody }] }
}

pub fn Laptop.custody(self) -> read Custody { @history[@history.size - 1].custody }

pub fn Laptop.holder(self) -> read Holder { @custody().holder }

// Says whether it has been checked since it was last moved or repaired.
pub fn Laptop.was_just_checked(self) -> Bool { @history[@history.size - 1].what is :checked(_) }

pub fn Laptop.move(edit self, date: Date, take holder: Holder) {
  claim @is_after_move(old self, date, old holder)

  @history.push(Record { date, what: :moved, custody: Custody { holder, since: date } })
}

// A problem that's already open isn't found again, even if the checks in between missed it.
pub fn Laptop.check(edit self, date: Date, symptoms: [Text]) {
  claim @is_after_check(old self, date, symptoms)

  record = Record { date, what: :checked(copy symptoms), custody: @custody() }
  found_at = @history.size
  for symptom in symptoms {
    if not @problems.any(problem => problem.is_open(symptom)) {
      @problems.push(Problem { symptom, found_at })
    }
  }

  @history.push(record)
}

// Returns false if the laptop has no such problem to repair.
pub fn Laptop.repair(edit self, date: Date, symptom: Str) -> Bool {
  claim @holder() == (old self).holder()
  claim result or identical(self, old self)
  claim result == (old self).has_open(symptom)
  claim if result { @is_after_repair(old self, date, symptom) }

  at = @problems.find_where(problem => problem.is_open(symptom)) else return false
  @history.push(Record { date, what: :repaired(symptom), custody: @custody() })
  @problems[at].is_repaired = true
  true
}

// The spec functions below define the claims' terms. Keep them separate from the code they check.

spec fn shows(record: Record, symptom: Str) -> Bool {
  record.what is :checked(symptoms) and symptoms.has(symptom)
}

spec fn leaves_out(record: Record, symptom: Str) -> Bool {
  record.what is :checked(symptoms) and not symptoms.has(symptom)
}

pub spec fn Laptop.has_open(self, symptom: Str) -> Bool {
  any problem in @problems { problem.symptom == symptom and not problem.is_repaired }
}

pub spec fn Laptop.is_new(self, date: Date, place: Str) -> Bool {
  custody = Custody { holder: :place(place), since: date }
  @history == [Record { date, what: :moved, custody }] and @problems.is_empty()
}

// A new custody begins on the date, and no problem changes.
pub spec fn Laptop.is_after_move(self, was: Laptop, date: Date, holder: Holder) -> Bool {
  record = Record { date, what: :moved, custody: Custody { holder, since: date } }
  @history == was.history + [record] and @problems == was.problems
}

// The check is on record, each symptom that wasn't open is a new problem that awaits diagnosis, and
// no earlier problem changes.
pub spec fn Laptop.is_after_check(self, was: Laptop, date: Date, symptoms: [Text]) -> Bool {
  record = @history[@history.size - 1]
  @history == was.history + [record]
    and record.date == date
    and record.custody == was.custody()
    and record.what is :checked(seen)
    and seen == symptoms
    and @problems.starts_with(was.problems)
    and (every symptom in symptoms { @has_open(symptom) })
    and every at in was.problems.size..@problems.size {
      @problems[at] == Problem { symptom: @problems[at].symptom, found_at: was.history.size }
        and symptoms.has(@problems[at].symptom)
        and not was.has_open(@problems[at].symptom)
    }
}

// The repair is on record, and the problems change only in that none with the symptom is open.
pub spec fn Laptop.is_after_repair(self, was: Laptop, date: Date, symptom: Str) -> Bool {
  @history == was.history + [Record { date, what: :repaired(symptom), custody: was.custody() }]
    and @problems.size == was.problems.size
    and every at, problem in was.problems {
      @problems[at]
        == if problem.symptom == symptom {
          Problem { ..problem, is_repaired: true }
        } else {
          problem
        }
    }
}
