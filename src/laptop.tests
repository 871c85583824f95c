import ./fixtures { day, sample_policy }

test "a laptop is wherever it was last moved to" {
  var laptop = Laptop.new(day(1), "shelf")
  expect laptop.custody() == Custody { holder: :place("shelf"), since: day(1) }

  laptop.move(day(2), :student("ann"))
  expect laptop.custody() == Custody { holder: :student("ann"), since: day(2) }
  expect laptop.history.map(record => record.custody.holder) == [:place("shelf"), :student("ann")]
}

fn Laptop.assignments(self) -> List<Assignment> { @problems.map(problem => @assignment(problem)) }

const with_ann = Custody { holder: :student("ann"), since: Date { year: 2026, month: 9, day: 2 } }

// Ann got it on day 2, when a check found nothing.
fn sound_with_ann() -> Laptop {
  var laptop = Laptop.new(day(1), "shelf")
  laptop.move(day(2), :student("ann"))
  laptop.check(day(2), [])
  laptop
}

test "a problem between two checks in one custody is assigned to that custody" {
  var laptop = sound_with_ann()
  laptop.check(day(5), ["crack"])
  expect laptop.assignments() == [:custody(with_ann, day(2))]
}

test "the last sound date is the check before's, and not the start of the custody" {
  var laptop = sound_with_ann()
  laptop.check(day(4), [])
  laptop.check(day(7), ["hinge"])
  laptop.check(day(9), ["hinge", "crack"])
  expect laptop.assignments() == [:custody(with_ann, day(4)), :custody(with_ann, day(7))]
}

test "what the first check finds is the device's" {
  var laptop = Laptop.new(day(1), "shelf")
  laptop.move(day(2), :student("ann"))
  laptop.check(day(5), ["crack"])
  expect laptop.assignments() == [:device(:first_check)]
}

test "custody isn't sole if the laptop went elsewhere and came back" {
  var laptop = sound_with_ann()
  laptop.move(day(3), each(Holder.place("shelf"), Holder.student("bo")))
  laptop.move(day(3), :student("ann"))
  laptop.check(day(5), ["crack"])
  expect laptop.assignments() == [:device(:changed_hands)]
}

test "an open problem is found once, even if a check misses it" {
  var laptop = sound_with_ann()
  laptop.check(day(3), ["crack", "crack"])
  laptop.move(day(4), :student("bo"))
  laptop.check(day(4), [])
  laptop.check(day(5), ["crack"])
  expect laptop.assignments() == [:custody(with_ann, day(2))]
}

test "a repair that no check confirmed isn't held against the holder" {
  var laptop = sound_with_ann()
  expect not laptop.repair(day(3), "crack")
  laptop.check(day(3), ["crack"])
  expect laptop.repair(day(4), "crack")
  laptop.check(day(5), ["crack"])
  expect laptop.assignments() == [:custody(with_ann, day(2)), :device(:unchecked_since_repair)]
}

fn Laptop.charges(self) -> List<Charge> {
  @problems.filter_map(problem => @charge(problem, sample_policy()))
}

test "a problem is charged only once it's diagnosed as damage" {
  var laptop = sound_with_ann()
  laptop.check(day(5), ["crack", "battery", "keys"])
  expect laptop.charges() == []

  expect laptop.diagnose(day(5), "crack", none, :damage(:major)) == :recorded
  expect laptop.diagnose(day(5), "battery", none, :defect) == :recorded
  expect laptop.diagnose(day(5), "keys", none, :wear) == :recorded
  expect laptop.charges() == [Charge { student: "ann", severity: :major, found: day(5) }]
  expect laptop.assignments() == [:custody(with_ann, day(2)), :device(:defect), :device(:wear)]
}

test "damage on a shelf is charged to nobody" {
  var laptop = Laptop.new(day(1), "shelf")
  laptop.check(day(1), [])
  laptop.check(day(2), ["crack"])
  expect laptop.diagnose(day(2), "crack", none, :damage(:major)) == :recorded
  expect laptop.charges() == []
}

test "a second opinion names the day of the check, and can't undo a defect" {
  var laptop = sound_with_ann()
  laptop.check(day(5), ["hinge"])
  expect laptop.diagnose(day(5), "hinge", none, :damage(:minor)) == :recorded
  expect laptop.diagnose(day(5), "hinge", each(none, some(Found { on: day(4) })), :defect)
    == :no_such_problem

  expect laptop.repair(day(6), "hinge")
  expect laptop.diagnose(day(6), "hinge", Found { on: day(5) }, :defect) == :recorded
  expect laptop.diagnose(day(6), "hinge", Found { on: day(5) }, :damage(:minor)) == :defect_is_final
  expect laptop.charges() == []
}

test "only a defect that comes back is a repeat fault" {
  var laptop = sound_with_ann()
  visits: List<(Text, Diagnosis, Int)> = [
    ("battery", :damage(:major), 0),
    ("battery", :defect, 0),
    ("hinge", :defect, 0),
    ("battery", :wear, 0),
    ("battery", :defect, 1),
    ("hinge", :defect, 2),
  ]
  for (symptom, diagnosis, repeats) in visits {
    laptop.check(day(3), [symptom])
    expect laptop.diagnose(day(3), symptom, none, diagnosis) == :recorded
    laptop.check(day(3), [symptom])  // Seeing it again before the repair isn't a repeat.
    expect laptop.repair(day(3), symptom)
    expect laptop.repeat_faults() == repeats
  }
}

fn Laptop.diagnoses(self) -> List<Diagnosis?> { @problems.map(problem => problem.diagnosis) }

test "a diagnosis leaves an earlier student's alone, unless it gives that one's date" {
  var laptop = sound_with_ann()
  laptop.check(day(3), ["crack"])
  expect laptop.diagnose(day(3), "crack", none, :damage(:minor)) == :recorded
  expect laptop.repair(day(3), "crack")
  laptop.move(day(4), :student("bo"))
  laptop.check(day(4), [])
  laptop.check(day(5), ["crack", "hinge"])
  expect laptop.diagnose(day(5), "crack", none, :damage(:major)) == :recorded
  expect laptop.diagnoses() == [:damage(:minor), :damage(:major), none]

  expect laptop.diagnose(day(5), "crack", Found { on: day(3) }, :wear) == :recorded
  expect laptop.diagnoses() == [:wear, :damage(:major), none]
}

test "a date on which a symptom was found twice needs a number" {
  var laptop = sound_with_ann()
  laptop.check(day(3), ["crack"])
  expect laptop.repair(day(3), "crack")
  laptop.check(day(3), ["crack"])
  expect laptop.diagnose(day(3), "crack", Found { on: day(3) }, :defect) == :ambiguous
  missing = Found { on: day(3), number: each(Int.min_value(), 0, 3, Int.max_value()) }
  expect laptop.diagnose(day(3), "crack", missing, :defect) == :no_such_problem

  expect laptop.diagnose(day(3), "crack", Found { on: day(3), number: 2 }, :defect) == :recorded
  expect laptop.diagnoses() == [none, :defect]

  expect laptop.diagnose(day(3), "crack", Found { on: day(3), number: 1 }, :wear) == :recorded
  expect laptop.diagnoses() == [:wear, :defect]
}

test "a milder or a late first diagnosis can't be raised once another student has had the laptop" {
  var laptop = sound_with_ann()
  laptop.check(day(3), ["crack", "hinge"])
  expect laptop.repair(day(3), "hinge")  // This leaves the crack unrepaired.
  for name in ["bo", "ann"] { laptop.move(day(3), :student(name)) }

  found = Found { on: day(3) }
  expect laptop.diagnose(day(3), "crack", none, :damage(:major)) == :recorded
  expect laptop.diagnose(day(3), "crack", found, :damage(:major)) == :recorded
  expect laptop.diagnose(day(3), "crack", found, :damage(:minor)) == :recorded
  expect laptop.diagnose(day(3), "crack", found, :damage(:major)) == :passed_on
  expect laptop.charges() == [Charge { student: "ann", severity: :minor, found: day(3) }]
}

test "damage that was repaired in time can be raised, though the next student has its symptom" {
  var laptop = sound_with_ann()
  laptop.check(day(3), ["crack"])
  expect laptop.diagnose(day(3), "crack", none, :wear) == :recorded
  expect laptop.repair(day(3), "crack")
  laptop.move(day(3), :student("bo"))
  laptop.check(day(4), ["crack"])
  expect laptop.diagnose(day(4), "crack", Found { on: day(3) }, :damage(:major)) == :recorded
}

test "a symptom that came back needs its date only to be diagnosed as damage" {
  var laptop = sound_with_ann()
  laptop.check(day(3), ["crack", "hinge", "key"])
  laptop.check(day(4), ["lid"])
  laptop.check(day(5), ["crack", "hinge", "lid"])
  damage = Diagnosis.damage(each(Severity.all))
  expect laptop.diagnose(day(5), "crack", none, damage) == :came_back

  laptop.check(day(6), [])  // Going away again doesn't settle which was meant.
  expect laptop.diagnose(day(6), "crack", none, damage) == :came_back
  expect laptop.diagnose(day(6), "crack", Found { on: day(3) }, damage) == :recorded
  expect laptop.diagnose(day(6), "crack", none, damage) == :came_back
  expect laptop.diagnose(day(6), "hinge", none, each(:defect, :wear)) == :recorded
  expect laptop.diagnose(day(6), each("key", "lid"), none, damage) == :recorded
}

test "damage needs its date while any earlier problem with its symptom awaits diagnosis" {
  var laptop = sound_with_ann()
  laptop.check(day(3), ["crack"])
  expect laptop.repair(day(3), "crack")
  laptop.check(day(4), ["crack"])
  expect laptop.diagnose(day(4), "crack", none, each(:defect, :wear)) == :recorded
  expect laptop.repair(day(4), "crack")
  laptop.check(day(5), ["crack", "hinge"])
  damage = Diagnosis.damage(each(Severity.all))
  expect laptop.diagnose(day(5), "crack", none, damage) == :earlier_undiagnosed
  expect laptop.diagnose(day(5), "hinge", none, damage) == :recorded

  expect laptop.diagnose(day(5), "crack", Found { on: day(3) }, :wear) == :recorded
  expect laptop.diagnose(day(5), "crack", none, damage) == :recorded
}
