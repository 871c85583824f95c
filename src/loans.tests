import ./fixtures { day, incident, log, sample_school }

// Ann's L1 is on the bench, and she has X1 until day 9.
fn swapped() -> School {
  var school = sample_school()
  log(edit school, 2, [:hand_out("L1", "ann"), :swap("L1", "X1", "bench", day(9))])
  school
}

fn recalls(school: School, on: Int) -> List<Recall?> {
  list(school, offers.list(school), day(on)).map(loan => loan.recall)
}

test "a loaner is due back from its date" {
  expect recalls(swapped(), 8) == [none]
  expect recalls(swapped(), 9) == [:due_today]
  expect recalls(swapped(), 10) == [:overdue]
}

test "a loaner is due back early once the student's own is ready, until it's returned" {
  var school = swapped()
  school.apply(day(3), :move("L1", "shelf"))
  expect recalls(school, 3) == [:replacement_ready]

  school.apply(day(3), :hand_out("L1", "ann"))
  expect recalls(school, 3) == [:has_own]

  school.apply(day(3), :move("X1", "shelf"))
  expect recalls(school, 30) == []
}

test "a loaner that's due to retire is due back" {
  var school = swapped()
  for _ in 0..2 { log(edit school, 3, incident("X1", "battery", :defect)) }
  expect recalls(school, 3) == [:retiring]
}

test "a loaner is due back once a spare can replace a laptop that's retired" {
  var school = swapped()
  school.apply(day(3), :retire("L1"))
  expect recalls(school, 3) == [none]  // Bo has nothing, so he's offered L2 first.

  school.apply(day(3), :add("L3", :regular, "shelf"))
  expect recalls(school, 3) == [:replacement_ready]
}

test "of a student's two loans, only the one that needs work is due back" {
  var school = swapped()
  log(edit school, 3, [:check("X1", ["battery"]), :lend("L2", "ann", day(10))])
  expect recalls(school, 3) == [:needs_work, none]
}
