import ./fixtures { day, incident, log, sample_school }

fn offers(school: School) -> List<(Text, Offer)> {
  list(school).map(turn => (turn.student, turn.offer))
}

test "the longest wait gets the spare with the fewest defects, and loaners make up the rest" {
  var school = sample_school()
  log(edit school, 2, incident("L1", "battery", :defect))
  log(edit school, 2, [:enroll("al", "lower"), :enroll("abe", "lower")])
  expect offers(school)
    == [("ann", :spare("L2")), ("bo", :spare("L1")), ("abe", :loan("X1")), ("al", :wait)]
}

test "a student's laptop is kept for them through its repair" {
  var school = sample_school()
  log(edit school, 2, [:hand_out("L1", "ann"), :check("L1", ["crack"]), :move("L1", "shelf")])
  expect offers(school) == [("bo", :spare("L2")), ("ann", :loan("X1"))]

  school.apply(day(2), :lend("X1", "ann", day(9)))
  expect offers(school) == [("bo", :spare("L2")), ("ann", :keep_loan)]

  school.apply(day(3), :repair("L1", "crack"))
  expect offers(school) == [("bo", :spare("L2")), ("ann", :own("L1"))]
}

test "a spare is lent when the loaners run out" {
  var school = sample_school()
  log(edit school, 2, [:leave("bo"), :move("X1", "bench")])
  log(edit school, 2, [:hand_out("L1", "ann"), :move("L1", "bench")])
  expect offers(school) == [("ann", :loan("L2"))]
}

test "a machine that's due to retire is replaced, and not offered again" {
  var school = sample_school()
  log(edit school, 2, [:hand_out("L1", "ann")] + incident("L1", "battery", :defect))
  expect offers(school) == [("bo", :spare("L2"))]

  log(edit school, 3, incident("L1", "battery", :defect))
  expect offers(school) == [("bo", :spare("L2")), ("ann", :loan("X1"))]

  school.apply(day(4), :move("L1", "shelf"))
  expect offers(school) == [("bo", :spare("L2")), ("ann", :loan("X1"))]
}

test "a leaver's laptop becomes a spare" {
  var school = sample_school()
  log(edit school, 2, [:hand_out("L1", "ann"), :move("L1", "shelf"), :leave("ann")])
  expect offers(school) == [("bo", :spare("L1"))]
}

test "a laptop that's lent to someone else is still kept for its own student" {
  var school = sample_school()
  log(edit school, 2, [:hand_out("L1", "ann"), :move("L1", "shelf"), :lend("L1", "bo", day(9))])
  log(edit school, 2, [:add("L3", :regular, "shelf")])
  expect offers(school) == [("ann", :loan("X1")), ("bo", :spare("L2"))]

  school.apply(day(3), :move("L1", "shelf"))
  expect offers(school) == [("bo", :spare("L2")), ("ann", :own("L1"))]
}

test "returning a loaner, or changing group, doesn't cost a student their place" {
  var school = sample_school()
  school.apply(day(2), :lend("X1", "ann", day(9)))
  log(edit school, 3, [:move("X1", "shelf"), :enroll("ann", "lower")])
  expect offers(school) == [("ann", :spare("L1")), ("bo", :spare("L2"))]
}

test "a student without a loaner is served first, however long another has waited" {
  var school = sample_school()
  log(edit school, 2, [:lend("X1", "ann", day(9)), :move("L2", "bench")])
  expect offers(school) == [("bo", :spare("L1")), ("ann", :keep_loan)]
}

test "a student stops waiting for a laptop that's handed out to someone else" {
  var school = sample_school()
  log(edit school, 2, [:hand_out("L1", "ann"), :move("L1", "shelf"), :hand_out("L1", "bo")])
  expect offers(school) == [("ann", :spare("L2"))]

  school.apply(day(3), :move("L1", "shelf"))
  expect offers(school) == [("ann", :spare("L2")), ("bo", :own("L1"))]
}

test "a student's own laptop isn't offered to one who's served before them" {
  var school = sample_school()
  log(edit school, 2, [:move("L2", "bench"), :move("X1", "bench")])
  log(edit school, 2, [:hand_out("L1", "ann"), :move("L1", "shelf")])
  expect offers(school) == [("bo", :wait), ("ann", :own("L1"))]
}

test "a broken laptop in hand stays its student's own, until it's due to retire" {
  var school = sample_school()
  log(edit school, 2, [:leave("bo"), :hand_out("L1", "ann")] + incident("L1", "battery", :defect))
  school.apply(day(3), :check("L1", ["battery"]))
  expect offers(school) == [("ann", :loan("X1"))]

  school.apply(day(3), :diagnose("L1", "battery", none, :defect))
  expect offers(school) == [("ann", :spare("L2"))]
}

test "those with only unsound machines go between those with none and those with a sound loaner" {
  var school = sample_school()
  (broken, sound) = each(("X1", "L2"), ("L2", "X1"))
  log(edit school, 1, [:lend(broken, "ann", day(9)), :lend(sound, "ann", day(9))])
  log(edit school, 2, [:enroll("al", "upper"), :add("L3", :regular, "shelf")])
  log(edit school, 2, [:hand_out("L1", "bo"), :hand_out("L3", "al"), :check("L3", ["crack"])])
  log(edit school, 3, [:check(broken, ["crack"]), :check("L1", ["crack"]), :enroll("cy", "upper")])

  // Al's laptop broke before Bo's, but that doesn't start a wait.
  expect list(school).map(turn => turn.student) == ["cy", "bo", "al", "ann"]
}
