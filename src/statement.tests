import ./fixtures { day, incident, log, sample_policy, sample_school, school_with_crack }

fn for_ann(school: School, on: Int) -> Statement {
  Statement.of(school, "ann", day(on)) else panic("she's enrolled")
}

test "only a student who is enrolled has a statement" {
  var school = sample_school()
  school.apply(day(2), :leave("bo"))
  expect Statement.of(school, each("bo", "Ann", "shelf", ""), day(2)) is none
}

test "periods go by first day, tag and the log's order, and outlast leaving" {
  var school = sample_school()
  log(edit school, 2, [:lend("X1", "ann", day(9)), :hand_out("L2", "ann"), :move("L2", "shelf")])
  log(edit school, 2, [:hand_out("L2", "ann")] + incident("L2", "crack", :wear))
  log(edit school, 3, [:extend("X1", day(12)), :move("L2", "bench"), :hand_out("L2", "bo")])
  log(edit school, 4, [:move("X1", "shelf"), :leave("ann")])
  log(edit school, 5, [:enroll("ann", "lower"), :hand_out("L1", "ann")])
  expect for_ann(school, 5).periods == [
    Period { tag: "L2", from: day(2), to: day(2) },
    Period { tag: "L2", from: day(2), to: day(3) },
    Period { tag: "X1", from: day(2), to: day(4) },
    Period { tag: "L1", from: day(5), to: none },
  ]
}

test "a problem that was first found in other hands is left out, even on the same day" {
  var school = sample_school()
  log(edit school, 2, [:hand_out("L1", "bo"), :check("L1", []), :check("L1", ["crack"])])
  log(edit school, 2, [:move("L1", "shelf"), :hand_out("L1", "ann"), :check("L1", ["crack"])])
  log(edit school, 2, [:move("L1", "shelf"), :check("L1", ["battery"])])
  expect for_ann(school, 2).items == []
}

test "an appeal is allowed on its last day, and damage has lapsed on its own" {
  school = school_with_crack(:damage(:minor), appeal_within_days: 11)
  seen = [11, 12, 13, 14].map(on => for_ann(school, on).items[0])
  expect seen.map(item => item.status) == [:counts(day(12)), :lapsed, :lapsed, :lapsed]
  expect seen.map(item => item.may_appeal) == [:yes(day(13)), :yes(day(13)), :yes(day(13)), :no]
}

test "a day past the end of the calendar never comes" {
  var policy = sample_policy()
  policy.appeal_within_days = Int.max_value()
  policy.groups["upper"].counts_for_days = Int.max_value()
  var school = School.new(policy)
  log(edit school, 1, [:enroll("ann", "upper"), :add("L1", :regular, "shelf")])
  log(edit school, 2, [:hand_out("L1", "ann")] + incident("L1", "crack", :damage(:minor)))
  item = for_ann(school, 2).items[0]
  expect item.status == :counts(none) and item.may_appeal == :yes(none)
}
