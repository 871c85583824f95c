import ./fixtures { ann, day, incident, log, sample_policy, sample_school }

test "going over an allowance suspends a student until enough damage has lapsed" {
  var school = sample_school()
  log(edit school, 2, [:hand_out("L2", "ann")] + incident("L2", "crack", :damage(:minor)))
  expect ann(school, 2) == Privilege {
    student: "ann",
    group: sample_policy().groups["upper"],
    lapsed_through: day(-8),
    minor_used: 1,
    major_used: 0,
    take_home: :own_laptop,
    is_suspended: false,
    restored_on: none,
  }

  // Damage to a loaner counts too.
  log(edit school, 4, [:lend("X1", "ann", day(9))] + incident("X1", "crack", :damage(:minor)))
  expect ann(school, 11).take_home == :nothing and ann(school, 11).restored_on == day(12)
  expect ann(school, 12).take_home == :own_laptop and ann(school, 12).minor_used == 1

  log(edit school, 5, incident("L2", "crack", :damage(:major)))
  expect ann(school, 5).restored_on == day(15)
  expect not list(school, day(5))[1].is_suspended
}

test "defects and wear use no allowance" {
  var school = sample_school()
  school.apply(day(2), :hand_out("L1", "ann"))
  for _ in 0..3 {
    log(edit school, 2, incident("L1", "battery", :defect) + incident("L1", "crack", :wear))
  }

  expect ann(school, 2) == ann(sample_school(), 2)
}

test "a student keeps their record through leaving, and is judged by their present group" {
  var school = sample_school()
  log(edit school, 2, [:hand_out("L1", "ann")] + incident("L1", "crack", :damage(:minor)))
  log(edit school, 3, [:move("L1", "shelf"), :leave("ann"), :enroll("ann", "lower")])
  expect ann(school, 5000).is_suspended and ann(school, 5000).restored_on is none
}

test "a suspension that outlasts the calendar has no end" {
  group = Group { ..sample_policy().groups["upper"], counts_for_days: Int.max_value() }
  charge = Charge { student: "ann", severity: :major, found: day(1) }
  privilege = privilege_of("ann", group, none, [charge], day(2))
  expect privilege.is_suspended and privilege.restored_on is none
}
