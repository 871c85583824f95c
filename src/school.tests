import ./fixtures { day, incident, log, refusal_of, sample_school }

test "a laptop has to come back before it goes to another student" {
  var school = sample_school()
  school.apply(day(2), :hand_out("L1", "ann"))
  expect school.apply(day(2), :hand_out("L1", "bo")) fails :in_use("L1", "ann")
  expect school.holder_of("L1") == :student("ann")

  log(edit school, 3, [:move("L1", "shelf"), :hand_out("L1", "bo")])
  expect school.holder_of("L1") == :student("bo")
}

test "a swap sends the laptop to a place, and lends its holder another" {
  var school = sample_school()
  log(edit school, 2, [:hand_out("L1", "ann"), :swap("L1", "X1", "bench", day(9))])
  expect school.holder_of("L1") == :place("bench") and school.holder_of("X1") == :student("ann")
  expect school.assets["X1"].due == day(9)

  expect school.apply(day(10), :extend("X1", day(9))) fails :due_in_past(_)
  school.apply(day(10), :extend("X1", day(12)))
  expect school.assets["X1"].due == day(12)

  school.apply(day(11), :move("X1", "shelf"))
  expect school.assets["X1"].due is none
}

test "an event that can't have happened is refused, with the reason" {
  var school = sample_school()
  log(edit school, 2, incident("L1", "battery", :defect) + [:hand_out("L1", "ann"), :retire("L2")])
  cases: List<(Event, Refusal)> = [
    (:enroll("cy", "middle"), :unknown_group("middle")),
    (:leave("cy"), :unknown_student("cy")),
    (:leave("ann"), :in_use("L1", "ann")),
    (:add("L1", :loaner, "shelf"), :already_added("L1")),
    (:add("L3", :regular, "roof"), :unknown_place("roof")),
    (:hand_out("L3", "bo"), :unknown_laptop("L3")),
    (:hand_out("L2", "bo"), :retired("L2")),
    (:hand_out("X1", "cy"), :unknown_student("cy")),
    (:hand_out("X1", "bo"), :is_loaner("X1")),
    (:lend("L1", "bo", day(9)), :in_use("L1", "ann")),
    (:lend("X1", "bo", day(2)), :due_in_past(day(2))),
    (:swap("L2", "X1", "bench", day(9)), :not_with_student("L2")),
    (:swap("L3", "X1", "bench", day(9)), :unknown_laptop("L3")),
    (:swap("L1", "X2", "bench", day(9)), :unknown_laptop("X2")),
    (:swap("L1", "L1", "bench", day(9)), :in_use("L1", "ann")),
    (:swap("L1", "X1", "roof", day(9)), :unknown_place("roof")),
    (:extend("L1", day(9)), :not_on_loan("L1")),
    (:extend("L3", day(9)), :unknown_laptop("L3")),
    (:move("L3", "shelf"), :unknown_laptop("L3")),
    (:check("L3", []), :unknown_laptop("L3")),
    (:diagnose("L3", "crack", none, :wear), :unknown_laptop("L3")),
    (:repair("L3", "crack"), :unknown_laptop("L3")),
    (:move("L1", "roof"), :unknown_place("roof")),
    (:check("L1", ["crack", "crakc"]), :unknown_symptom("crakc")),
    (:repair("L1", "battery"), :not_open("L1", "battery")),
    (:diagnose("L1", "crack", none, :wear), :nothing_to_diagnose("L1", "crack", none)),
    (:diagnose("L1", "battery", Found { on: day(2) }, :wear), :defect_is_final("L1", "battery")),
    (:retire("L1"), :in_use("L1", "ann")),
  ]
  for (event, expected) in cases { expect refusal_of(edit school, 3, event) == expected }
  expect school.apply(day(1), :check("L1", [])) fails :out_of_order(_)
}
