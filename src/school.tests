import ./fixtures { day, incident, log, sample_school }

test "a laptop has to come back before it goes to another student" {
  var school = sample_school()
  school.apply(day(2), :hand_out("L1", "ann"))
  expect school.apply(day(2), :hand_out("L1", "bo")) fails :in_use("L1", "ann")
  expect school.holder_of("L1") == :student("ann")

  log(edit school, 3, [:move("L1", "shelf"), :hand_out("L1", "bo")])
  expect school.holder_of("L1") == :student("bo")
}

test "an event that can't have happened is refused, with the reason" {
  var school = sample_school()
  log(edit school, 2, incident("L1", "battery", :defect) + [:hand_out("L1", "ann"), :retire("L2")])
  cases: List<(Event, Refusal)> = [
    (:enroll("cy", "middle"), :unknown_group("middle")),
    (:leave("cy"), :unknown_student("cy")),
    (:leave("ann"), :in_use("L1", "ann")),
    (:add("L1", :loaner, "shelf"), :already_added("L1")),
    (:add("L3", :regular, "roof"), :unknown_place("roof")),
    (:hand_out("L3", "bo"), :unknown_laptop("L3")),
    (:hand_out("L2", "bo"), :retired("L2")),
    (:hand_out("X1", "cy"), :unknown_student("cy")),
    (:hand_out("X1", "bo"), :is_loaner("X1")),
    (:move("L1", "roof"), :unknown_place("roof")),
    (:check("L1", ["crack", "crakc"]), :unknown_symptom("crakc")),
    (:repair("L1", "battery"), :not_open("L1", "battery")),
    (:diagnose("L1", "crack", none, :wear), :nothing_to_diagnose("L1", "crack", none)),
    (:diagnose("L1", "battery", day(2), :wear), :defect_is_final("L1", "battery")),
    (:retire("L1"), :in_use("L1", "ann")),
  ]
  for (event, expected) in cases { expect refusal(edit school, day(3), event) == expected }
  expect school.apply(day(1), :check("L1", [])) fails :out_of_order(_)
}

fn refusal(edit school: School, date: Date, event: Event) -> Refusal? {
  school.apply(date, event) catch reason { return reason }
  none
}
