import ./fixtures { day, incident, log, sample_school }
import ./policy_text

fn first_machine(school: School) -> Machine { Standing.of(school, day(9)).machines[0] }

test "a machine is listed to retire from its repeat fault until it's retired" {
  var school = sample_school()
  for _ in 0..3 {
    log(edit school, 2, incident("L1", "battery", :damage(:major)))
  }

  log(edit school, 2, incident("L1", "battery", :defect))
  expect first_machine(school).condition == :usable

  school.apply(day(3), :check("L1", ["battery"]))
  expect first_machine(school).condition == :needs_work

  school.apply(day(3), :diagnose("L1", "battery", none, :defect))
  expect first_machine(school).condition == :to_retire

  school.apply(day(4), :retire("L1"))
  expect first_machine(school).condition == :retired
}

test "a laptop needs a check once it's in a student's hands" {
  var school = sample_school()
  expect not first_machine(school).needs_check

  log(edit school, 2, [:check("L1", []), :hand_out("L1", "ann")])
  expect first_machine(school).needs_check

  school.apply(day(2), :check("L1", []))
  expect not first_machine(school).needs_check
}

test "every problem is listed, in the order found" {
  var school = sample_school()
  school.apply(day(2), :check("L2", ["crack"]))
  log(edit school, 3, incident("L1", "battery", :defect))
  expect Standing.of(school, day(3)).findings.map(finding => (finding.tag, finding.assignment))
    == [("L2", :device(:first_check)), ("L1", :device(:defect))]
}

test "the example in README.md" {
  policy =
    policy_text.parse("retire-after 1\ngroup year9 minor 1 major 0 home nothing\nstock shelf")
  today = day(1)

  var school = School.new(policy)
  school.apply(today, :enroll("ann", "year9"))
  school.apply(today, :add("L1", :regular, "shelf"))
  standing = Standing.of(school, today)
  expect standing.turns[0].offer == :spare("L1")
}
