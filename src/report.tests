import ./fixtures {
  appeal_crack, day, diagnose_crack, incident, log, sample_school, school_with_crack, waive_crack,
}
import ./school { School }

fn text_of(school: School, section: Section) -> Text {
  section_text(Standing.of(school, day(3)), section)
}

expect text_of(sample_school(), :loaners) == "Loaners: none\n"

test "a problem is on a student's record or a laptop's, and not on both" {
  var school = sample_school()
  log(edit school, 2, [:hand_out("L1", "ann")] + incident("L1", "crack", :damage(:major)))
  log(edit school, 3, incident("L1", "battery", :defect) + [:check("L1", ["crack"])])
  log(edit school, 3, incident("L2", "crack", :damage(:minor)))
  expect text_of(school, :students) == """
    Students' damage records
    Student  Found       Laptop  Symptom  Diagnosis     Last sound
    ann      2026-09-02  L1      crack    major damage  2026-09-02

    """
  expect text_of(school, :devices) == """
    Laptops' fault records
    Laptop  Found       Symptom  Diagnosis     Repaired  Put down to
    L1      2026-09-03  battery  defect        yes       the device
    L1      2026-09-03  crack    pending       no        the device (no check since a repair)
    L2      2026-09-03  crack    minor damage  yes       its time at shelf from 2026-09-01

    """
  expect text_of(school, :privileges) == """
    Take-home privileges
    Student  Minor   Major   May take home
    ann      0 of 1  1 of 0  nothing (over allowance until 2026-09-12)
    bo       0 of 1  0 of 0  own laptop

    """
}

test "a student is shown the check before the damage, and not the day of the handout" {
  var school = sample_school()
  log(edit school, 1, [:hand_out("L1", "bo"), :check("L1", [])])
  log(edit school, 2, [:check("L1", []), :hand_out("L2", "ann"), :check("L2", [])])
  log(edit school, 3, [:check("L1", ["crack"]), :check("L2", ["battery"])])
  expect text_of(school, :students) == """
    Students' damage records
    Student  Found       Laptop  Symptom  Diagnosis  Last sound
    ann      2026-09-03  L2      battery  pending    2026-09-02
    bo       2026-09-03  L1      crack    pending    2026-09-02

    """
}

test "each loan says why it's due back, and each student what they get" {
  var school = sample_school()
  log(edit school, 2, [:enroll("cy", "upper"), :enroll("di", "upper"), :enroll("ed", "upper")])
  for tag in ["X2", "X3", "X4"] { school.apply(day(2), :add(tag, :loaner, "shelf")) }
  log(edit school, 2, [:move("L2", "bench"), :hand_out("L1", "ann"), :lend("X1", "ann", day(9))])
  log(edit school, 2, [:lend("X2", "bo", day(3)), :lend("X3", "cy", day(8))])
  for _ in 0..2 { log(edit school, 2, incident("X3", "battery", :defect)) }
  expect text_of(school, :loaners) == """
    Loaners
    Laptop  Student  Due         Due back now
    X2      bo       2026-09-03  yes, due today
    X3      cy       2026-09-08  yes, it's due to retire
    X1      ann      2026-09-09  yes, they have their own

    """
  expect text_of(school, :next) == """
    Who gets what next
    Student  Gets
    di       X4 on loan
    ed       waits, as nothing is free
    cy       waits, as nothing is free
    bo       still needs their loaner

    """
}

test "wear, and damage across a change of hands, are printed on the laptop's record" {
  var school = sample_school()
  log(edit school, 2, [:hand_out("L1", "ann")] + incident("L1", "battery", :wear))
  log(edit school, 3, [:check("L1", []), :move("L1", "shelf"), :hand_out("L1", "bo")])
  log(edit school, 3, [:check("L1", ["crack"]), :diagnose("L1", "crack", none, :damage(:major))])
  expect text_of(school, :students) == "Students' damage records: none\n"
  expect text_of(school, :devices) == """
    Laptops' fault records
    Laptop  Found       Symptom  Diagnosis     Repaired  Put down to
    L1      2026-09-02  battery  wear          yes       the device
    L1      2026-09-03  crack    major damage  no        the device (moved between checks)

    """
}

test "a machine is printed to retire with its repeat faults, unless it's already retired" {
  var school = sample_school()
  for tag in ["L1", "L2"] {
    for symptom in ["battery", "crack", "battery"] {
      log(edit school, 2, incident(tag, symptom, :defect))
    }
  }

  log(edit school, 3, [:retire("L1"), :hand_out("L2", "bo")])
  expect text_of(school, :retire) == """
    Machines to retire
    Laptop  Repeat faults  Where
    L2      1              with bo

    """
  expect text_of(school, :inventory) == """
    Inventory
    Laptop  Where     Condition  Defects  Repeat faults
    L1      at shelf  retired    3        1
    L2      with bo   to retire  3        1
    X1      at shelf  usable     0        0

    """
}

test "a suspension with no end is printed as one" {
  var school = sample_school()
  log(edit school, 2, [:enroll("bo", "lower"), :hand_out("L1", "bo")])
  log(edit school, 2, incident("L1", "crack", :damage(:minor)))
  expect rows(Standing.of(school, day(3)), :privileges)[1]
    == ["bo", "1 of 0", "0 of 1", "nothing (over allowance)"]
}

test "a check is asked for whatever the laptop's condition" {
  var school = sample_school()
  for _ in 0..2 { log(edit school, 2, incident("L2", "battery", :defect)) }
  log(edit school, 2, [:check("L1", ["crack"]), :hand_out("L1", "ann"), :hand_out("L2", "bo")])
  school.apply(day(2), :lend("X1", "bo", day(9)))
  expect rows(Standing.of(school, day(3)), :checks)
    == [["L1", "with ann"], ["L2", "with bo"], ["X1", "with bo"]]
}

test "an appeal or a waiver is marked on the student's record, and never on the laptop's" {
  var school = school_with_crack(:damage(:major))
  school.apply(day(3), appeal_crack)
  expect rows(Standing.of(school, day(3)), :students)[0][4] == "major damage, under appeal"

  school.apply(day(3), waive_crack)
  expect rows(Standing.of(school, day(3)), :students)[0][4] == "major damage, waived"

  school.apply(day(3), diagnose_crack(:wear))
  expect rows(Standing.of(school, day(3)), :devices)
    == [["L1", "2026-09-02", "crack", "wear", "yes", "the device"]]
}
