import ./fixtures { day, incident, log, sample_school }
import ./school { School }

fn text_of(school: School, section: Section) -> Text {
  section_text(Standing.of(school, day(3)), section)
}

expect text_of(sample_school(), :loaners) == "Loaners: none\n"

test "a problem is on a student's record or a laptop's, and not on both" {
  var school = sample_school()
  log(edit school, 2, [:hand_out("L1", "ann")] + incident("L1", "crack", :damage(:major)))
  log(edit school, 3, incident("L1", "battery", :defect) + [:check("L1", ["crack"])])
  log(edit school, 3, incident("L2", "crack", :damage(:minor)))
  expect text_of(school, :students) == """
    Students' damage records
    Student  Found       Laptop  Symptom  Diagnosis     Last sound
    ann      2026-09-02  L1      crack    major damage  2026-09-02

    """
  expect text_of(school, :devices) == """
    Laptops' fault records
    Laptop  Found       Symptom  Diagnosis     Repaired  Put down to
    L1      2026-09-03  battery  defect        yes       the device
    L1      2026-09-03  crack    pending       no        the device (no check since a repair)
    L2      2026-09-03  crack    minor damage  yes       its time at shelf from 2026-09-01

    """
  expect text_of(school, :privileges) == """
    Take-home privileges
    Student  Minor   Major   May take home
    ann      0 of 1  1 of 0  nothing (over allowance until 2026-09-12)
    bo       0 of 1  0 of 0  own laptop

    """
}

test "a student is shown the check before the damage, and not the day of the handout" {
  var school = sample_school()
  log(edit school, 1, [:hand_out("L1", "bo"), :check("L1", [])])
  log(edit school, 2, [:check("L1", []), :hand_out("L2", "ann"), :check("L2", [])])
  log(edit school, 3, [:check("L1", ["crack"]), :check("L2", ["battery"])])
  expect text_of(school, :students) == """
    Students' damage records
    Student  Found       Laptop  Symptom  Diagnosis  Last sound
    ann      2026-09-03  L2      battery  pending    2026-09-02
    bo       2026-09-03  L1      crack    pending    2026-09-02

    """
}
