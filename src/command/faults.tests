// The laptops' own faults, and the machines to retire, as the command prints them.
import server/scenarios { CommandResult }
import ../main { expect_run, school_policy, sound_with_ann }

test "a machine is listed to retire at the policy's number of repeats" with scenarios {
  log = """
    2026-09-01 enroll ann year9
    2026-09-01 add L1 regular shelf
    2026-09-02 handout L1 ann
    2026-09-02 check L1 ok
    2026-09-02 enroll bo year9
    2026-09-02 add L2 regular shelf
    2026-09-02 add L3 regular shelf
    2026-09-10 check L1 dead-battery
    2026-09-10 diagnose L1 dead-battery defect
    2026-09-10 repair L1 dead-battery
    2026-09-10 check L2 dead-battery
    2026-09-10 diagnose L2 dead-battery defect
    2026-09-10 repair L2 dead-battery
    2026-09-20 check L1 dead-battery
    2026-09-20 diagnose L1 dead-battery defect
    2026-09-20 repair L1 dead-battery
    2026-09-20 check L2 dead-battery
    2026-09-20 diagnose L2 dead-battery defect
    2026-09-20 repair L2 dead-battery
    2026-09-30 check L1 dead-battery
    2026-09-30 diagnose L1 dead-battery defect
    2026-09-30 repair L1 dead-battery
    2026-09-30 check L2 loose-hinge
    2026-09-30 diagnose L2 loose-hinge defect
    2026-09-30 repair L2 loose-hinge
    2026-10-01 check L2 ok
    2026-10-01 handout L2 bo
    2026-10-01 move L3 lost
    2026-10-01 retire L3
    """
  stdout = """
    Standing on 2026-10-02

    Machines to retire
    Laptop  Repeat faults  Where
    L1      2              with ann

    Who gets what next
    Student  Gets
    ann      waits, as nothing is free

    Checks to do
    Laptop  Where
    L1      with ann
    L2      with bo

    Inventory
    Laptop  Where     Condition  Defects  Repeat faults
    L1      with ann  to retire  3        2
    L2      with bo   usable     3        1
    L3      at lost   retired    0        0

    """
  policy = school_policy(retire_after: 2, appeal_within: 14)
  options = "--on 2026-10-02 --show retire --show next --show checks --show inventory"
  expect_run(policy, log, options, CommandResult { stdout })
}

test "a laptop's record says why each of its problems isn't a student's" with scenarios {
  log = """
    2026-09-01 enroll ann year9
    2026-09-01 add L1 regular shelf
    2026-09-02 handout L1 ann
    2026-09-02 check L1 ok
    2026-09-10 check L1 missing-key
    2026-09-10 diagnose L1 missing-key wear
    2026-09-10 repair L1 missing-key
    2026-09-20 check L1 loose-hinge
    2026-09-20 diagnose L1 loose-hinge minor-damage
    2026-09-21 move L1 bench
    2026-09-22 check L1 loose-hinge cracked-screen
    2026-09-22 diagnose L1 cracked-screen major-damage
    2026-09-25 check L1 loose-hinge cracked-screen dead-battery
    """
  stdout = """
    Standing on 2026-10-02

    Take-home privileges
    Student  Minor   Major   May take home
    ann      0 of 1  0 of 0  own laptop

    Students' damage records: none

    Laptops' fault records
    Laptop  Found       Symptom         Diagnosis     Repaired  Put down to
    L1      2026-09-10  missing-key     wear          yes       the device
    L1      2026-09-20  loose-hinge     minor damage  no        the device (no check since a repair)
    L1      2026-09-22  cracked-screen  major damage  no        the device (moved between checks)
    L1      2026-09-25  dead-battery    pending       no        its time at bench from 2026-09-21

    """
  policy = school_policy(retire_after: 2, appeal_within: 14)
  options = "--on 2026-10-02 --show privileges --show students --show devices"
  expect_run(policy, log, options, CommandResult { stdout })
}

test "a fault that's pasted twice counts twice, but only if it's diagnosed" with scenarios {
  (diagnosis, listed) = each(
    (
      "2026-10-05 diagnose L1 dead-battery defect",
      "Machines to retire\nLaptop  Repeat faults  Where\nL1      1              with ann",
    ),
    ("", "Machines to retire: none"),
  )
  fault = "2026-10-05 check L1 dead-battery\n{diagnosis}\n2026-10-05 repair L1 dead-battery"
  log = "{sound_with_ann}\n{fault}\n{fault}"
  stdout = "Standing on 2026-10-05\n\n{listed}\n"
  expect_run(school_policy(), log, "--on 2026-10-05 --show retire", CommandResult { stdout })
}
