// Appeals, denials and waivers, as the command accepts and prints them.
import server/scenarios { CommandResult }
import ../main { expect_run, refused, school_policy, smashed_screen }

test "a waiver ends the suspension, and the laptop still needs work" with scenarios {
  log = """
    {smashed_screen}
    2026-10-13 appeal L1 cracked-screen found 2026-10-01
    2026-10-15 waive L1 cracked-screen found 2026-10-01
    """
  stdout = """
    Standing on 2026-10-15

    Take-home privileges
    Student  Minor   Major   May take home
    ann      0 of 1  0 of 0  own laptop

    Loaners: none

    Machines to retire: none

    Who gets what next
    Student  Gets
    ann      waits, as nothing is free

    Checks to do: none

    Students' damage records
    Student  Found       Laptop  Symptom         Diagnosis             Last sound
    ann      2026-10-01  L1      cracked-screen  major damage, waived  2026-09-02

    Laptops' fault records: none

    Inventory
    Laptop  Where     Condition   Defects  Repeat faults
    L1      at shelf  needs work  0        0

    Open appeals: none

    """
  policy = school_policy(appeal_within: 10)
  expect_run(policy, log, "--on 2026-10-15", CommandResult { stdout })
}

test "open appeals are listed oldest first, with what each denial would mean" with scenarios {
  log = """
    2026-09-01 enroll ann year10
    2026-09-01 enroll bo year10
    2026-09-01 enroll cy year10
    2026-09-01 enroll di year10
    2026-09-01 add L1 regular shelf
    2026-09-01 add L2 regular shelf
    2026-09-01 add L3 regular shelf
    2026-09-01 add L4 regular shelf
    2026-09-02 handout L1 ann
    2026-09-02 check L1 ok
    2026-09-02 handout L2 bo
    2026-09-02 check L2 ok
    2026-09-02 handout L3 cy
    2026-09-02 check L3 ok
    2026-09-02 handout L4 di
    2026-09-02 check L4 ok
    2026-10-01 check L1 loose-hinge scratched-lid
    2026-10-01 diagnose L1 loose-hinge minor-damage
    2026-10-01 diagnose L1 scratched-lid minor-damage
    2026-10-01 check L2 cracked-screen
    2026-10-01 diagnose L2 cracked-screen minor-damage
    2026-10-01 check L3 cracked-screen
    2026-10-01 diagnose L3 cracked-screen major-damage
    2026-10-01 check L4 missing-key cracked-screen
    2026-10-01 diagnose L4 missing-key minor-damage
    2026-10-01 diagnose L4 cracked-screen major-damage
    2026-10-02 move L3 bench
    2026-10-02 leave cy
    2026-10-02 appeal L2 cracked-screen found 2026-10-01
    2026-10-05 appeal L3 cracked-screen found 2026-10-01
    2026-10-05 appeal L1 scratched-lid found 2026-10-01
    2026-10-05 appeal L1 loose-hinge found 2026-10-01 number 1
    2026-10-05 appeal L4 missing-key found 2026-10-01
    2026-10-05 appeal L4 cracked-screen found 2026-10-01
    2026-10-06 diagnose L2 cracked-screen major-damage found 2026-10-01
    2026-10-06 diagnose L4 missing-key wear found 2026-10-01
    2026-10-20 deny L4 cracked-screen found 2026-10-01
    """
  stdout = """
    Standing on 2026-10-20

    Take-home privileges
    Student  Minor   Major   May take home
    ann      0 of 1  0 of 0  own laptop
    bo       0 of 1  0 of 0  own laptop
    di       0 of 1  1 of 0  nothing (over allowance until 2026-11-30)

    Students' damage records
    Student  Found       Laptop  Symptom         Diagnosis                   Last sound
    ann      2026-10-01  L1      loose-hinge     minor damage, under appeal  2026-09-02
    ann      2026-10-01  L1      scratched-lid   minor damage, under appeal  2026-09-02
    bo       2026-10-01  L2      cracked-screen  major damage, under appeal  2026-09-02
    cy       2026-10-01  L3      cracked-screen  major damage, under appeal  2026-09-02
    di       2026-10-01  L4      cracked-screen  major damage                2026-09-02

    Open appeals
    Student  Appealed    Found       Laptop  Symptom         Diagnosis     If denied
    bo       2026-10-02  2026-10-01  L2      cracked-screen  major damage  over allowance
    ann      2026-10-05  2026-10-01  L1      loose-hinge     minor damage  within allowance
    ann      2026-10-05  2026-10-01  L1      scratched-lid   minor damage  within allowance
    cy       2026-10-05  2026-10-01  L3      cracked-screen  major damage  has left

    """
  options = "--on 2026-10-20 --show privileges --show students --show appeals"
  policy = school_policy(appeal_within: 10)
  expect_run(policy, log, options, CommandResult { stdout })
}

test "a denied appeal can't be made again" with scenarios {
  log = """
    {smashed_screen}
    2026-10-04 appeal L1 cracked-screen found 2026-10-01
    2026-10-05 deny L1 cracked-screen found 2026-10-01
    2026-10-06 appeal L1 cracked-screen found 2026-10-01
    """
  message =
    "log:10: cracked-screen on L1 had an appeal denied, and its diagnosis hasn't changed " + "since"

  policy = school_policy(appeal_within: 10)
  expect_run(policy, log, "--on 2026-10-15", refused(1, message))
}

test "the device's damage can't be waived" with scenarios {
  log = """
    2026-09-01 enroll ann year10
    2026-09-01 add L1 regular shelf
    2026-09-02 handout L1 ann
    2026-09-02 check L1 scratched-lid
    2026-09-02 diagnose L1 scratched-lid minor-damage
    2026-09-03 waive L1 scratched-lid found 2026-09-02
    """
  message = "log:6: scratched-lid on L1 isn't diagnosed damage on a student's record"
  policy = school_policy(appeal_within: 10)
  expect_run(policy, log, "--on 2026-09-03", refused(1, message))
}

test "repeating a diagnosis gives no more time to appeal" with scenarios {
  log = """
    {smashed_screen}
    2026-10-10 diagnose L1 cracked-screen major-damage found 2026-10-01
    2026-10-14 appeal L1 cracked-screen found 2026-10-01
    """
  message = "log:9: cracked-screen on L1 had to be appealed by 2026-10-13"
  policy = school_policy(appeal_within: 10)
  expect_run(policy, log, "--on 2026-10-15", refused(1, message))
}

test "a number tells apart two problems with one symptom and day" with scenarios {
  log = """
    2026-09-01 enroll ann year9
    2026-09-01 add L1 regular shelf
    2026-09-02 handout L1 ann
    2026-09-02 check L1 ok
    2026-10-05 check L1 missing-key
    2026-10-05 repair L1 missing-key
    2026-10-05 check L1 ok
    2026-10-05 check L1 missing-key
    2026-10-06 diagnose L1 missing-key major-damage found 2026-10-05 number 2
    2026-10-07 diagnose L1 missing-key minor-damage found 2026-10-05 number 1
    2026-10-08 appeal L1 missing-key found 2026-10-05 number 2
    """
  stdout = """
    Statement for ann on 2026-10-08

    Take-home privileges
    Student  Minor   Major   May take home
    ann      1 of 1  0 of 0  own laptop

    Laptops held
    Laptop  From        To
    L1      2026-09-02  now

    Problems
    Found       Laptop  Symptom      Diagnosis     Last sound  Status                   May appeal
    2026-10-05  L1      missing-key  minor damage  2026-09-02  counts until 2027-04-03  by 2026-10-21
    2026-10-05  L1      missing-key  major damage  2026-10-05  under appeal             no

    """
  policy = school_policy(retire_after: 2, appeal_within: 14)
  options = "--on 2026-10-08 --student ann"
  expect_run(policy, log, options, CommandResult { stdout })
}

test "a shorter appeal-within refuses an old appeal, even for a day before it" with scenarios {
  log = "{smashed_screen}\n2026-10-13 appeal L1 cracked-screen found 2026-10-01"
  message = "log:8: cracked-screen on L1 had to be appealed by 2026-10-10"
  expect_run(school_policy(appeal_within: 7), log, "--on 2026-10-04", refused(1, message))
}
