// Which diagnoses the command refuses, as they could blame the wrong student.
import server/scenarios { CommandResult }
import ../main { expect_run, refused, school_policy, sound_with_ann }

const passed_on = "went unrepaired to another student, so its diagnosis can't be made harsher; "
  + "log worse damage as another symptom, or else correct the earlier line"

test "a student isn't suspended for what the next one did" with scenarios {
  log = """
    2026-09-01 enroll ann year8
    2026-09-01 enroll bo year8
    2026-09-01 add L1 regular shelf
    2026-09-02 handout L1 ann
    2026-09-02 check L1 ok
    2026-09-10 check L1 cracked-screen
    2026-09-10 diagnose L1 cracked-screen minor-damage
    2026-09-10 move L1 shelf
    2026-09-11 handout L1 bo
    2026-09-11 check L1 cracked-screen
    2026-10-01 check L1 cracked-screen
    2026-10-01 diagnose L1 cracked-screen major-damage found 2026-09-10
    """
  expected = refused(1, "log:12: cracked-screen on L1 {passed_on}")
  expect_run(school_policy(), log, "--on 2026-10-02", expected)
}

test "a loaner's wear can't become damage after the next loan, even once repaired" with scenarios {
  log = """
    2026-09-01 enroll ann year8
    2026-09-01 enroll bo year8
    2026-09-01 add L1 regular shelf
    2026-09-01 add X1 loaner shelf
    2026-09-02 handout L1 bo
    2026-09-02 lend X1 ann due 2026-09-10
    2026-09-02 check X1 ok
    2026-09-10 check X1 loose-hinge
    2026-09-10 diagnose X1 loose-hinge wear
    2026-09-10 move X1 shelf
    2026-09-11 swap L1 X1 bench due 2026-09-20
    2026-09-20 move X1 bench
    2026-09-20 repair X1 loose-hinge
    2026-09-20 diagnose X1 loose-hinge minor-damage found 2026-09-10
    """
  expected = refused(1, "log:14: loose-hinge on X1 {passed_on}")
  expect_run(school_policy(), log, "--on 2026-10-02", expected)
}

// L1 was repaired before Zed got it, L2 went back to Bo, and L3's damage is the device's. L4's
// diagnoses are milder than before, and L5's is its first.
test "other late diagnoses are accepted" with scenarios {
  log = """
    2026-09-01 enroll ann year8
    2026-09-01 enroll bo year8
    2026-09-01 enroll cy year8
    2026-09-01 enroll di year8
    2026-09-01 enroll ed year8
    2026-09-01 enroll zed year8
    2026-09-01 add L1 regular shelf
    2026-09-01 add L2 regular shelf
    2026-09-01 add L3 regular shelf
    2026-09-01 add L4 regular shelf
    2026-09-01 add L5 regular shelf
    2026-09-02 handout L1 ann
    2026-09-02 check L1 ok
    2026-09-02 handout L2 bo
    2026-09-02 check L2 ok
    2026-09-02 handout L3 cy
    2026-09-02 check L3 cracked-screen
    2026-09-02 diagnose L3 cracked-screen minor-damage
    2026-09-02 handout L4 di
    2026-09-02 check L4 ok
    2026-09-02 handout L5 ed
    2026-09-02 check L5 ok
    2026-09-10 check L1 cracked-screen
    2026-09-10 diagnose L1 cracked-screen minor-damage
    2026-09-10 move L1 bench
    2026-09-10 repair L1 cracked-screen
    2026-09-10 check L2 cracked-screen
    2026-09-10 diagnose L2 cracked-screen minor-damage
    2026-09-10 move L2 bench
    2026-09-10 move L3 shelf
    2026-09-10 check L4 cracked-screen dead-battery
    2026-09-10 diagnose L4 cracked-screen major-damage
    2026-09-10 diagnose L4 dead-battery minor-damage
    2026-09-10 move L4 shelf
    2026-09-10 check L5 cracked-screen
    2026-09-10 move L5 shelf
    2026-09-11 handout L1 zed
    2026-09-11 handout L2 bo
    2026-09-11 handout L3 zed
    2026-09-11 handout L4 zed
    2026-09-11 handout L5 zed
    2026-10-01 diagnose L1 cracked-screen major-damage found 2026-09-10
    2026-10-01 diagnose L2 cracked-screen major-damage found 2026-09-10
    2026-10-01 diagnose L3 cracked-screen major-damage found 2026-09-02
    2026-10-01 diagnose L4 cracked-screen minor-damage found 2026-09-10
    2026-10-01 diagnose L4 dead-battery defect found 2026-09-10
    2026-10-01 diagnose L5 cracked-screen minor-damage
    """
  stdout = """
    Standing on 2026-10-02

    Take-home privileges
    Student  Minor   Major   May take home
    ann      0 of 1  1 of 0  nothing (over allowance)
    bo       0 of 1  1 of 0  nothing (over allowance)
    cy       0 of 1  0 of 0  own laptop
    di       1 of 1  0 of 0  own laptop
    ed       1 of 1  0 of 0  own laptop
    zed      0 of 1  0 of 0  own laptop

    Students' damage records
    Student  Found       Laptop  Symptom         Diagnosis     Last sound
    ann      2026-09-10  L1      cracked-screen  major damage  2026-09-02
    bo       2026-09-10  L2      cracked-screen  major damage  2026-09-02
    di       2026-09-10  L4      cracked-screen  minor damage  2026-09-02
    ed       2026-09-10  L5      cracked-screen  minor damage  2026-09-02

    Laptops' fault records
    Laptop  Found       Symptom         Diagnosis     Repaired  Put down to
    L3      2026-09-02  cracked-screen  major damage  no        the device (no earlier check)
    L4      2026-09-10  dead-battery    defect        no        the device

    """
  options = "--on 2026-10-02 --show privileges --show students --show devices"
  expect_run(school_policy(), log, options, CommandResult { stdout })
}

test "a student isn't suspended when her undiagnosed symptom comes back in other hands"
    with scenarios {
  log = """
    {sound_with_ann}
    2026-10-05 check L1 cracked-screen
    2026-10-06 check L1 ok
    2026-10-06 move L1 shelf
    2026-10-07 handout L1 bo
    2026-10-07 check L1 ok
    2026-11-07 check L1 cracked-screen
    2026-11-07 diagnose L1 cracked-screen major-damage
    """
  message = "log:12: cracked-screen on L1 came back after a check left it out; if the earlier "
    + "problem is meant, add: found DATE, or else insert the missing repair"

  policy = school_policy(appeal_within: 14)
  expect_run(policy, log, "--on 2026-12-01 --show privileges", refused(1, message))
}

test "a student isn't suspended by the verdict on the last one's repaired screen" with scenarios {
  log = """
    {sound_with_ann}
    2026-10-05 check L1 cracked-screen
    2026-10-05 move L1 bench
    2026-10-06 repair L1 cracked-screen
    2026-10-07 handout L1 bo
    2026-10-07 check L1 ok
    2026-11-07 check L1 cracked-screen
    2026-11-08 diagnose L1 cracked-screen major-damage
    """
  message = "log:12: an earlier cracked-screen on L1 also awaits diagnosis; to say which is meant, "
    + "add: found DATE"

  policy = school_policy(appeal_within: 14)
  expect_run(policy, log, "--on 2026-12-01 --show privileges", refused(1, message))
}

test "a diagnosis needs no date if it's not damage, or just one appearance awaits it"
    with scenarios {
  log = """
    {sound_with_ann}
    2026-10-05 check L1 cracked-screen dead-battery missing-key scratched-lid
    2026-10-05 move L1 bench
    2026-10-06 repair L1 cracked-screen
    2026-10-07 handout L1 bo
    2026-10-07 check L1 ok
    2026-11-07 check L1 cracked-screen dead-battery scratched-lid
    2026-11-08 diagnose L1 cracked-screen major-damage found 2026-10-05
    2026-11-08 diagnose L1 cracked-screen minor-damage
    2026-11-08 diagnose L1 dead-battery defect
    2026-11-08 diagnose L1 missing-key minor-damage
    2026-11-08 diagnose L1 scratched-lid minor-damage found 2026-10-05
    """
  stdout = """
    Standing on 2026-12-01

    Take-home privileges
    Student  Minor   Major   May take home
    ann      2 of 1  1 of 0  nothing (over allowance until 2027-04-03)
    bo       1 of 1  0 of 0  own laptop

    Students' damage records
    Student  Found       Laptop  Symptom         Diagnosis     Last sound
    ann      2026-10-05  L1      cracked-screen  major damage  2026-09-02
    ann      2026-10-05  L1      missing-key     minor damage  2026-09-02
    ann      2026-10-05  L1      scratched-lid   minor damage  2026-09-02
    bo       2026-11-07  L1      cracked-screen  minor damage  2026-10-07

    Laptops' fault records
    Laptop  Found       Symptom       Diagnosis  Repaired  Put down to
    L1      2026-10-05  dead-battery  defect     no        the device

    """
  options = "--on 2026-12-01 --show privileges --show students --show devices"
  policy = school_policy(appeal_within: 14)
  expect_run(policy, log, options, CommandResult { stdout })
}

test "a defect is final, even in an entry after the report's day" with scenarios {
  log = """
    2026-09-01 enroll ann year9
    2026-09-01 add L1 regular shelf
    2026-09-02 handout L1 ann
    2026-09-02 check L1 ok
    2026-10-05 check L1 dead-battery
    2026-10-05 diagnose L1 dead-battery defect
    2026-10-09 diagnose L1 dead-battery major-damage found 2026-10-05
    """
  message = "log:7: dead-battery on L1 was diagnosed as a defect, which is final"
  policy = school_policy(retire_after: 2, appeal_within: 14)
  options = "--on 2026-09-30 --show privileges"
  expect_run(policy, log, options, refused(1, message))
}
