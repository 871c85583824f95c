// One student's statement, as the command prints it.
import server/scenarios { CommandResult, run_command }
import ../main { expect_run, refused, school_policy, smashed_screen, with_tool }

test "a statement gives each problem's status, and leaves out the next borrower" with scenarios {
  log = """
    2026-09-01 enroll ann year10
    2026-09-01 enroll bo year10
    2026-09-01 add L1 regular shelf
    2026-09-01 add X1 loaner shelf
    2026-09-02 handout L1 ann
    2026-09-02 check L1 scratched-lid
    2026-09-02 diagnose L1 scratched-lid minor-damage
    2026-09-10 check L1 missing-key scratched-lid
    2026-09-10 diagnose L1 missing-key minor-damage
    2026-10-20 check L1 dead-battery missing-key scratched-lid
    2026-10-20 swap L1 X1 bench due 2026-11-05
    2026-10-20 check X1 ok
    2026-10-21 diagnose L1 dead-battery defect
    2026-11-02 repair L1 dead-battery
    2026-11-05 check X1 loose-hinge scratched-lid cracked-screen
    2026-11-05 move X1 shelf
    2026-11-05 handout L1 ann
    2026-11-05 check L1 missing-key scratched-lid
    2026-11-06 diagnose X1 loose-hinge minor-damage
    2026-11-06 diagnose X1 scratched-lid minor-damage
    2026-11-06 diagnose X1 cracked-screen minor-damage
    2026-11-06 waive X1 scratched-lid found 2026-11-05
    2026-11-06 lend X1 bo due 2026-11-30
    2026-11-06 check X1 loose-hinge scratched-lid cracked-screen
    2026-11-09 appeal X1 cracked-screen found 2026-11-05
    2026-11-09 check X1 loose-hinge missing-key scratched-lid cracked-screen
    2026-11-09 diagnose X1 missing-key minor-damage
    2026-11-09 check L1 loose-hinge missing-key scratched-lid
    2026-11-12 deny X1 cracked-screen found 2026-11-05
    """
  stdout = """
    Statement for ann on 2026-11-09, leaving out 1 later entry

    Take-home privileges
    Student  Minor   Major   May take home
    ann      1 of 1  0 of 0  own laptop

    Laptops held
    Laptop  From        To
    L1      2026-09-02  2026-10-20
    X1      2026-10-20  2026-11-05
    L1      2026-11-05  now

    Problems
    Found       Laptop  Symptom         Diagnosis     Last sound  Status                   May appeal
    2026-09-02  L1      scratched-lid   minor damage  -           the device's             no
    2026-09-10  L1      missing-key     minor damage  2026-09-02  lapsed                   no
    2026-10-20  L1      dead-battery    defect        -           the device's             no
    2026-11-05  X1      loose-hinge     minor damage  2026-10-20  counts until 2027-01-04  by 2026-11-16
    2026-11-05  X1      scratched-lid   minor damage  2026-10-20  waived                   no
    2026-11-05  X1      cracked-screen  minor damage  2026-10-20  under appeal             no
    2026-11-09  L1      loose-hinge     pending       2026-11-05  awaits diagnosis         no

    """
  policy = school_policy(appeal_within: 10)
  expect_run(policy, log, "--on 2026-11-09 --student ann", CommandResult { stdout })
}

test "a statement has no dates where damage counts for good and no appeal is late" with scenarios {
  log = """
    2026-09-01 enroll cy year12
    2026-09-01 add L1 regular shelf
    2026-09-02 handout L1 cy
    2026-09-02 check L1 ok
    2026-10-01 check L1 loose-hinge cracked-screen
    2026-10-01 diagnose L1 loose-hinge minor-damage
    2026-10-01 diagnose L1 cracked-screen major-damage
    2026-10-02 waive L1 loose-hinge found 2026-10-01
    2026-10-03 diagnose L1 loose-hinge wear found 2026-10-01
    2026-10-04 diagnose L1 loose-hinge major-damage found 2026-10-01
    2026-12-01 appeal L1 cracked-screen found 2026-10-01
    2026-12-02 deny L1 cracked-screen found 2026-10-01
    2026-12-03 diagnose L1 cracked-screen minor-damage found 2026-10-01
    """
  stdout = """
    Statement for cy on 2026-12-20

    Take-home privileges
    Student  Minor   Major   May take home
    cy       1 of 1  0 of 1  any laptop

    Laptops held
    Laptop  From        To
    L1      2026-09-02  now

    Problems
    Found       Laptop  Symptom         Diagnosis     Last sound  Status  May appeal
    2026-10-01  L1      loose-hinge     major damage  2026-09-02  waived  no
    2026-10-01  L1      cracked-screen  minor damage  2026-09-02  counts  yes

    """
  expect_run(school_policy(), log, "--on 2026-12-20 --student cy", CommandResult { stdout })
}

test "the statement of a student who has held nothing" with scenarios {
  with_tool(() => {
    expect run_command("policy log --on 2026-11-20 --student di").stdout == """
      Statement for di on 2026-11-20

      Take-home privileges
      Student  Minor   Major   May take home
      di       0 of 2  0 of 1  nothing

      Laptops held: none

      Problems: none

      """
  })
}

test "a student who enrolls later has no statement yet" with scenarios {
  log = "{smashed_screen}\n2026-10-20 enroll zed year10"
  expected = refused(2, "zed isn't enrolled on 2026-10-15")
  policy = school_policy(appeal_within: 10)
  expect_run(policy, log, "--on 2026-10-15 --student zed", expected)
}
