// Who gets what next, and which loaners are due back, as the command prints them.
import server/scenarios { CommandResult }
import ../main { expect_run, school_policy }

test "a student with a dead machine is offered a loan, or keeps a working one" with scenarios {
  log = """
    2026-09-01 enroll ann year8
    2026-09-01 enroll bo year8
    2026-09-01 enroll cy year8
    2026-09-01 add L1 regular shelf
    2026-09-01 add L2 regular shelf
    2026-09-01 add L3 regular shelf
    2026-09-01 add X1 loaner shelf
    2026-09-01 add X2 loaner shelf
    2026-09-01 add X3 loaner shelf
    2026-09-01 add X4 loaner shelf
    2026-09-02 handout L1 ann
    2026-09-02 handout L2 bo
    2026-09-02 handout L3 cy
    2026-10-01 check L1 dead-battery
    2026-10-01 check L2 dead-battery
    2026-10-01 diagnose L2 dead-battery defect
    2026-10-01 lend X1 bo due 2026-10-20
    2026-10-01 swap L3 X2 bench due 2026-10-20
    2026-10-02 check X2 dead-battery
    """
  stdout = """
    Standing on 2026-10-02

    Loaners
    Laptop  Student  Due         Due back now
    X1      bo       2026-10-20  no
    X2      cy       2026-10-20  yes, it needs work

    Who gets what next
    Student  Gets
    ann      X3 on loan
    cy       X4 on loan
    bo       still needs their loaner

    """
  options = "--on 2026-10-02 --show loaners --show next"
  expect_run(school_policy(), log, options, CommandResult { stdout })
}

test "major damage calls for a loan, but not wear, minor damage or a repaired defect"
    with scenarios {
  log = """
    2026-09-01 enroll ann year8
    2026-09-01 enroll bo year8
    2026-09-01 enroll cy year8
    2026-09-01 add L1 regular shelf
    2026-09-01 add L2 regular shelf
    2026-09-01 add L3 regular shelf
    2026-09-01 add L4 regular shelf
    2026-09-02 handout L1 ann
    2026-09-02 handout L2 bo
    2026-09-02 handout L3 cy
    2026-10-01 check L1 cracked-screen loose-hinge
    2026-10-01 diagnose L1 cracked-screen minor-damage
    2026-10-01 diagnose L1 loose-hinge wear
    2026-10-01 check L2 dead-battery
    2026-10-01 diagnose L2 dead-battery defect
    2026-10-01 repair L2 dead-battery
    2026-10-01 check L3 cracked-screen
    2026-10-01 diagnose L3 cracked-screen major-damage
    """
  stdout = """
    Standing on 2026-10-02

    Who gets what next
    Student  Gets
    cy       L4 on loan

    """
  expect_run(school_policy(), log, "--on 2026-10-02 --show next", CommandResult { stdout })
}

test "a student with nothing gets the spare before one whose laptop is due to retire"
    with scenarios {
  log = """
    2026-09-01 enroll ann year8
    2026-09-01 enroll cy year8
    2026-09-01 add L1 regular shelf
    2026-09-01 add L2 regular shelf
    2026-09-01 add X1 loaner shelf
    2026-09-02 handout L1 cy
    2026-09-02 lend X1 ann due 2026-10-20
    2026-09-10 check L1 loose-hinge
    2026-09-10 diagnose L1 loose-hinge defect
    2026-09-10 repair L1 loose-hinge
    2026-09-20 enroll bo year8
    2026-10-01 check L1 loose-hinge
    2026-10-01 diagnose L1 loose-hinge defect
    2026-10-01 repair L1 loose-hinge
    """
  stdout = """
    Standing on 2026-10-02

    Who gets what next
    Student  Gets
    bo       L2 as their own
    cy       waits, as nothing is free
    ann      still needs their loaner

    """
  expect_run(school_policy(), log, "--on 2026-10-02 --show next", CommandResult { stdout })
}

test "a loaner is due back because it needs work only if there's no other reason" with scenarios {
  log = """
    2026-09-01 enroll ann year8
    2026-09-01 enroll bo year8
    2026-09-01 enroll cy year8
    2026-09-01 enroll di year8
    2026-09-01 enroll ed year8
    2026-09-01 add L1 regular shelf
    2026-09-01 add L2 regular shelf
    2026-09-01 add X1 loaner shelf
    2026-09-01 add X2 loaner shelf
    2026-09-01 add X3 loaner shelf
    2026-09-01 add X4 loaner shelf
    2026-09-01 add X5 loaner shelf
    2026-09-02 handout L1 ann
    2026-09-02 handout L2 bo
    2026-09-02 check X4 dead-battery
    2026-09-02 diagnose X4 dead-battery defect
    2026-09-02 repair X4 dead-battery
    2026-09-20 lend X1 ann due 2026-10-20
    2026-09-20 swap L2 X2 shelf due 2026-10-20
    2026-09-20 lend X3 cy due 2026-10-01
    2026-09-20 lend X4 di due 2026-10-20
    2026-09-20 lend X5 ed due 2026-10-20
    2026-10-02 check X1 dead-battery
    2026-10-02 check X2 dead-battery
    2026-10-02 check X3 dead-battery
    2026-10-02 check X4 dead-battery
    2026-10-02 check X5 dead-battery
    2026-10-02 diagnose X4 dead-battery defect
    """
  stdout = """
    Standing on 2026-10-02

    Loaners
    Laptop  Student  Due         Due back now
    X3      cy       2026-10-01  yes, overdue
    X1      ann      2026-10-20  yes, they have their own
    X2      bo       2026-10-20  yes, a laptop is ready for them
    X4      di       2026-10-20  yes, it's due to retire
    X5      ed       2026-10-20  yes, it needs work

    Who gets what next
    Student  Gets
    cy       waits, as nothing is free
    di       waits, as nothing is free
    ed       waits, as nothing is free
    bo       L2, their own, back

    """
  options = "--on 2026-10-02 --show loaners --show next"
  expect_run(school_policy(), log, options, CommandResult { stdout })
}

test "a due date can be moved either way, and the best spare goes first" with scenarios {
  log = """
    2026-09-01 enroll ann year9
    2026-09-01 add L1 regular shelf
    2026-09-02 handout L1 ann
    2026-09-02 check L1 ok
    2026-09-02 enroll bo year9
    2026-09-02 enroll cy year9
    2026-09-02 add L2 regular shelf
    2026-09-02 add L3 regular shelf
    2026-09-02 add L4 regular shelf
    2026-09-02 add L5 regular shelf
    2026-09-02 add X1 loaner shelf
    2026-09-02 add X2 loaner shelf
    2026-09-02 handout L2 bo
    2026-09-02 handout L3 cy
    2026-09-10 check L4 dead-battery
    2026-09-10 diagnose L4 dead-battery defect
    2026-09-10 repair L4 dead-battery
    2026-09-20 swap L1 X1 bench due 2026-09-30
    2026-09-20 swap L2 X2 bench due 2026-10-20
    2026-10-01 extend X1 due 2026-10-09
    2026-10-01 extend X2 due 2026-10-02
    2026-10-01 move L3 bench
    2026-10-02 enroll abe year9
    """
  stdout = """
    Standing on 2026-10-02

    Loaners
    Laptop  Student  Due         Due back now
    X2      bo       2026-10-02  yes, due today
    X1      ann      2026-10-09  no

    Who gets what next
    Student  Gets
    cy       L5 on loan
    abe      L4 as their own
    ann      still needs their loaner
    bo       still needs their loaner

    """
  policy = school_policy(retire_after: 2, appeal_within: 14)
  options = "--on 2026-10-02 --show loaners --show next"
  expect_run(policy, log, options, CommandResult { stdout })
}
