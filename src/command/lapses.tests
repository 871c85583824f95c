// Damage that has lapsed stays so when its student changes group.
import server/scenarios { CommandResult }
import ../main { expect_run, school_policy, sound_with_ann }

test "a suspension that has ended doesn't come back in a group where damage counts for longer"
    with scenarios {
  log = """
    {sound_with_ann}
    2026-10-05 check L1 missing-key loose-hinge scratched-lid
    2026-10-05 diagnose L1 missing-key minor-damage
    2026-10-05 diagnose L1 loose-hinge minor-damage
    2026-10-05 diagnose L1 scratched-lid minor-damage
    2027-09-01 enroll ann year11
    """
  stdout = """
    Statement for ann on 2027-09-01

    Take-home privileges
    Student  Minor   Major   May take home
    ann      0 of 2  0 of 1  any laptop

    Laptops held
    Laptop  From        To
    L1      2026-09-02  now

    Problems
    Found       Laptop  Symptom        Diagnosis     Last sound  Status  May appeal
    2026-10-05  L1      missing-key    minor damage  2026-09-02  lapsed  no
    2026-10-05  L1      loose-hinge    minor damage  2026-09-02  lapsed  no
    2026-10-05  L1      scratched-lid  minor damage  2026-09-02  lapsed  no

    """
  policy = school_policy(appeal_within: 14)
  expect_run(policy, log, "--on 2027-09-01 --student ann", CommandResult { stdout })
}

// Ann moves on the last day that hers counts, and Bo on the next. Cy's lapses after he has left,
// and Di's is diagnosed after she has moved.
test "just the damage that's too old on the day of an enroll stays lapsed" with scenarios {
  log = """
    2026-09-01 enroll ann year9
    2026-09-01 add L1 regular shelf
    2026-09-01 handout L1 ann
    2026-09-01 check L1 ok
    2026-09-01 enroll bo year9
    2026-09-01 add L2 regular shelf
    2026-09-01 handout L2 bo
    2026-09-01 check L2 ok
    2026-09-01 enroll cy year9
    2026-09-01 add L3 regular shelf
    2026-09-01 handout L3 cy
    2026-09-01 check L3 ok
    2026-09-01 enroll di year9
    2026-09-01 add L4 regular shelf
    2026-09-01 handout L4 di
    2026-09-01 check L4 ok
    2026-10-05 check L1 missing-key
    2026-10-05 check L2 missing-key
    2026-10-05 check L3 missing-key
    2026-10-05 check L4 missing-key
    2026-10-05 diagnose L1 missing-key minor-damage
    2026-10-05 diagnose L2 missing-key minor-damage
    2026-10-05 diagnose L3 missing-key minor-damage
    2026-12-01 move L3 shelf
    2026-12-01 leave cy
    2027-04-02 enroll ann year11
    2027-04-03 enroll bo year11
    2027-05-01 enroll cy year7
    2027-05-01 enroll di year11
    2027-05-02 diagnose L4 missing-key minor-damage
    2027-05-03 enroll bo year7
    """
  stdout = """
    Standing on 2027-06-01

    Take-home privileges
    Student  Minor   Major   May take home
    ann      1 of 2  0 of 1  any laptop
    bo       0 of 2  0 of 1  nothing
    cy       0 of 2  0 of 1  nothing
    di       0 of 2  0 of 1  any laptop

    """
  policy = school_policy(appeal_within: 14)
  expect_run(policy, log, "--on 2027-06-01 --show privileges", CommandResult { stdout })
}

test "a group that's left on the same day still lapses old damage" with scenarios {
  log = """
    2026-09-01 enroll ann year9
    2026-09-01 add L1 regular shelf
    2026-09-02 handout L1 ann
    2026-09-02 check L1 ok
    2026-10-05 check L1 cracked-screen
    2026-10-05 diagnose L1 cracked-screen major-damage
    2026-10-06 check L1 cracked-screen missing-key
    2026-10-06 diagnose L1 missing-key minor-damage
    2026-10-07 appeal L1 cracked-screen found 2026-10-05
    2026-10-12 enroll ann visitor
    2026-10-12 enroll ann year9
    """
  stdout = """
    Standing on 2026-11-01

    Take-home privileges
    Student  Minor   Major   May take home
    ann      1 of 1  0 of 0  own laptop

    Open appeals
    Student  Appealed    Found       Laptop  Symptom         Diagnosis     If denied
    ann      2026-10-07  2026-10-05  L1      cracked-screen  major damage  within allowance

    """
  policy = school_policy(retire_after: 2, appeal_within: 14)
  options = "--on 2026-11-01 --show privileges --show appeals"
  expect_run(policy, log, options, CommandResult { stdout })
}
