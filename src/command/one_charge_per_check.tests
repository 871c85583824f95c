// What the command does when the policy has one-charge-per-check.
import server/scenarios { CommandResult }
import ../main { expect_run, refused, school_policy, sound_with_ann }

const bad_drop = """
  2026-09-01 enroll ann year12
  2026-09-01 add L1 regular shelf
  2026-09-02 handout L1 ann
  2026-09-02 check L1 ok
  2026-10-05 check L1 loose-hinge cracked-screen missing-key
  2026-10-05 diagnose L1 missing-key minor-damage
  2026-10-05 diagnose L1 loose-hinge minor-damage
  2026-10-08 diagnose L1 cracked-screen major-damage
  """

const light_drop = """
  2026-09-01 enroll ann year9
  2026-09-01 add L1 regular shelf
  2026-09-02 handout L1 ann
  2026-09-02 check L1 ok
  2026-10-05 check L1 missing-key loose-hinge
  2026-10-05 diagnose L1 loose-hinge minor-damage
  2026-10-06 diagnose L1 missing-key minor-damage
  """

const screen_becomes_defect = """
  {sound_with_ann}
  2026-09-10 check L1 missing-key
  2026-09-10 diagnose L1 missing-key minor-damage
  2026-10-05 check L1 cracked-screen loose-hinge scratched-lid missing-key
  2026-10-05 diagnose L1 cracked-screen major-damage
  2026-10-05 diagnose L1 loose-hinge minor-damage
  2026-10-05 diagnose L1 scratched-lid minor-damage
  2026-11-01 diagnose L1 cracked-screen defect found 2026-10-05
  """

test "one-charge-per-check can't be given twice" with scenarios {
  policy = school_policy(appeal_within: 14, one_charge_per_check: true) + "\none-charge-per-check"
  expected = refused(1, "policy:{policy.lines().size}: one-charge-per-check is given twice")
  expect_run(policy, light_drop, "--on 2026-10-08 --show privileges", expected)
}

test "only the worst of what one check finds counts, and the rest is marked" with scenarios {
  stdout = """
    Standing on 2026-10-09

    Take-home privileges
    Student  Minor   Major   May take home
    ann      0 of 1  1 of 1  any laptop

    Students' damage records
    Student  Found       Laptop  Symptom         Diagnosis                    Last sound
    ann      2026-10-05  L1      loose-hinge     minor damage, same incident  2026-09-02
    ann      2026-10-05  L1      cracked-screen  major damage                 2026-09-02
    ann      2026-10-05  L1      missing-key     minor damage, same incident  2026-09-02

    """
  options = "--on 2026-10-09 --show privileges --show students"
  policy = school_policy(appeal_within: 14, one_charge_per_check: true)
  expect_run(policy, bad_drop, options, CommandResult { stdout })
}

test "until the worst is diagnosed, the first named of the minor damage counts" with scenarios {
  stdout = """
    Statement for ann on 2026-10-07, leaving out 1 later entry

    Take-home privileges
    Student  Minor   Major   May take home
    ann      1 of 1  0 of 1  any laptop

    Laptops held
    Laptop  From        To
    L1      2026-09-02  now

    Problems
    Found       Laptop  Symptom         Diagnosis     Last sound  Status                        May appeal
    2026-10-05  L1      loose-hinge     minor damage  2026-09-02  counts                        by 2026-10-19
    2026-10-05  L1      cracked-screen  pending       2026-09-02  awaits diagnosis              no
    2026-10-05  L1      missing-key     minor damage  2026-09-02  same incident as loose-hinge  by 2026-10-19

    """
  options = "--on 2026-10-07 --student ann"
  policy = school_policy(appeal_within: 14, one_charge_per_check: true)
  expect_run(policy, bad_drop, options, CommandResult { stdout })
}

test "when the worst turns out to be a defect, the next counts" with scenarios {
  log = "{bad_drop}\n2026-10-12 diagnose L1 cracked-screen defect found 2026-10-05"
  stdout = """
    Standing on 2026-10-12

    Take-home privileges
    Student  Minor   Major   May take home
    ann      1 of 1  0 of 1  any laptop

    Students' damage records
    Student  Found       Laptop  Symptom      Diagnosis                    Last sound
    ann      2026-10-05  L1      loose-hinge  minor damage                 2026-09-02
    ann      2026-10-05  L1      missing-key  minor damage, same incident  2026-09-02

    Laptops' fault records
    Laptop  Found       Symptom         Diagnosis  Repaired  Put down to
    L1      2026-10-05  cracked-screen  defect     no        the device

    """
  options = "--on 2026-10-12 --show privileges --show students --show devices"
  policy = school_policy(appeal_within: 14, one_charge_per_check: true)
  expect_run(policy, log, options, CommandResult { stdout })
}

test "separate checks count separately, and a problem belongs to the one that first found it"
    with scenarios {
  log = """
    {light_drop}
    2026-11-02 check L1 missing-key loose-hinge scratched-lid
    2026-11-02 check L1 missing-key loose-hinge scratched-lid cracked-screen dead-battery
    2026-11-02 diagnose L1 scratched-lid minor-damage
    2026-11-02 diagnose L1 cracked-screen minor-damage
    """
  stdout = """
    Standing on 2026-11-03

    Take-home privileges
    Student  Minor   Major   May take home
    ann      3 of 1  0 of 0  nothing (over allowance until 2027-05-01)

    Students' damage records
    Student  Found       Laptop  Symptom         Diagnosis                    Last sound
    ann      2026-10-05  L1      missing-key     minor damage                 2026-09-02
    ann      2026-10-05  L1      loose-hinge     minor damage, same incident  2026-09-02
    ann      2026-11-02  L1      scratched-lid   minor damage                 2026-10-05
    ann      2026-11-02  L1      cracked-screen  minor damage                 2026-11-02
    ann      2026-11-02  L1      dead-battery    pending                      2026-11-02

    """
  options = "--on 2026-11-03 --show privileges --show students"
  policy = school_policy(appeal_within: 14, one_charge_per_check: true)
  expect_run(policy, log, options, CommandResult { stdout })
}

test "when the minor damage that counted is waived, the other counts" with scenarios {
  log = "{light_drop}\n2026-10-07 waive L1 missing-key found 2026-10-05"
  stdout = """
    Statement for ann on 2026-10-08

    Take-home privileges
    Student  Minor   Major   May take home
    ann      1 of 1  0 of 0  own laptop

    Laptops held
    Laptop  From        To
    L1      2026-09-02  now

    Problems
    Found       Laptop  Symptom      Diagnosis     Last sound  Status                   May appeal
    2026-10-05  L1      missing-key  minor damage  2026-09-02  waived                   no
    2026-10-05  L1      loose-hinge  minor damage  2026-09-02  counts until 2027-04-03  by 2026-10-20

    """
  options = "--on 2026-10-08 --student ann"
  policy = school_policy(appeal_within: 14, one_charge_per_check: true)
  expect_run(policy, log, options, CommandResult { stdout })
}

test "a row that's under appeal keeps just that mark" with scenarios {
  log = "{light_drop}\n2026-10-07 appeal L1 loose-hinge found 2026-10-05"
  stdout = """
    Standing on 2026-10-08

    Take-home privileges
    Student  Minor   Major   May take home
    ann      1 of 1  0 of 0  own laptop

    Students' damage records
    Student  Found       Laptop  Symptom      Diagnosis                   Last sound
    ann      2026-10-05  L1      missing-key  minor damage                2026-09-02
    ann      2026-10-05  L1      loose-hinge  minor damage, under appeal  2026-09-02

    Open appeals
    Student  Appealed    Found       Laptop  Symptom      Diagnosis     If denied
    ann      2026-10-07  2026-10-05  L1      loose-hinge  minor damage  within allowance

    """
  options = "--on 2026-10-08 --show privileges --show students --show appeals"
  policy = school_policy(appeal_within: 14, one_charge_per_check: true)
  expect_run(policy, log, options, CommandResult { stdout })
}

test "the mark outlasts a denied appeal, the student's leaving and the damage's lapse"
    with scenarios {
  log = """
    {light_drop}
    2026-10-07 appeal L1 loose-hinge found 2026-10-05
    2026-10-08 deny L1 loose-hinge found 2026-10-05
    2026-10-09 move L1 shelf
    2026-10-09 leave ann
    """
  stdout = """
    Standing on 2028-01-01

    Students' damage records
    Student  Found       Laptop  Symptom      Diagnosis                    Last sound
    ann      2026-10-05  L1      missing-key  minor damage                 2026-09-02
    ann      2026-10-05  L1      loose-hinge  minor damage, same incident  2026-09-02

    """
  policy = school_policy(appeal_within: 14, one_charge_per_check: true)
  expect_run(policy, log, "--on 2028-01-01 --show students", CommandResult { stdout })
}

test "a statement says lapsed before it says same incident" with scenarios {
  stdout = """
    Statement for ann on 2027-04-03

    Take-home privileges
    Student  Minor   Major   May take home
    ann      0 of 1  0 of 0  own laptop

    Laptops held
    Laptop  From        To
    L1      2026-09-02  now

    Problems
    Found       Laptop  Symptom      Diagnosis     Last sound  Status  May appeal
    2026-10-05  L1      missing-key  minor damage  2026-09-02  lapsed  no
    2026-10-05  L1      loose-hinge  minor damage  2026-09-02  lapsed  no

    """
  options = "--on 2027-04-03 --student ann"
  policy = school_policy(appeal_within: 14, one_charge_per_check: true)
  expect_run(policy, light_drop, options, CommandResult { stdout })
}

test "damage that comes to count in place of the worst can still be appealed" with scenarios {
  stdout = """
    Statement for ann on 2026-11-01

    Take-home privileges
    Student  Minor   Major   May take home
    ann      2 of 1  0 of 0  nothing (over allowance until 2027-03-09)

    Laptops held
    Laptop  From        To
    L1      2026-09-02  now

    Problems
    Found       Laptop  Symptom         Diagnosis     Last sound  Status                        May appeal
    2026-09-10  L1      missing-key     minor damage  2026-09-02  counts until 2027-03-09       no
    2026-10-05  L1      cracked-screen  defect        -           the device's                  no
    2026-10-05  L1      loose-hinge     minor damage  2026-09-10  counts until 2027-04-03       by 2026-11-15
    2026-10-05  L1      scratched-lid   minor damage  2026-09-10  same incident as loose-hinge  by 2026-11-15

    """
  policy = school_policy(appeal_within: 14, one_charge_per_check: true)
  options = "--on 2026-11-01 --student ann"
  expect_run(policy, screen_becomes_defect, options, CommandResult { stdout })
}

test "repeating a diagnosis gives no more time to appeal its check's other damage" with scenarios {
  log = """
    {screen_becomes_defect}
    2026-11-10 diagnose L1 cracked-screen defect found 2026-10-05
    2026-11-15 appeal L1 loose-hinge found 2026-10-05
    2026-11-16 appeal L1 scratched-lid found 2026-10-05
    """
  expected = refused(1, "log:15: scratched-lid on L1 had to be appealed by 2026-11-15")
  policy = school_policy(appeal_within: 14, one_charge_per_check: true)
  expect_run(policy, log, "--on 2026-12-01 --show privileges", expected)
}

test "minor damage doesn't count in place of waived major damage" with scenarios {
  log = """
    2026-09-01 enroll ann year9
    2026-09-01 add L1 regular shelf
    2026-09-02 handout L1 ann
    2026-09-02 check L1 ok
    2026-10-05 check L1 loose-hinge cracked-screen
    2026-10-05 diagnose L1 cracked-screen major-damage
    2026-10-06 waive L1 cracked-screen found 2026-10-05
    2026-10-07 diagnose L1 loose-hinge minor-damage
    """
  stdout = """
    Statement for ann on 2026-10-08

    Take-home privileges
    Student  Minor   Major   May take home
    ann      0 of 1  0 of 0  own laptop

    Laptops held
    Laptop  From        To
    L1      2026-09-02  now

    Problems
    Found       Laptop  Symptom         Diagnosis     Last sound  Status                           May appeal
    2026-10-05  L1      loose-hinge     minor damage  2026-09-02  same incident as cracked-screen  by 2026-10-21
    2026-10-05  L1      cracked-screen  major damage  2026-09-02  waived                           no

    """
  policy = school_policy(retire_after: 2, appeal_within: 14, one_charge_per_check: true)
  options = "--on 2026-10-08 --student ann"
  expect_run(policy, log, options, CommandResult { stdout })
}
