// These tests run the real main on a simulated machine.
import server/scenarios { CommandResult, run_command, write_file }
import ./fixtures { day }

const example_policy: [u8] = embed "../example/policy.txt"
const example_log: [u8] = embed "../example/log.txt"
const example_report: [u8] = embed "../example/report.txt"

fn with_tool(scene: fn()) {
  files: [(Str, [u8]); 2] = [("policy", example_policy), ("log", example_log)]
  scenarios.run(main, autostart: false, files: files, scene)
}

fn expect_run(policy: Str, log: Str, options: Str, expected: CommandResult) {
  with_tool(() => {
    write_file("policy", policy)
    write_file("log", log)
    expect run_command("policy log {options}") == expected
  })
}

fn refused(exit_code: u8, message: Str) -> CommandResult {
  CommandResult { exit_code, stderr: "laptops: {message}\n" }
}

// Years 8 to 10 differ only in how long their damage counts.
fn school_policy(
  retire_after: Int = 1,
  appeal_within: Int? = none,
  one_charge_per_check: Bool = false,
) -> Text {
  var text = """
    retire-after {retire_after}
    group year7   minor 2 major 1 home nothing
    group year8   minor 1 major 0 home own-laptop
    group year9   minor 1 major 0 home own-laptop for 180 days
    group year10  minor 1 major 0 home own-laptop for 60 days
    group year11  minor 2 major 1 home any-laptop for 365 days
    group year12  minor 1 major 1 home any-laptop
    stock shelf
    aside bench
    symptoms cracked-screen scratched-lid dead-battery loose-hinge missing-key
    """
  if appeal_within is some(days) { text.add("\nappeal-within {days} days") }
  if one_charge_per_check { text.add("\none-charge-per-check") }
  text
}

test "the example's whole report" with scenarios {
  with_tool(() => {
    expect run_command("policy log --on 2026-11-20")
      == CommandResult { stdout: example_report.utf8_lossy() }
  })
}

test "some sections, for an earlier day" with scenarios {
  with_tool(() => {
    expect run_command("policy log --on 2026-11-09 --show retire --show loaners").stdout == """
      Standing on 2026-11-09, leaving out 8 later entries

      Loaners
      Laptop  Student  Due         Due back now
      X1      bo       2026-11-16  no

      Machines to retire: none

      """
  })
}

test "bad input prints no report, and says where it is" with scenarios {
  with_tool(() => {
    write_file("empty", "")
    write_file("typo", "\nretire-after x")
    write_file("early", "# September\n2026-09-01 handout L1 ann")
    expect run_command("empty log") == refused(1, "empty: there's no retire-after line")
    expect run_command("typo log")
      == refused(1, "typo:2: expected a whole number from 1 up, and found x")
    expect run_command("policy early") == refused(1, "early:2: L1 hasn't been added")
    expect run_command("policy x") == refused(2, "x: no such file or folder")
    expect run_command("policy log --on 2026-02-30").exit_code == 2
    expect run_command("policy empty").exit_code == 0
  })
}

// Changes one byte of the example's policy or log, or cuts it off there.
test "damaged input is read or refused, with no panic" (in_log: Bool, at: u16, byte: u8?) {
  var policy = copy example_policy, log = copy example_log
  edit damaged = if in_log { log } else { policy }
  index = Int(at) % damaged.size
  if byte is some(new) { damaged[index] = new } else { damaged.truncate(index) }

  parsed = policy_text.parse(policy.utf8_lossy()) catch _ { return }
  replay = log_text.replay(parsed, log.utf8_lossy(), day(90)) catch _ { return }
  standing = Standing.of(replay.school, day(90))
  for section in Section.all {
    expect report.section_text(standing, section).starts_with(section.title)
  }
}

const passed_on = "went unrepaired to another student, so its diagnosis can't be made harsher; "
  + "log worse damage as another symptom, or else correct the earlier line"

test "a student isn't suspended for what the next one did" with scenarios {
  log = """
    2026-09-01 enroll ann year8
    2026-09-01 enroll bo year8
    2026-09-01 add L1 regular shelf
    2026-09-02 handout L1 ann
    2026-09-02 check L1 ok
    2026-09-10 check L1 cracked-screen
    2026-09-10 diagnose L1 cracked-screen minor-damage
    2026-09-10 move L1 shelf
    2026-09-11 handout L1 bo
    2026-09-11 check L1 cracked-screen
    2026-10-01 check L1 cracked-screen
    2026-10-01 diagnose L1 cracked-screen major-damage found 2026-09-10
    """
  expected = refused(1, "log:12: cracked-screen on L1 {passed_on}")
  expect_run(school_policy(), log, "--on 2026-10-02", expected)
}

test "a loaner's wear can't become damage after the next loan, even once repaired" with scenarios {
  log = """
    2026-09-01 enroll ann year8
    2026-09-01 enroll bo year8
    2026-09-01 add L1 regular shelf
    2026-09-01 add X1 loaner shelf
    2026-09-02 handout L1 bo
    2026-09-02 lend X1 ann due 2026-09-10
    2026-09-02 check X1 ok
    2026-09-10 check X1 loose-hinge
    2026-09-10 diagnose X1 loose-hinge wear
    2026-09-10 move X1 shelf
    2026-09-11 swap L1 X1 bench due 2026-09-20
    2026-09-20 move X1 bench
    2026-09-20 repair X1 loose-hinge
    2026-09-20 diagnose X1 loose-hinge minor-damage found 2026-09-10
    """
  expected = refused(1, "log:14: loose-hinge on X1 {passed_on}")
  expect_run(school_policy(), log, "--on 2026-10-02", expected)
}

// L1 was repaired before Zed got it, L2 went back to Bo, and L3's damage is the device's. L4's
// diagnoses are milder than before, and L5's is its first.
test "other late diagnoses are accepted" with scenarios {
  log = """
    2026-09-01 enroll ann year8
    2026-09-01 enroll bo year8
    2026-09-01 enroll cy year8
    2026-09-01 enroll di year8
    2026-09-01 enroll ed year8
    2026-09-01 enroll zed year8
    2026-09-01 add L1 regular shelf
    2026-09-01 add L2 regular shelf
    2026-09-01 add L3 regular shelf
    2026-09-01 add L4 regular shelf
    2026-09-01 add L5 regular shelf
    2026-09-02 handout L1 ann
    2026-09-02 check L1 ok
    2026-09-02 handout L2 bo
    2026-09-02 check L2 ok
    2026-09-02 handout L3 cy
    2026-09-02 check L3 cracked-screen
    2026-09-02 diagnose L3 cracked-screen minor-damage
    2026-09-02 handout L4 di
    2026-09-02 check L4 ok
    2026-09-02 handout L5 ed
    2026-09-02 check L5 ok
    2026-09-10 check L1 cracked-screen
    2026-09-10 diagnose L1 cracked-screen minor-damage
    2026-09-10 move L1 bench
    2026-09-10 repair L1 cracked-screen
    2026-09-10 check L2 cracked-screen
    2026-09-10 diagnose L2 cracked-screen minor-damage
    2026-09-10 move L2 bench
    2026-09-10 move L3 shelf
    2026-09-10 check L4 cracked-screen dead-battery
    2026-09-10 diagnose L4 cracked-screen major-damage
    2026-09-10 diagnose L4 dead-battery minor-damage
    2026-09-10 move L4 shelf
    2026-09-10 check L5 cracked-screen
    2026-09-10 move L5 shelf
    2026-09-11 handout L1 zed
    2026-09-11 handout L2 bo
    2026-09-11 handout L3 zed
    2026-09-11 handout L4 zed
    2026-09-11 handout L5 zed
    2026-10-01 diagnose L1 cracked-screen major-damage found 2026-09-10
    2026-10-01 diagnose L2 cracked-screen major-damage found 2026-09-10
    2026-10-01 diagnose L3 cracked-screen major-damage found 2026-09-02
    2026-10-01 diagnose L4 cracked-screen minor-damage found 2026-09-10
    2026-10-01 diagnose L4 dead-battery defect found 2026-09-10
    2026-10-01 diagnose L5 cracked-screen minor-damage
    """
  stdout = """
    Standing on 2026-10-02

    Take-home privileges
    Student  Minor   Major   May take home
    ann      0 of 1  1 of 0  nothing (over allowance)
    bo       0 of 1  1 of 0  nothing (over allowance)
    cy       0 of 1  0 of 0  own laptop
    di       1 of 1  0 of 0  own laptop
    ed       1 of 1  0 of 0  own laptop
    zed      0 of 1  0 of 0  own laptop

    Students' damage records
    Student  Found       Laptop  Symptom         Diagnosis     Last sound
    ann      2026-09-10  L1      cracked-screen  major damage  2026-09-02
    bo       2026-09-10  L2      cracked-screen  major damage  2026-09-02
    di       2026-09-10  L4      cracked-screen  minor damage  2026-09-02
    ed       2026-09-10  L5      cracked-screen  minor damage  2026-09-02

    Laptops' fault records
    Laptop  Found       Symptom         Diagnosis     Repaired  Put down to
    L3      2026-09-02  cracked-screen  major damage  no        the device (no earlier check)
    L4      2026-09-10  dead-battery    defect        no        the device

    """
  options = "--on 2026-10-02 --show privileges --show students --show devices"
  expect_run(school_policy(), log, options, CommandResult { stdout })
}

test "a student with a dead machine is offered a loan, or keeps a working one" with scenarios {
  log = """
    2026-09-01 enroll ann year8
    2026-09-01 enroll bo year8
    2026-09-01 enroll cy year8
    2026-09-01 add L1 regular shelf
    2026-09-01 add L2 regular shelf
    2026-09-01 add L3 regular shelf
    2026-09-01 add X1 loaner shelf
    2026-09-01 add X2 loaner shelf
    2026-09-01 add X3 loaner shelf
    2026-09-01 add X4 loaner shelf
    2026-09-02 handout L1 ann
    2026-09-02 handout L2 bo
    2026-09-02 handout L3 cy
    2026-10-01 check L1 dead-battery
    2026-10-01 check L2 dead-battery
    2026-10-01 diagnose L2 dead-battery defect
    2026-10-01 lend X1 bo due 2026-10-20
    2026-10-01 swap L3 X2 bench due 2026-10-20
    2026-10-02 check X2 dead-battery
    """
  stdout = """
    Standing on 2026-10-02

    Loaners
    Laptop  Student  Due         Due back now
    X1      bo       2026-10-20  no
    X2      cy       2026-10-20  yes, it needs work

    Who gets what next
    Student  Gets
    ann      X3 on loan
    cy       X4 on loan
    bo       still needs their loaner

    """
  options = "--on 2026-10-02 --show loaners --show next"
  expect_run(school_policy(), log, options, CommandResult { stdout })
}

test "major damage calls for a loan, but not wear, minor damage or a repaired defect"
    with scenarios {
  log = """
    2026-09-01 enroll ann year8
    2026-09-01 enroll bo year8
    2026-09-01 enroll cy year8
    2026-09-01 add L1 regular shelf
    2026-09-01 add L2 regular shelf
    2026-09-01 add L3 regular shelf
    2026-09-01 add L4 regular shelf
    2026-09-02 handout L1 ann
    2026-09-02 handout L2 bo
    2026-09-02 handout L3 cy
    2026-10-01 check L1 cracked-screen loose-hinge
    2026-10-01 diagnose L1 cracked-screen minor-damage
    2026-10-01 diagnose L1 loose-hinge wear
    2026-10-01 check L2 dead-battery
    2026-10-01 diagnose L2 dead-battery defect
    2026-10-01 repair L2 dead-battery
    2026-10-01 check L3 cracked-screen
    2026-10-01 diagnose L3 cracked-screen major-damage
    """
  stdout = """
    Standing on 2026-10-02

    Who gets what next
    Student  Gets
    cy       L4 on loan

    """
  expect_run(school_policy(), log, "--on 2026-10-02 --show next", CommandResult { stdout })
}

test "a loaner is due back because it needs work only if there's no other reason" with scenarios {
  log = """
    2026-09-01 enroll ann year8
    2026-09-01 enroll bo year8
    2026-09-01 enroll cy year8
    2026-09-01 enroll di year8
    2026-09-01 enroll ed year8
    2026-09-01 add L1 regular shelf
    2026-09-01 add L2 regular shelf
    2026-09-01 add X1 loaner shelf
    2026-09-01 add X2 loaner shelf
    2026-09-01 add X3 loaner shelf
    2026-09-01 add X4 loaner shelf
    2026-09-01 add X5 loaner shelf
    2026-09-02 handout L1 ann
    2026-09-02 handout L2 bo
    2026-09-02 check X4 dead-battery
    2026-09-02 diagnose X4 dead-battery defect
    2026-09-02 repair X4 dead-battery
    2026-09-20 lend X1 ann due 2026-10-20
    2026-09-20 swap L2 X2 shelf due 2026-10-20
    2026-09-20 lend X3 cy due 2026-10-01
    2026-09-20 lend X4 di due 2026-10-20
    2026-09-20 lend X5 ed due 2026-10-20
    2026-10-02 check X1 dead-battery
    2026-10-02 check X2 dead-battery
    2026-10-02 check X3 dead-battery
    2026-10-02 check X4 dead-battery
    2026-10-02 check X5 dead-battery
    2026-10-02 diagnose X4 dead-battery defect
    """
  stdout = """
    Standing on 2026-10-02

    Loaners
    Laptop  Student  Due         Due back now
    X3      cy       2026-10-01  yes, overdue
    X1      ann      2026-10-20  yes, they have their own
    X2      bo       2026-10-20  yes, a laptop is ready for them
    X4      di       2026-10-20  yes, it's due to retire
    X5      ed       2026-10-20  yes, it needs work

    Who gets what next
    Student  Gets
    cy       waits, as nothing is free
    di       waits, as nothing is free
    ed       waits, as nothing is free
    bo       L2, their own, back

    """
  options = "--on 2026-10-02 --show loaners --show next"
  expect_run(school_policy(), log, options, CommandResult { stdout })
}

test "a student with nothing gets the spare before one whose laptop is due to retire"
    with scenarios {
  log = """
    2026-09-01 enroll ann year8
    2026-09-01 enroll cy year8
    2026-09-01 add L1 regular shelf
    2026-09-01 add L2 regular shelf
    2026-09-01 add X1 loaner shelf
    2026-09-02 handout L1 cy
    2026-09-02 lend X1 ann due 2026-10-20
    2026-09-10 check L1 loose-hinge
    2026-09-10 diagnose L1 loose-hinge defect
    2026-09-10 repair L1 loose-hinge
    2026-09-20 enroll bo year8
    2026-10-01 check L1 loose-hinge
    2026-10-01 diagnose L1 loose-hinge defect
    2026-10-01 repair L1 loose-hinge
    """
  stdout = """
    Standing on 2026-10-02

    Who gets what next
    Student  Gets
    bo       L2 as their own
    cy       waits, as nothing is free
    ann      still needs their loaner

    """
  expect_run(school_policy(), log, "--on 2026-10-02 --show next", CommandResult { stdout })
}

const smashed_screen = """
  2026-09-01 enroll ann year10
  2026-09-01 add L1 regular shelf
  2026-09-02 handout L1 ann
  2026-09-02 check L1 ok
  2026-10-01 check L1 cracked-screen
  2026-10-01 move L1 shelf
  2026-10-03 diagnose L1 cracked-screen major-damage
  """

test "repeating a diagnosis gives no more time to appeal" with scenarios {
  log = """
    {smashed_screen}
    2026-10-10 diagnose L1 cracked-screen major-damage found 2026-10-01
    2026-10-14 appeal L1 cracked-screen found 2026-10-01
    """
  message = "log:9: cracked-screen on L1 had to be appealed by 2026-10-13"
  policy = school_policy(appeal_within: 10)
  expect_run(policy, log, "--on 2026-10-15", refused(1, message))
}

test "a denied appeal can't be made again" with scenarios {
  log = """
    {smashed_screen}
    2026-10-04 appeal L1 cracked-screen found 2026-10-01
    2026-10-05 deny L1 cracked-screen found 2026-10-01
    2026-10-06 appeal L1 cracked-screen found 2026-10-01
    """
  message =
    "log:10: cracked-screen on L1 had an appeal denied, and its diagnosis hasn't changed " + "since"

  policy = school_policy(appeal_within: 10)
  expect_run(policy, log, "--on 2026-10-15", refused(1, message))
}

test "the device's damage can't be waived" with scenarios {
  log = """
    2026-09-01 enroll ann year10
    2026-09-01 add L1 regular shelf
    2026-09-02 handout L1 ann
    2026-09-02 check L1 scratched-lid
    2026-09-02 diagnose L1 scratched-lid minor-damage
    2026-09-03 waive L1 scratched-lid found 2026-09-02
    """
  message = "log:6: scratched-lid on L1 isn't diagnosed damage on a student's record"
  policy = school_policy(appeal_within: 10)
  expect_run(policy, log, "--on 2026-09-03", refused(1, message))
}

test "a waiver ends the suspension, and the laptop still needs work" with scenarios {
  log = """
    {smashed_screen}
    2026-10-13 appeal L1 cracked-screen found 2026-10-01
    2026-10-15 waive L1 cracked-screen found 2026-10-01
    """
  stdout = """
    Standing on 2026-10-15

    Take-home privileges
    Student  Minor   Major   May take home
    ann      0 of 1  0 of 0  own laptop

    Loaners: none

    Machines to retire: none

    Who gets what next
    Student  Gets
    ann      waits, as nothing is free

    Checks to do: none

    Students' damage records
    Student  Found       Laptop  Symptom         Diagnosis             Last sound
    ann      2026-10-01  L1      cracked-screen  major damage, waived  2026-09-02

    Laptops' fault records: none

    Inventory
    Laptop  Where     Condition   Defects  Repeat faults
    L1      at shelf  needs work  0        0

    Open appeals: none

    """
  policy = school_policy(appeal_within: 10)
  expect_run(policy, log, "--on 2026-10-15", CommandResult { stdout })
}

test "open appeals are listed oldest first, with what each denial would mean" with scenarios {
  log = """
    2026-09-01 enroll ann year10
    2026-09-01 enroll bo year10
    2026-09-01 enroll cy year10
    2026-09-01 enroll di year10
    2026-09-01 add L1 regular shelf
    2026-09-01 add L2 regular shelf
    2026-09-01 add L3 regular shelf
    2026-09-01 add L4 regular shelf
    2026-09-02 handout L1 ann
    2026-09-02 check L1 ok
    2026-09-02 handout L2 bo
    2026-09-02 check L2 ok
    2026-09-02 handout L3 cy
    2026-09-02 check L3 ok
    2026-09-02 handout L4 di
    2026-09-02 check L4 ok
    2026-10-01 check L1 loose-hinge scratched-lid
    2026-10-01 diagnose L1 loose-hinge minor-damage
    2026-10-01 diagnose L1 scratched-lid minor-damage
    2026-10-01 check L2 cracked-screen
    2026-10-01 diagnose L2 cracked-screen minor-damage
    2026-10-01 check L3 cracked-screen
    2026-10-01 diagnose L3 cracked-screen major-damage
    2026-10-01 check L4 missing-key cracked-screen
    2026-10-01 diagnose L4 missing-key minor-damage
    2026-10-01 diagnose L4 cracked-screen major-damage
    2026-10-02 move L3 bench
    2026-10-02 leave cy
    2026-10-02 appeal L2 cracked-screen found 2026-10-01
    2026-10-05 appeal L3 cracked-screen found 2026-10-01
    2026-10-05 appeal L1 scratched-lid found 2026-10-01
    2026-10-05 appeal L1 loose-hinge found 2026-10-01 number 1
    2026-10-05 appeal L4 missing-key found 2026-10-01
    2026-10-05 appeal L4 cracked-screen found 2026-10-01
    2026-10-06 diagnose L2 cracked-screen major-damage found 2026-10-01
    2026-10-06 diagnose L4 missing-key wear found 2026-10-01
    2026-10-20 deny L4 cracked-screen found 2026-10-01
    """
  stdout = """
    Standing on 2026-10-20

    Take-home privileges
    Student  Minor   Major   May take home
    ann      0 of 1  0 of 0  own laptop
    bo       0 of 1  0 of 0  own laptop
    di       0 of 1  1 of 0  nothing (over allowance until 2026-11-30)

    Students' damage records
    Student  Found       Laptop  Symptom         Diagnosis                   Last sound
    ann      2026-10-01  L1      loose-hinge     minor damage, under appeal  2026-09-02
    ann      2026-10-01  L1      scratched-lid   minor damage, under appeal  2026-09-02
    bo       2026-10-01  L2      cracked-screen  major damage, under appeal  2026-09-02
    cy       2026-10-01  L3      cracked-screen  major damage, under appeal  2026-09-02
    di       2026-10-01  L4      cracked-screen  major damage                2026-09-02

    Open appeals
    Student  Appealed    Found       Laptop  Symptom         Diagnosis     If denied
    bo       2026-10-02  2026-10-01  L2      cracked-screen  major damage  over allowance
    ann      2026-10-05  2026-10-01  L1      loose-hinge     minor damage  within allowance
    ann      2026-10-05  2026-10-01  L1      scratched-lid   minor damage  within allowance
    cy       2026-10-05  2026-10-01  L3      cracked-screen  major damage  has left

    """
  options = "--on 2026-10-20 --show privileges --show students --show appeals"
  policy = school_policy(appeal_within: 10)
  expect_run(policy, log, options, CommandResult { stdout })
}

test "a statement gives each problem's status, and leaves out the next borrower" with scenarios {
  log = """
    2026-09-01 enroll ann year10
    2026-09-01 enroll bo year10
    2026-09-01 add L1 regular shelf
    2026-09-01 add X1 loaner shelf
    2026-09-02 handout L1 ann
    2026-09-02 check L1 scratched-lid
    2026-09-02 diagnose L1 scratched-lid minor-damage
    2026-09-10 check L1 missing-key scratched-lid
    2026-09-10 diagnose L1 missing-key minor-damage
    2026-10-20 check L1 dead-battery missing-key scratched-lid
    2026-10-20 swap L1 X1 bench due 2026-11-05
    2026-10-20 check X1 ok
    2026-10-21 diagnose L1 dead-battery defect
    2026-11-02 repair L1 dead-battery
    2026-11-05 check X1 loose-hinge scratched-lid cracked-screen
    2026-11-05 move X1 shelf
    2026-11-05 handout L1 ann
    2026-11-05 check L1 missing-key scratched-lid
    2026-11-06 diagnose X1 loose-hinge minor-damage
    2026-11-06 diagnose X1 scratched-lid minor-damage
    2026-11-06 diagnose X1 cracked-screen minor-damage
    2026-11-06 waive X1 scratched-lid found 2026-11-05
    2026-11-06 lend X1 bo due 2026-11-30
    2026-11-06 check X1 loose-hinge scratched-lid cracked-screen
    2026-11-09 appeal X1 cracked-screen found 2026-11-05
    2026-11-09 check X1 loose-hinge missing-key scratched-lid cracked-screen
    2026-11-09 diagnose X1 missing-key minor-damage
    2026-11-09 check L1 loose-hinge missing-key scratched-lid
    2026-11-12 deny X1 cracked-screen found 2026-11-05
    """
  stdout = """
    Statement for ann on 2026-11-09, leaving out 1 later entry

    Take-home privileges
    Student  Minor   Major   May take home
    ann      1 of 1  0 of 0  own laptop

    Laptops held
    Laptop  From        To
    L1      2026-09-02  2026-10-20
    X1      2026-10-20  2026-11-05
    L1      2026-11-05  now

    Problems
    Found       Laptop  Symptom         Diagnosis     Last sound  Status                   May appeal
    2026-09-02  L1      scratched-lid   minor damage  -           the device's             no
    2026-09-10  L1      missing-key     minor damage  2026-09-02  lapsed                   no
    2026-10-20  L1      dead-battery    defect        -           the device's             no
    2026-11-05  X1      loose-hinge     minor damage  2026-10-20  counts until 2027-01-04  by 2026-11-16
    2026-11-05  X1      scratched-lid   minor damage  2026-10-20  waived                   no
    2026-11-05  X1      cracked-screen  minor damage  2026-10-20  under appeal             no
    2026-11-09  L1      loose-hinge     pending       2026-11-05  awaits diagnosis         no

    """
  policy = school_policy(appeal_within: 10)
  expect_run(policy, log, "--on 2026-11-09 --student ann", CommandResult { stdout })
}

test "a statement has no dates where damage counts for good and no appeal is late" with scenarios {
  log = """
    2026-09-01 enroll cy year12
    2026-09-01 add L1 regular shelf
    2026-09-02 handout L1 cy
    2026-09-02 check L1 ok
    2026-10-01 check L1 loose-hinge cracked-screen
    2026-10-01 diagnose L1 loose-hinge minor-damage
    2026-10-01 diagnose L1 cracked-screen major-damage
    2026-10-02 waive L1 loose-hinge found 2026-10-01
    2026-10-03 diagnose L1 loose-hinge wear found 2026-10-01
    2026-10-04 diagnose L1 loose-hinge major-damage found 2026-10-01
    2026-12-01 appeal L1 cracked-screen found 2026-10-01
    2026-12-02 deny L1 cracked-screen found 2026-10-01
    2026-12-03 diagnose L1 cracked-screen minor-damage found 2026-10-01
    """
  stdout = """
    Statement for cy on 2026-12-20

    Take-home privileges
    Student  Minor   Major   May take home
    cy       1 of 1  0 of 1  any laptop

    Laptops held
    Laptop  From        To
    L1      2026-09-02  now

    Problems
    Found       Laptop  Symptom         Diagnosis     Last sound  Status  May appeal
    2026-10-01  L1      loose-hinge     major damage  2026-09-02  waived  no
    2026-10-01  L1      cracked-screen  minor damage  2026-09-02  counts  yes

    """
  expect_run(school_policy(), log, "--on 2026-12-20 --student cy", CommandResult { stdout })
}

test "a student who enrolls later has no statement yet" with scenarios {
  log = "{smashed_screen}\n2026-10-20 enroll zed year10"
  expected = refused(2, "zed isn't enrolled on 2026-10-15")
  policy = school_policy(appeal_within: 10)
  expect_run(policy, log, "--on 2026-10-15 --student zed", expected)
}

test "a statement has no sections to choose from" with scenarios {
  with_tool(() => {
    ran = run_command("policy log --on 2026-11-20 --student ann --show privileges")
    expect ran.exit_code == 2 and ran.stdout == ""
    expect ran.stderr.contains("--student can't be used with --show")
  })
}

test "the statement of a student who has held nothing" with scenarios {
  with_tool(() => {
    expect run_command("policy log --on 2026-11-20 --student di").stdout == """
      Statement for di on 2026-11-20

      Take-home privileges
      Student  Minor   Major   May take home
      di       0 of 2  0 of 1  nothing

      Laptops held: none

      Problems: none

      """
  })
}

test "the appeal in README.md" with scenarios {
  (verb, row) = each(
    ("waive", "ann      0 of 1  0 of 0  own laptop"),
    ("deny", "ann      0 of 1  1 of 0  nothing (over allowance until 2027-05-11)"),
  )
  with_tool(() => {
    expect run_command("policy log --on 2026-11-20 --student ann").stdout == """
      Statement for ann on 2026-11-20

      Take-home privileges
      Student  Minor   Major   May take home
      ann      0 of 1  1 of 0  nothing (over allowance until 2027-05-11)

      Laptops held
      Laptop  From        To
      L1      2026-09-02  2026-11-12
      X2      2026-11-12  now

      Problems
      Found       Laptop  Symptom         Diagnosis     Last sound  Status                   May appeal
      2026-11-12  L1      cracked-screen  major damage  2026-09-02  counts until 2027-05-11  by 2026-12-01

      """
    write_file(
      "log",
      """
        {example_log.utf8_lossy()}
        2026-11-23 appeal L1 cracked-screen found 2026-11-12
        2026-11-25 {verb} L1 cracked-screen found 2026-11-12
        """,
    )
    expect run_command("policy log --on 2026-11-23 --show appeals").stdout == """
      Standing on 2026-11-23, leaving out 1 later entry

      Open appeals
      Student  Appealed    Found       Laptop  Symptom         Diagnosis     If denied
      ann      2026-11-23  2026-11-12  L1      cracked-screen  major damage  over allowance

      """
    expect run_command("policy log --on 2026-11-25").stdout.lines().has(row)
  })
}

const bad_drop = """
  2026-09-01 enroll ann year12
  2026-09-01 add L1 regular shelf
  2026-09-02 handout L1 ann
  2026-09-02 check L1 ok
  2026-10-05 check L1 loose-hinge cracked-screen missing-key
  2026-10-05 diagnose L1 missing-key minor-damage
  2026-10-05 diagnose L1 loose-hinge minor-damage
  2026-10-08 diagnose L1 cracked-screen major-damage
  """

const light_drop = """
  2026-09-01 enroll ann year9
  2026-09-01 add L1 regular shelf
  2026-09-02 handout L1 ann
  2026-09-02 check L1 ok
  2026-10-05 check L1 missing-key loose-hinge
  2026-10-05 diagnose L1 loose-hinge minor-damage
  2026-10-06 diagnose L1 missing-key minor-damage
  """

test "only the worst of what one check finds counts, and the rest is marked" with scenarios {
  stdout = """
    Standing on 2026-10-09

    Take-home privileges
    Student  Minor   Major   May take home
    ann      0 of 1  1 of 1  any laptop

    Students' damage records
    Student  Found       Laptop  Symptom         Diagnosis                    Last sound
    ann      2026-10-05  L1      loose-hinge     minor damage, same incident  2026-09-02
    ann      2026-10-05  L1      cracked-screen  major damage                 2026-09-02
    ann      2026-10-05  L1      missing-key     minor damage, same incident  2026-09-02

    """
  options = "--on 2026-10-09 --show privileges --show students"
  policy = school_policy(appeal_within: 14, one_charge_per_check: true)
  expect_run(policy, bad_drop, options, CommandResult { stdout })
}

test "until the worst is diagnosed, the first named of the minor damage counts" with scenarios {
  stdout = """
    Statement for ann on 2026-10-07, leaving out 1 later entry

    Take-home privileges
    Student  Minor   Major   May take home
    ann      1 of 1  0 of 1  any laptop

    Laptops held
    Laptop  From        To
    L1      2026-09-02  now

    Problems
    Found       Laptop  Symptom         Diagnosis     Last sound  Status                        May appeal
    2026-10-05  L1      loose-hinge     minor damage  2026-09-02  counts                        by 2026-10-19
    2026-10-05  L1      cracked-screen  pending       2026-09-02  awaits diagnosis              no
    2026-10-05  L1      missing-key     minor damage  2026-09-02  same incident as loose-hinge  by 2026-10-19

    """
  options = "--on 2026-10-07 --student ann"
  policy = school_policy(appeal_within: 14, one_charge_per_check: true)
  expect_run(policy, bad_drop, options, CommandResult { stdout })
}

test "when the worst turns out to be a defect, the next counts" with scenarios {
  log = "{bad_drop}\n2026-10-12 diagnose L1 cracked-screen defect found 2026-10-05"
  stdout = """
    Standing on 2026-10-12

    Take-home privileges
    Student  Minor   Major   May take home
    ann      1 of 1  0 of 1  any laptop

    Students' damage records
    Student  Found       Laptop  Symptom      Diagnosis                    Last sound
    ann      2026-10-05  L1      loose-hinge  minor damage                 2026-09-02
    ann      2026-10-05  L1      missing-key  minor damage, same incident  2026-09-02

    Laptops' fault records
    Laptop  Found       Symptom         Diagnosis  Repaired  Put down to
    L1      2026-10-05  cracked-screen  defect     no        the device

    """
  options = "--on 2026-10-12 --show privileges --show students --show devices"
  policy = school_policy(appeal_within: 14, one_charge_per_check: true)
  expect_run(policy, log, options, CommandResult { stdout })
}

test "separate checks count separately, and a problem belongs to the one that first found it"
    with scenarios {
  log = """
    {light_drop}
    2026-11-02 check L1 missing-key loose-hinge scratched-lid
    2026-11-02 check L1 missing-key loose-hinge scratched-lid cracked-screen dead-battery
    2026-11-02 diagnose L1 scratched-lid minor-damage
    2026-11-02 diagnose L1 cracked-screen minor-damage
    """
  stdout = """
    Standing on 2026-11-03

    Take-home privileges
    Student  Minor   Major   May take home
    ann      3 of 1  0 of 0  nothing (over allowance until 2027-05-01)

    Students' damage records
    Student  Found       Laptop  Symptom         Diagnosis                    Last sound
    ann      2026-10-05  L1      missing-key     minor damage                 2026-09-02
    ann      2026-10-05  L1      loose-hinge     minor damage, same incident  2026-09-02
    ann      2026-11-02  L1      scratched-lid   minor damage                 2026-10-05
    ann      2026-11-02  L1      cracked-screen  minor damage                 2026-11-02
    ann      2026-11-02  L1      dead-battery    pending                      2026-11-02

    """
  options = "--on 2026-11-03 --show privileges --show students"
  policy = school_policy(appeal_within: 14, one_charge_per_check: true)
  expect_run(policy, log, options, CommandResult { stdout })
}

test "a row that's under appeal keeps just that mark" with scenarios {
  log = "{light_drop}\n2026-10-07 appeal L1 loose-hinge found 2026-10-05"
  stdout = """
    Standing on 2026-10-08

    Take-home privileges
    Student  Minor   Major   May take home
    ann      1 of 1  0 of 0  own laptop

    Students' damage records
    Student  Found       Laptop  Symptom      Diagnosis                   Last sound
    ann      2026-10-05  L1      missing-key  minor damage                2026-09-02
    ann      2026-10-05  L1      loose-hinge  minor damage, under appeal  2026-09-02

    Open appeals
    Student  Appealed    Found       Laptop  Symptom      Diagnosis     If denied
    ann      2026-10-07  2026-10-05  L1      loose-hinge  minor damage  within allowance

    """
  options = "--on 2026-10-08 --show privileges --show students --show appeals"
  policy = school_policy(appeal_within: 14, one_charge_per_check: true)
  expect_run(policy, log, options, CommandResult { stdout })
}

test "when the minor damage that counted is waived, the other counts" with scenarios {
  log = "{light_drop}\n2026-10-07 waive L1 missing-key found 2026-10-05"
  stdout = """
    Statement for ann on 2026-10-08

    Take-home privileges
    Student  Minor   Major   May take home
    ann      1 of 1  0 of 0  own laptop

    Laptops held
    Laptop  From        To
    L1      2026-09-02  now

    Problems
    Found       Laptop  Symptom      Diagnosis     Last sound  Status                   May appeal
    2026-10-05  L1      missing-key  minor damage  2026-09-02  waived                   no
    2026-10-05  L1      loose-hinge  minor damage  2026-09-02  counts until 2027-04-03  by 2026-10-20

    """
  options = "--on 2026-10-08 --student ann"
  policy = school_policy(appeal_within: 14, one_charge_per_check: true)
  expect_run(policy, log, options, CommandResult { stdout })
}

test "a statement says lapsed before it says same incident" with scenarios {
  stdout = """
    Statement for ann on 2027-04-03

    Take-home privileges
    Student  Minor   Major   May take home
    ann      0 of 1  0 of 0  own laptop

    Laptops held
    Laptop  From        To
    L1      2026-09-02  now

    Problems
    Found       Laptop  Symptom      Diagnosis     Last sound  Status  May appeal
    2026-10-05  L1      missing-key  minor damage  2026-09-02  lapsed  no
    2026-10-05  L1      loose-hinge  minor damage  2026-09-02  lapsed  no

    """
  options = "--on 2027-04-03 --student ann"
  policy = school_policy(appeal_within: 14, one_charge_per_check: true)
  expect_run(policy, light_drop, options, CommandResult { stdout })
}

test "one-charge-per-check can't be given twice" with scenarios {
  policy = school_policy(appeal_within: 14, one_charge_per_check: true) + "\none-charge-per-check"
  expected = refused(1, "policy:13: one-charge-per-check is given twice")
  expect_run(policy, light_drop, "--on 2026-10-08 --show privileges", expected)
}

test "the mark outlasts a denied appeal, the student's leaving and the damage's lapse"
    with scenarios {
  log = """
    {light_drop}
    2026-10-07 appeal L1 loose-hinge found 2026-10-05
    2026-10-08 deny L1 loose-hinge found 2026-10-05
    2026-10-09 move L1 shelf
    2026-10-09 leave ann
    """
  stdout = """
    Standing on 2028-01-01

    Students' damage records
    Student  Found       Laptop  Symptom      Diagnosis                    Last sound
    ann      2026-10-05  L1      missing-key  minor damage                 2026-09-02
    ann      2026-10-05  L1      loose-hinge  minor damage, same incident  2026-09-02

    """
  policy = school_policy(appeal_within: 14, one_charge_per_check: true)
  expect_run(policy, log, "--on 2028-01-01 --show students", CommandResult { stdout })
}

const sound_with_ann = """
  2026-09-01 enroll ann year9
  2026-09-01 enroll bo year9
  2026-09-01 add L1 regular shelf
  2026-09-02 handout L1 ann
  2026-09-02 check L1 ok
  """

test "a student isn't suspended when her undiagnosed symptom comes back in other hands"
    with scenarios {
  log = """
    {sound_with_ann}
    2026-10-05 check L1 cracked-screen
    2026-10-06 check L1 ok
    2026-10-06 move L1 shelf
    2026-10-07 handout L1 bo
    2026-10-07 check L1 ok
    2026-11-07 check L1 cracked-screen
    2026-11-07 diagnose L1 cracked-screen major-damage
    """
  message = "log:12: cracked-screen on L1 came back after a check left it out; if the earlier "
    + "problem is meant, add: found DATE, or else insert the missing repair"

  policy = school_policy(appeal_within: 14)
  expect_run(policy, log, "--on 2026-12-01 --show privileges", refused(1, message))
}

test "a student isn't suspended by the verdict on the last one's repaired screen" with scenarios {
  log = """
    {sound_with_ann}
    2026-10-05 check L1 cracked-screen
    2026-10-05 move L1 bench
    2026-10-06 repair L1 cracked-screen
    2026-10-07 handout L1 bo
    2026-10-07 check L1 ok
    2026-11-07 check L1 cracked-screen
    2026-11-08 diagnose L1 cracked-screen major-damage
    """
  message = "log:12: an earlier cracked-screen on L1 also awaits diagnosis; to say which is meant, "
    + "add: found DATE"

  policy = school_policy(appeal_within: 14)
  expect_run(policy, log, "--on 2026-12-01 --show privileges", refused(1, message))
}

test "a diagnosis needs no date if it's not damage, or just one appearance awaits it"
    with scenarios {
  log = """
    {sound_with_ann}
    2026-10-05 check L1 cracked-screen dead-battery missing-key scratched-lid
    2026-10-05 move L1 bench
    2026-10-06 repair L1 cracked-screen
    2026-10-07 handout L1 bo
    2026-10-07 check L1 ok
    2026-11-07 check L1 cracked-screen dead-battery scratched-lid
    2026-11-08 diagnose L1 cracked-screen major-damage found 2026-10-05
    2026-11-08 diagnose L1 cracked-screen minor-damage
    2026-11-08 diagnose L1 dead-battery defect
    2026-11-08 diagnose L1 missing-key minor-damage
    2026-11-08 diagnose L1 scratched-lid minor-damage found 2026-10-05
    """
  stdout = """
    Standing on 2026-12-01

    Take-home privileges
    Student  Minor   Major   May take home
    ann      2 of 1  1 of 0  nothing (over allowance until 2027-04-03)
    bo       1 of 1  0 of 0  own laptop

    Students' damage records
    Student  Found       Laptop  Symptom         Diagnosis     Last sound
    ann      2026-10-05  L1      cracked-screen  major damage  2026-09-02
    ann      2026-10-05  L1      missing-key     minor damage  2026-09-02
    ann      2026-10-05  L1      scratched-lid   minor damage  2026-09-02
    bo       2026-11-07  L1      cracked-screen  minor damage  2026-10-07

    Laptops' fault records
    Laptop  Found       Symptom       Diagnosis  Repaired  Put down to
    L1      2026-10-05  dead-battery  defect     no        the device

    """
  options = "--on 2026-12-01 --show privileges --show students --show devices"
  policy = school_policy(appeal_within: 14)
  expect_run(policy, log, options, CommandResult { stdout })
}

test "a suspension that has ended doesn't come back in a group where damage counts for longer"
    with scenarios {
  log = """
    {sound_with_ann}
    2026-10-05 check L1 missing-key loose-hinge scratched-lid
    2026-10-05 diagnose L1 missing-key minor-damage
    2026-10-05 diagnose L1 loose-hinge minor-damage
    2026-10-05 diagnose L1 scratched-lid minor-damage
    2027-09-01 enroll ann year11
    """
  stdout = """
    Statement for ann on 2027-09-01

    Take-home privileges
    Student  Minor   Major   May take home
    ann      0 of 2  0 of 1  any laptop

    Laptops held
    Laptop  From        To
    L1      2026-09-02  now

    Problems
    Found       Laptop  Symptom        Diagnosis     Last sound  Status  May appeal
    2026-10-05  L1      missing-key    minor damage  2026-09-02  lapsed  no
    2026-10-05  L1      loose-hinge    minor damage  2026-09-02  lapsed  no
    2026-10-05  L1      scratched-lid  minor damage  2026-09-02  lapsed  no

    """
  policy = school_policy(appeal_within: 14)
  expect_run(policy, log, "--on 2027-09-01 --student ann", CommandResult { stdout })
}

// Ann moves on the last day that hers counts, and Bo on the next. Cy's lapses after he has left,
// and Di's is diagnosed after she has moved.
test "just the damage that's too old on the day of an enroll stays lapsed" with scenarios {
  log = """
    2026-09-01 enroll ann year9
    2026-09-01 add L1 regular shelf
    2026-09-01 handout L1 ann
    2026-09-01 check L1 ok
    2026-09-01 enroll bo year9
    2026-09-01 add L2 regular shelf
    2026-09-01 handout L2 bo
    2026-09-01 check L2 ok
    2026-09-01 enroll cy year9
    2026-09-01 add L3 regular shelf
    2026-09-01 handout L3 cy
    2026-09-01 check L3 ok
    2026-09-01 enroll di year9
    2026-09-01 add L4 regular shelf
    2026-09-01 handout L4 di
    2026-09-01 check L4 ok
    2026-10-05 check L1 missing-key
    2026-10-05 check L2 missing-key
    2026-10-05 check L3 missing-key
    2026-10-05 check L4 missing-key
    2026-10-05 diagnose L1 missing-key minor-damage
    2026-10-05 diagnose L2 missing-key minor-damage
    2026-10-05 diagnose L3 missing-key minor-damage
    2026-12-01 move L3 shelf
    2026-12-01 leave cy
    2027-04-02 enroll ann year11
    2027-04-03 enroll bo year11
    2027-05-01 enroll cy year7
    2027-05-01 enroll di year11
    2027-05-02 diagnose L4 missing-key minor-damage
    2027-05-03 enroll bo year7
    """
  stdout = """
    Standing on 2027-06-01

    Take-home privileges
    Student  Minor   Major   May take home
    ann      1 of 2  0 of 1  any laptop
    bo       0 of 2  0 of 1  nothing
    cy       0 of 2  0 of 1  nothing
    di       0 of 2  0 of 1  any laptop

    """
  policy = school_policy(appeal_within: 14)
  expect_run(policy, log, "--on 2027-06-01 --show privileges", CommandResult { stdout })
}

const screen_becomes_defect = """
  {sound_with_ann}
  2026-09-10 check L1 missing-key
  2026-09-10 diagnose L1 missing-key minor-damage
  2026-10-05 check L1 cracked-screen loose-hinge scratched-lid missing-key
  2026-10-05 diagnose L1 cracked-screen major-damage
  2026-10-05 diagnose L1 loose-hinge minor-damage
  2026-10-05 diagnose L1 scratched-lid minor-damage
  2026-11-01 diagnose L1 cracked-screen defect found 2026-10-05
  """

test "damage that comes to count in place of the worst can still be appealed" with scenarios {
  stdout = """
    Statement for ann on 2026-11-01

    Take-home privileges
    Student  Minor   Major   May take home
    ann      2 of 1  0 of 0  nothing (over allowance until 2027-03-09)

    Laptops held
    Laptop  From        To
    L1      2026-09-02  now

    Problems
    Found       Laptop  Symptom         Diagnosis     Last sound  Status                        May appeal
    2026-09-10  L1      missing-key     minor damage  2026-09-02  counts until 2027-03-09       no
    2026-10-05  L1      cracked-screen  defect        -           the device's                  no
    2026-10-05  L1      loose-hinge     minor damage  2026-09-10  counts until 2027-04-03       by 2026-11-15
    2026-10-05  L1      scratched-lid   minor damage  2026-09-10  same incident as loose-hinge  by 2026-11-15

    """
  policy = school_policy(appeal_within: 14, one_charge_per_check: true)
  options = "--on 2026-11-01 --student ann"
  expect_run(policy, screen_becomes_defect, options, CommandResult { stdout })
}

test "repeating a diagnosis gives no more time to appeal its check's other damage" with scenarios {
  log = """
    {screen_becomes_defect}
    2026-11-10 diagnose L1 cracked-screen defect found 2026-10-05
    2026-11-15 appeal L1 loose-hinge found 2026-10-05
    2026-11-16 appeal L1 scratched-lid found 2026-10-05
    """
  expected = refused(1, "log:15: scratched-lid on L1 had to be appealed by 2026-11-15")
  policy = school_policy(appeal_within: 14, one_charge_per_check: true)
  expect_run(policy, log, "--on 2026-12-01 --show privileges", expected)
}

test "a soft line break after a comment doesn't hide a waiver" with scenarios {
  log = """
    {sound_with_ann}
    2026-10-05 check L1 cracked-screen
    2026-10-05 diagnose L1 cracked-screen major-damage
    # Knocked off her desk.\u{2028}2026-10-06 waive L1 cracked-screen found 2026-10-05
    """
  message = "log:8: this line has a line separator (U+2028); use an ordinary line break"
  policy = school_policy(appeal_within: 14)
  expect_run(policy, log, "--on 2026-12-01 --show privileges", refused(1, message))
}
