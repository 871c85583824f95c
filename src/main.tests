// These tests run the real main on a simulated machine, for its options, its input and README.md's
// examples. The tests of each rule are in command/, and use the helpers here.
import server/scenarios { CommandResult, run_command, write_file }
import ./fixtures { day }

const example_policy: [u8] = embed "../example/policy.txt"
const example_log: [u8] = embed "../example/log.txt"
const example_report: [u8] = embed "../example/report.txt"

pub fn with_tool(scene: fn()) {
  files: [(Str, [u8]); 2] = [("policy", example_policy), ("log", example_log)]
  scenarios.run(main, autostart: false, files: files, scene)
}

pub fn expect_run(policy: Str, log: Str, options: Str, expected: CommandResult) {
  with_tool(() => {
    write_file("policy", policy)
    write_file("log", log)
    expect run_command("policy log {options}") == expected
  })
}

pub fn refused(exit_code: u8, message: Str) -> CommandResult {
  CommandResult { exit_code, stderr: "laptops: {message}\n" }
}

// Years 8 to 10 differ only in how long their damage counts.
pub fn school_policy(
  retire_after: Int = 1,
  appeal_within: Int? = none,
  one_charge_per_check: Bool = false,
) -> Text {
  var text = """
    retire-after {retire_after}
    group year7   minor 2 major 1 home nothing
    group year8   minor 1 major 0 home own-laptop
    group year9   minor 1 major 0 home own-laptop for 180 days
    group year10  minor 1 major 0 home own-laptop for 60 days
    group year11  minor 2 major 1 home any-laptop for 365 days
    group year12  minor 1 major 1 home any-laptop
    group visitor minor 0 major 0 home nothing for 7 days
    stock shelf
    aside bench lost
    symptoms cracked-screen scratched-lid dead-battery loose-hinge missing-key
    """
  if appeal_within is some(days) { text.add("\nappeal-within {days} days") }
  if one_charge_per_check { text.add("\none-charge-per-check") }
  text
}

pub const sound_with_ann = """
  2026-09-01 enroll ann year9
  2026-09-01 enroll bo year9
  2026-09-01 add L1 regular shelf
  2026-09-02 handout L1 ann
  2026-09-02 check L1 ok
  """

pub const smashed_screen = """
  2026-09-01 enroll ann year10
  2026-09-01 add L1 regular shelf
  2026-09-02 handout L1 ann
  2026-09-02 check L1 ok
  2026-10-01 check L1 cracked-screen
  2026-10-01 move L1 shelf
  2026-10-03 diagnose L1 cracked-screen major-damage
  """

test "the first report in README.md" with scenarios {
  stdout = """
    Standing on 2026-11-20

    Take-home privileges
    Student  Minor   Major   May take home
    ann      0 of 1  1 of 0  nothing (over allowance until 2027-05-11)
    bo       0 of 1  0 of 0  own laptop
    cy       0 of 2  0 of 1  any laptop
    di       0 of 2  0 of 1  nothing

    Machines to retire
    Laptop  Repeat faults  Where
    L2      1              at bench

    Who gets what next
    Student  Gets
    di       L4 as their own
    cy       waits, as nothing is free
    bo       still needs their loaner
    ann      L1, their own, back

    """
  with_tool(() => {
    expect run_command("policy log --on 2026-11-20 --show privileges --show retire --show next")
      == CommandResult { stdout }
  })
}

test "the example's whole report" with scenarios {
  with_tool(() => {
    expect run_command("policy log --on 2026-11-20")
      == CommandResult { stdout: example_report.utf8_lossy() }
  })
}

test "some sections, for an earlier day" with scenarios {
  with_tool(() => {
    expect run_command("policy log --on 2026-11-09 --show retire --show loaners").stdout == """
      Standing on 2026-11-09, leaving out 8 later entries

      Loaners
      Laptop  Student  Due         Due back now
      X1      bo       2026-11-16  no

      Machines to retire: none

      """
  })
}

test "the appeal in README.md" with scenarios {
  (verb, row) = each(
    ("waive", "ann      0 of 1  0 of 0  own laptop"),
    ("deny", "ann      0 of 1  1 of 0  nothing (over allowance until 2027-05-11)"),
  )
  with_tool(() => {
    expect run_command("policy log --on 2026-11-20 --student ann").stdout == """
      Statement for ann on 2026-11-20

      Take-home privileges
      Student  Minor   Major   May take home
      ann      0 of 1  1 of 0  nothing (over allowance until 2027-05-11)

      Laptops held
      Laptop  From        To
      L1      2026-09-02  2026-11-12
      X2      2026-11-12  now

      Problems
      Found       Laptop  Symptom         Diagnosis     Last sound  Status                   May appeal
      2026-11-12  L1      cracked-screen  major damage  2026-09-02  counts until 2027-05-11  by 2026-12-01

      """
    write_file(
      "log",
      """
        {example_log.utf8_lossy()}
        2026-11-23 appeal L1 cracked-screen found 2026-11-12
        2026-11-25 {verb} L1 cracked-screen found 2026-11-12
        """,
    )
    expect run_command("policy log --on 2026-11-23 --show appeals").stdout == """
      Standing on 2026-11-23, leaving out 1 later entry

      Open appeals
      Student  Appealed    Found       Laptop  Symptom         Diagnosis     If denied
      ann      2026-11-23  2026-11-12  L1      cracked-screen  major damage  over allowance

      """
    expect run_command("policy log --on 2026-11-25").stdout.lines().has(row)
  })
}

test "a statement has no sections to choose from" with scenarios {
  with_tool(() => {
    ran = run_command("policy log --on 2026-11-20 --student ann --show privileges")
    expect ran.exit_code == 2 and ran.stdout == ""
    expect ran.stderr.contains("--student can't be used with --show")
  })
}

test "bad input prints no report, and says where it is" with scenarios {
  with_tool(() => {
    write_file("empty", "")
    write_file("typo", "\nretire-after x")
    write_file("early", "# September\n2026-09-01 handout L1 ann")
    expect run_command("empty log") == refused(1, "empty: there's no retire-after line")
    expect run_command("typo log")
      == refused(1, "typo:2: expected a whole number from 1 up, and found x")
    expect run_command("policy early") == refused(1, "early:2: L1 hasn't been added")
    expect run_command("policy x") == refused(2, "x: no such file or folder")
    expect run_command("policy log --on 2026-02-30").exit_code == 2
    expect run_command("policy empty").exit_code == 0
  })
}

test "a log may have a byte-order mark, CR LF, tabs, comments and # in a tag" with scenarios {
  log = [
    "\u{feff}# Autumn term",
    "2026-09-01 enroll ann year9",
    "2026-09-01 add #12 regular shelf",
    "2026-09-02 handout #12 ann",
    "2026-09-02 check #12 ok",
    "",
    "  #2026-10-01 move #12 shelf",
    "2026-10-05 check\t#12  missing-key # cracked-screen",
    "2026-10-05 diagnose #12 missing-key minor-damage",
    "",
  ].join("\r\n")

  stdout = """
    Standing on 2026-10-08

    Students' damage records
    Student  Found       Laptop  Symptom      Diagnosis     Last sound
    ann      2026-10-05  #12     missing-key  minor damage  2026-09-02

    """
  policy = school_policy(retire_after: 2, appeal_within: 14)
  options = "--on 2026-10-08 --show students"
  expect_run(policy, log, options, CommandResult { stdout })
}

test "a soft line break after a comment doesn't hide a waiver" with scenarios {
  log = """
    {sound_with_ann}
    2026-10-05 check L1 cracked-screen
    2026-10-05 diagnose L1 cracked-screen major-damage
    # Knocked off her desk.\u{2028}2026-10-06 waive L1 cracked-screen found 2026-10-05
    """
  message = "log:8: this line has a line separator (U+2028); use an ordinary line break"
  policy = school_policy(appeal_within: 14)
  expect_run(policy, log, "--on 2026-12-01 --show privileges", refused(1, message))
}

// Changes one byte of the example's policy or log, or cuts it off there.
test "damaged input is read or refused, with no panic" (in_log: Bool, at: u16, byte: u8?) {
  var policy = copy example_policy, log = copy example_log
  edit damaged = if in_log { log } else { policy }
  index = Int(at) % damaged.size
  if byte is some(new) { damaged[index] = new } else { damaged.truncate(index) }

  parsed = policy_text.parse(policy.utf8_lossy()) catch _ { return }
  replay = log_text.replay(parsed, log.utf8_lossy(), day(90)) catch _ { return }
  standing = Standing.of(replay.school, day(90))
  for section in Section.all {
    expect report.section_text(standing, section).starts_with(section.title)
  }
}
