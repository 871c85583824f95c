// These tests run the real main on a simulated machine.
import server/scenarios { CommandResult, run_command, write_file }
import ./fixtures { day }

const example_policy: [u8] = embed "../example/policy.txt"
const example_log: [u8] = embed "../example/log.txt"
const example_report: [u8] = embed "../example/report.txt"

fn with_tool(scene: fn()) {
  files: [(Str, [u8]); 2] = [("policy", example_policy), ("log", example_log)]
  scenarios.run(main, autostart: false, files: files, scene)
}

test "the example's whole report" with scenarios {
  with_tool(() => {
    expect run_command("policy log --on 2026-11-20")
      == CommandResult { stdout: example_report.utf8_lossy() }
  })
}

test "some sections, for an earlier day" with scenarios {
  with_tool(() => {
    expect run_command("policy log --on 2026-11-09 --show retire --show loaners").stdout == """
      Standing on 2026-11-09, leaving out 8 later entries

      Loaners
      Laptop  Student  Due         Due back now
      X1      bo       2026-11-16  no

      Machines to retire: none

      """
  })
}

fn refused(exit_code: u8, message: Str) -> CommandResult {
  CommandResult { exit_code, stderr: "laptops: {message}\n" }
}

test "bad input prints no report, and says where it is" with scenarios {
  with_tool(() => {
    write_file("empty", "")
    write_file("typo", "\nretire-after x")
    write_file("early", "# September\n2026-09-01 handout L1 ann")
    expect run_command("empty log") == refused(1, "empty: there's no retire-after line")
    expect run_command("typo log")
      == refused(1, "typo:2: expected a whole number from 1 up, and found x")
    expect run_command("policy early") == refused(1, "early:2: L1 hasn't been added")
    expect run_command("policy x") == refused(2, "x: no such file or folder")
    expect run_command("policy log --on 2026-02-30").exit_code == 2
    expect run_command("policy empty").exit_code == 0
  })
}

// Changes one byte of the example's policy or log, or cuts it off there.
test "damaged input is read or refused, with no panic" (in_log: Bool, at: u16, byte: u8?) {
  var policy = copy example_policy, log = copy example_log
  edit damaged = if in_log { log } else { policy }
  index = Int(at) % damaged.size
  if byte is some(new) { damaged[index] = new } else { damaged.truncate(index) }

  parsed = policy_text.parse(policy.utf8_lossy()) catch _ { return }
  replay = log_text.replay(parsed, log.utf8_lossy(), day(90)) catch _ { return }
  standing = Standing.of(replay.school, day(90))
  for section in Section.all {
    expect report.section_text(standing, section).starts_with(section.title)
  }
}
