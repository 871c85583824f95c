// The command, which reads a policy and a log and prints the standing. The library is the other
// modules, and uses no ports.
import cli
import io
import system
import time { Date }
import zone
import ./lines { BadLine }
import ./log_text { Replay }
import ./policy_text
import ./report { Section }
import ./standing { Standing }

// Replays a school's laptop log, and prints where its students and machines stand.
data Options {
  policy: cli.File,
  log: cli.File,
  on: Date?,            // report as of the end of this day, and not today
  show: List<Section>,  // print just this section
}

Options is cli.Cli {
  policy as "POLICY", log as "LOG", on as "--on DATE", show as "--show"
}

type Failure = bad_input(Text) | no_input(Text) | lost_output(Text)

fn local_today() -> Date fails Failure {
  local = zone.local(system.time_zone()) catch e { fail :no_input("{e}") }
  local.to_local(Clock.now()).date
}

fn read(file: cli.File) -> Text fails Failure {
  io.read_text(file.path()) catch e { fail :no_input("{e.unquoted()}") }
}

fn load(options: Options, today: Date) -> Replay fails Failure {
  policy_source = read(options.policy)
  log_source = read(options.log)
  policy = policy_text.parse(policy_source) catch e {
    fail :bad_input(match e {
      BadLine(line) => "{options.policy}:{line.number}: {line.message}"
      policy_text.NoRetirementRule(_) => "{options.policy}: there's no retire-after line"
    })
  }

  log_text.replay(policy, log_source, today) catch line {
    fail :bad_input("{options.log}:{line.number}: {line.message}")
  }
}

fn run(options: Options) fails Failure {
  today = options.on else local_today()
  replay = load(options, today)
  standing = Standing.of(replay.school, today)

  var text = "Standing on {today}"
  if replay.later_entries > 0 {
    text.add(", leaving out {replay.later_entries.with_noun("later entry", "later entries")}")
  }

  text.add("\n")
  for section in Section.all {
    if options.show.is_empty() or options.show.has(section) {
      text.add("\n{report.section_text(standing, section)}")
    }
  }

  io.with_stdout(add => add(text)) catch e { fail :lost_output("the output is incomplete: {e}") }
}

fn report_error(exit_code: u8, message: Str) -> u8 {
  io.report(exit_code, "laptops: {system.unquoted_line(message)}")
}

fn main() -> u8 {
  options = cli.read<Options>("laptops") catch e { return cli.report(e) }
  run(options) catch failure {
    return match failure {
      :bad_input(message) => report_error(1, message)
      :no_input(message) => report_error(2, message)
      :lost_output(message) => report_error(3, message)
    }
  }

  0
}
