// The command, which reads a policy and a log and prints the standing or a statement. The library
// is the other modules, and uses no ports.
import cli
import io
import system
import time { Date }
import zone
import ./lines { BadLine }
import ./log_text { Replay }
import ./policy_text
import ./report { Section }
import ./standing { Standing }
import ./statement { Statement }

// Replays a school's laptop log, and prints where its students and machines stand.
data Options {
  policy: cli.File,
  log: cli.File,
  on: Date?,            // report as of the end of this day, and not today
  show: List<Section>,  // print just this section
  student: Text?,       // print this student's statement in place of the report
} where student is none or show.is_empty(), "--student can't be used with --show"

Options is cli.Cli {
  policy as "POLICY", log as "LOG", on as "--on DATE", show as "--show", student as "--student NAME"
}

type Failure = bad_input(Text) | bad_option(Text) | no_input(Text) | lost_output(Text)

fn local_today() -> Date fails Failure {
  local = zone.local(system.time_zone()) catch e { fail :no_input("{e}") }
  local.to_local(Clock.now()).date
}

fn read(file: cli.File) -> Text fails Failure {
  io.read_text(file.path()) catch e { fail :no_input("{e.unquoted()}") }
}

fn load(options: Options, today: Date) -> Replay fails Failure {
  policy_source = read(options.policy)
  log_source = read(options.log)
  policy = policy_text.parse(policy_source) catch e {
    fail :bad_input(match e {
      BadLine(line) => "{options.policy}:{line.number}: {line.message}"
      policy_text.NoRetirementRule(_) => "{options.policy}: there's no retire-after line"
    })
  }

  log_text.replay(policy, log_source, today) catch line {
    fail :bad_input("{options.log}:{line.number}: {line.message}")
  }
}

fn heading(title: Str, today: Date, later_entries: Size) -> Text {
  var text = "{title} on {today}"
  if later_entries > 0 {
    text.add(", leaving out {later_entries.with_noun("later entry", "later entries")}")
  }

  text + "\n"
}

fn standing_page(replay: Replay, show: [Section], today: Date) -> Text {
  standing = Standing.of(replay.school, today)
  var text = heading("Standing", today, replay.later_entries)
  for section in Section.all {
    if show.is_empty() or show.has(section) {
      text.add("\n{report.section_text(standing, section)}")
    }
  }

  text
}

fn statement_page(replay: Replay, student: Str, today: Date) -> Text fails Failure {
  statement = Statement.of(replay.school, student, today)
    else fail :bad_option("{student} isn't enrolled on {today}")

  top = heading("Statement for {student}", today, replay.later_entries)
  "{top}\n{report.statement_text(statement)}"
}

fn run(options: Options) fails Failure {
  today = options.on else local_today()
  replay = load(options, today)
  text = match options.student {
    some(student) => statement_page(replay, student, today)
    none => standing_page(replay, options.show, today)
  }

  io.with_stdout(add => add(text)) catch e { fail :lost_output("the output is incomplete: {e}") }
}

fn report_error(exit_code: u8, message: Str) -> u8 {
  io.report(exit_code, "laptops: {system.unquoted_line(message)}")
}

fn main() -> u8 {
  options = cli.read<Options>("laptops") catch e { return cli.report(e) }
  run(options) catch failure {
    return match failure {
      :bad_input(message) => report_error(1, message)
      :bad_option(message) | :no_input(message) => report_error(2, message)
      :lost_output(message) => report_error(3, message)
    }
  }

  0
}
