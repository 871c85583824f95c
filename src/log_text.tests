import ./fixtures { day, sample_policy }
import ./standing { Standing }

fn event(line: Str) -> Event { parse_event(line.words().list()) }

expect event("enroll ann upper") == :enroll("ann", "upper")
expect event("leave ann") == :leave("ann")
expect event("add X1 loaner shelf") == :add("X1", :loaner, "shelf")
expect event("handout L1 ann") == :hand_out("L1", "ann")
expect event("lend X1 ann due 2026-09-09") == :lend("X1", "ann", day(9))
expect event("swap L1 X1 bench due 2026-09-09") == :swap("L1", "X1", "bench", day(9))
expect event("extend X1 due 2026-09-09") == :extend("X1", day(9))
expect event("move L1 shelf") == :move("L1", "shelf")
expect event("check L1 ok") == :check("L1", [])
expect event("check L1 crack battery") == :check("L1", ["crack", "battery"])
expect event("diagnose L1 crack minor-damage") == :diagnose("L1", "crack", none, :damage(:minor))

expect event("diagnose L1 crack wear found 2026-09-02")
  == :diagnose("L1", "crack", Found { on: day(2) }, :wear)

expect event("diagnose L1 crack wear found 2026-09-02 number 3")
  == :diagnose("L1", "crack", Found { on: day(2), number: 3 }, :wear)

expect event("diagnose L1 crack wear found 2026-09-02 number one") fails Mistake { .. }
expect event("repair L1 crack") == :repair("L1", "crack")
expect event("retire L1") == :retire("L1")
expect event("appeal L1 crack found 2026-09-02") == :appeal("L1", "crack", Found { on: day(2) })
expect event("deny L1 crack found 2026-09-02") == :deny("L1", "crack", Found { on: day(2) })

expect event("waive L1 crack found 2026-09-02 number 2")
  == :waive("L1", "crack", Found { on: day(2), number: 2 })

// A symptom that was lost from the check at a handout would later be charged to the student.
test "a check keeps every symptom that it lists" (numbers: List<u8>) {
  symptoms = numbers.map(number => "symptom{number}") + ["crack"]
  expect event("check L1 {symptoms.join(" ")}") == :check("L1", symptoms)
}

const start = """
  2026-09-01 add L1 regular shelf
  2026-09-02 move L1 bench
  2026-09-03 move L1 shelf
  """

test "a replay stops at the end of its day" {
  replayed = replay(sample_policy(), start, day(2))
  expect replayed.school.holder_of("L1") == :place("bench") and replayed.later_entries == 1
  expect replay(sample_policy(), start, day(0)).school.assets.is_empty()
  expect replay(sample_policy(), start, day(3)).later_entries == 0
}

fn bad_line(text: Str, until: Date) -> lines.BadLine? {
  _ = replay(sample_policy(), text, until) catch bad { return bad }
  none
}

test "a bad entry is reported with its line, even if it's after the day" {
  (line, message) = each(
    ("2026-09-31 retire L1", "expected a date as YYYY-MM-DD, and found 2026-09-31"),
    ("2026-09-04 check L1", "expected DATE check LAPTOP ok|SYMPTOM..."),
    ("2026-09-04 check L1 ok crack", "the policy has no symptom ok"),
    ("2026-09-04 add L2 spare shelf", "expected DATE add LAPTOP regular|loaner PLACE"),
    ("2026-09-04 handout L1 ann", "ann isn't enrolled"),
    ("2026-09-01 retire L1", "entries go in date order, and the one before is dated 2026-09-03"),
  )
  expect bad_line("{start}\n{line}", day(each(2, 9))) == lines.BadLine { number: 4, message }
}

expect bad_line("2026-09-01", day(1)) is some(bad) and bad.message.starts_with("expected one of")

// Ann has L1, whose battery was a defect and is repaired. L2 is retired, and X1 is on the shelf.
const in_term = """
  2026-09-01 enroll ann upper
  2026-09-01 add L1 regular shelf
  2026-09-01 add L2 regular shelf
  2026-09-01 add X1 loaner shelf
  2026-09-01 retire L2
  2026-09-01 handout L1 ann
  2026-09-01 check L1 battery
  2026-09-01 diagnose L1 battery defect
  2026-09-01 repair L1 battery
  """

test "a refusal says what's wrong, and names the right laptop and student" {
  (entry, message) = each(
    ("enroll bo middle", "the policy has no group middle"),
    ("move L1 roof", "the policy has no place roof"),
    ("add L1 regular shelf", "L1 has already been added"),
    ("leave ann", "ann still has L1, so move it to a place first"),
    ("handout L2 ann", "L2 is retired"),
    ("handout X1 ann", "X1 is a loaner, so lend it with a due date"),
    ("swap L2 X1 bench due 2026-09-09", "no student has L2"),
    ("extend L1 due 2026-09-09", "L1 isn't on loan"),
    ("lend X1 ann due 2026-09-01", "the due date 2026-09-01 is before this entry"),
    ("repair L1 battery", "no check has found battery on L1 that isn't yet repaired"),
    ("diagnose L1 battery wear found 2026-09-02", "battery wasn't newly found on L1 on 2026-09-02"),
    (
      "diagnose L1 battery defect found 2026-09-01 number 2",
      "no battery that was newly found on L1 on 2026-09-01 is number 2",
    ),
    (
      "diagnose L1 battery wear",
      "L1 has no open battery that awaits diagnosis; for an earlier one, add: found DATE",
    ),
    (
      "diagnose L1 battery major-damage found 2026-09-01",
      "battery on L1 was diagnosed as a defect, which is final",
    ),
  )
  expect bad_line("{in_term}\n2026-09-02 {entry}", day(2)) == lines.BadLine { number: 10, message }
}

// Ann is blamed for a battery, and the check after its repair finds it again on the same day.
const found_twice = """
  2026-09-01 enroll ann upper
  2026-09-01 add L1 regular shelf
  2026-09-01 handout L1 ann
  2026-09-01 check L1 ok
  2026-09-05 check L1 battery
  2026-09-05 diagnose L1 battery major-damage
  2026-09-05 repair L1 battery
  2026-09-05 check L1 battery
  """

test "a defect clears the student, even if its symptom came back on the day it was found" {
  text = "{found_twice}\n2026-09-08 diagnose L1 battery defect found 2026-09-05 number 1"
  answer = Standing.of(replay(sample_policy(), text, day(8)).school, day(8))
  expect answer.findings.map(finding => finding.diagnosis) == [:defect, none]
  expect not answer.privileges[0].is_suspended
}

test "a diagnosis that could be about either of two problems is refused" {
  text = "{found_twice}\n2026-09-08 diagnose L1 battery defect found 2026-09-05"
  expect bad_line(text, day(8)) == lines.BadLine {
    number: 9,
    message: "battery was newly found on L1 more than once that day; for the first, add: number 1",
  }
}

test "an appeal, a denial or a waiver that's refused says why" {
  first = "L1 battery found 2026-09-05 number 1"
  cases: List<(List<Text>, Text)> = [
    (["appeal L1 battery"], "expected DATE appeal LAPTOP SYMPTOM found DATE [number N]"),
    (["waive {first} now"], "expected DATE waive LAPTOP SYMPTOM found DATE [number N]"),
    (["deny L2 battery found 2026-09-05"], "L2 hasn't been added"),
    (["waive L1 lid found 2026-09-05"], "the policy has no symptom lid"),
    (["appeal L1 battery found 2026-09-04"], "battery wasn't newly found on L1 on 2026-09-04"),
    (
      ["waive L1 battery found 2026-09-05"],
      "battery was newly found on L1 more than once that day; for the first, add: number 1",
    ),
    (
      ["appeal L1 battery found 2026-09-05 number 2"],
      "battery on L1 isn't diagnosed damage on a student's record",
    ),
    (["deny {first}"], "battery on L1 isn't under appeal"),
    (["appeal {first}", "appeal {first}"], "battery on L1 is already under appeal"),
    (["appeal {first}", "waive {first}", "deny {first}"], "battery on L1 is already waived"),
    (
      ["appeal {first}", "deny {first}", "appeal {first}"],
      "battery on L1 had an appeal denied, and its diagnosis hasn't changed since",
    ),
  ]
  for (entries, message) in cases {
    text = found_twice + entries.map(entry => "\n2026-09-08 {entry}").join("")
    expect bad_line(text, day(8)) == lines.BadLine { number: 8 + entries.size, message }
  }
}

test "a log whose lines end in CR alone isn't taken for one long comment" {
  text = "# September\r2026-09-01 add L1 regular shelf\r"
  expect replay(sample_policy(), text, day(1)).school.holder_of("L1") == :place("shelf")
}
