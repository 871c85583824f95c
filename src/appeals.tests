import ./fixtures {
  appeal_crack, day, incident, log, on_day_2, sample_school, school_with_crack, school_with_drop,
}
import ./laptop { Found }
import ./school { Event, School }
import ./standing { Standing }

fn outcomes(school: School, on: Int) -> List<IfDenied> {
  Standing.of(school, day(on)).appeals.map(appeal => appeal.if_denied)
}

test "an appeal stays open once its damage has lapsed, when a denial would cost nothing" {
  var school = school_with_crack(:damage(:major))
  school.apply(day(3), appeal_crack)
  expect outcomes(school, 11) == [:over_allowance]
  expect outcomes(school, 12) == [:within_allowance]
}

test "a student who is over the other allowance would still be over it" {
  var school = school_with_crack(:damage(:minor))
  school.apply(day(3), appeal_crack)
  expect outcomes(school, 3) == [:within_allowance]

  log(edit school, 5, incident("L1", "battery", :damage(:major)))
  expect outcomes(school, each(5, 14)) == [:over_allowance]
}

test "a student who rejoins is judged by their new group" {
  var school = school_with_crack(:damage(:minor))
  log(edit school, 3, [appeal_crack, :move("L1", "shelf"), :leave("ann")])
  expect outcomes(school, 3) == [:has_left]

  school.apply(day(4), :enroll("ann", "lower"))
  expect outcomes(school, 4) == [:over_allowance]
}

test "one day's appeals go by student, day found and tag, however they were logged" {
  var school = sample_school()
  log(edit school, 1, [:hand_out("L1", "bo"), :hand_out("L2", "ann"), :lend("X1", "ann", day(9))])
  problems: List<(Int, Text, Text)> = [
    (2, "L1", "crack"),
    (3, "X1", "crack"),
    (4, "X1", "battery"),
    (4, "L2", "crack"),
  ]

  for (on, tag, symptom) in problems {
    log(edit school, on, incident(tag, symptom, :damage(:minor)))
  }

  log(edit school, 5, problems.map(((on, tag, symptom)) => Event.appeal(tag, symptom, Found {
    on: day(on),
  })))

  expect Standing.of(school, day(5)).appeals.map(appeal => "{appeal.tag} {appeal.symptom}")
    == ["X1 crack", "L2 crack", "X1 battery", "L1 crack"]
}

test "a denial adds nothing while damage that's just as severe counts for the same check" {
  var school = school_with_drop([("crack", :damage(:minor)), ("key", :damage(:minor))])
  school.apply(day(3), appeal_crack)
  expect outcomes(school, 3) == [:within_allowance]

  school.apply(day(3), :enroll("ann", "lower"))  // She's over already, as this allows no minor.
  expect outcomes(school, 3) == [:over_allowance]
}

test "when all of a check's damage is under appeal, denying any of the most severe would count" {
  var school = school_with_drop([
    ("crack", :damage(:major)),
    ("key", :damage(:minor)),
    ("lid", :damage(:major)),
  ])
  log(edit school, 3, ["crack", "key", "lid"].map(it => Event.appeal("L1", it, on_day_2)))
  expect outcomes(school, 3) == [:over_allowance, :within_allowance, :over_allowance]

  school.apply(day(3), :enroll("ann", "lower"))
  expect outcomes(school, 3) == [:within_allowance, :within_allowance, :within_allowance]
}
