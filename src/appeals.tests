import ./fixtures { appeal_crack, day, incident, log, school_with_crack }
import ./school { School }
import ./standing { Standing }

fn outcomes(school: School, on: Int) -> List<IfDenied> {
  Standing.of(school, day(on)).appeals.map(appeal => appeal.if_denied)
}

test "an appeal stays open once its damage has lapsed, when a denial would cost nothing" {
  var school = school_with_crack(:damage(:major))
  school.apply(day(3), appeal_crack)
  expect outcomes(school, 11) == [:over_allowance]
  expect outcomes(school, 12) == [:within_allowance]
}

test "a student who is over the other allowance would still be over it" {
  var school = school_with_crack(:damage(:minor))
  school.apply(day(3), appeal_crack)
  expect outcomes(school, 3) == [:within_allowance]

  log(edit school, 5, incident("L1", "battery", :damage(:major)))
  expect outcomes(school, each(5, 14)) == [:over_allowance]
}

test "a student who rejoins is judged by their new group" {
  var school = school_with_crack(:damage(:minor))
  log(edit school, 3, [appeal_crack, :move("L1", "shelf"), :leave("ann")])
  expect outcomes(school, 3) == [:has_left]

  school.apply(day(4), :enroll("ann", "lower"))
  expect outcomes(school, 4) == [:over_allowance]
}
