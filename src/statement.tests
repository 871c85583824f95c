import ./fixtures {
  appeal_crack, day, deny_crack, diagnose_crack, incident, log, on_day_2, sample_policy,
  sample_school, school_with_crack, school_with_drop, used, waive_crack,
}
import ./school { Event }
import ./standing { Standing }

fn for_ann(school: School, on: Int) -> Statement {
  Statement.of(school, "ann", day(on)) else panic("she's enrolled")
}

test "only a student who is enrolled has a statement" {
  var school = sample_school()
  school.apply(day(2), :leave("bo"))
  expect Statement.of(school, each("bo", "Ann", "shelf", ""), day(2)) is none
}

test "periods go by first day, tag and the log's order, and outlast leaving" {
  var school = sample_school()
  log(edit school, 2, [:lend("X1", "ann", day(9)), :hand_out("L2", "ann"), :move("L2", "shelf")])
  log(edit school, 2, [:hand_out("L2", "ann")] + incident("L2", "crack", :wear))
  log(edit school, 3, [:extend("X1", day(12)), :move("L2", "bench"), :hand_out("L2", "bo")])
  log(edit school, 4, [:move("X1", "shelf"), :leave("ann")])
  log(edit school, 5, [:enroll("ann", "lower"), :hand_out("L1", "ann")])
  expect for_ann(school, 5).periods == [
    Period { tag: "L2", from: day(2), to: day(2) },
    Period { tag: "L2", from: day(2), to: day(3) },
    Period { tag: "X1", from: day(2), to: day(4) },
    Period { tag: "L1", from: day(5), to: none },
  ]
}

test "a problem that was first found in other hands is left out, even on the same day" {
  var school = sample_school()
  log(edit school, 2, [:hand_out("L1", "bo"), :check("L1", []), :check("L1", ["crack"])])
  log(edit school, 2, [:move("L1", "shelf"), :hand_out("L1", "ann"), :check("L1", ["crack"])])
  log(edit school, 2, [:move("L1", "shelf"), :check("L1", ["battery"])])
  expect for_ann(school, 2).items == []
}

test "an appeal is allowed on its last day, and damage has lapsed on its own" {
  school = school_with_crack(:damage(:minor), appeal_within_days: 11)
  seen = [11, 12, 13, 14].map(on => for_ann(school, on).items[0])
  expect seen.map(item => item.status) == [:counts(day(12)), :lapsed, :lapsed, :lapsed]
  expect seen.map(item => item.may_appeal) == [:yes(day(13)), :yes(day(13)), :yes(day(13)), :no]
}

test "a day past the end of the calendar never comes" {
  var policy = sample_policy()
  policy.appeal_within_days = Int.max_value()
  policy.groups["upper"].counts_for_days = Int.max_value()
  var school = School.new(policy)
  log(edit school, 1, [:enroll("ann", "upper"), :add("L1", :regular, "shelf")])
  log(edit school, 2, [:hand_out("L1", "ann")] + incident("L1", "crack", :damage(:minor)))
  item = for_ann(school, 2).items[0]
  expect item.status == :counts(none) and item.may_appeal == :yes(none)
}

fn statuses(school: School, on: Int) -> List<Status> {
  for_ann(school, on).items.map(item => item.status)
}

test "of one check's damage, only the first of the most severe counts, and all of it lapses" {
  school = school_with_drop([
    ("key", :damage(:minor)),
    ("lid", :damage(:major)),
    ("crack", :damage(:major)),
  ])
  expect statuses(school, 11) == [:same_incident("lid"), :counts(day(12)), :same_incident("lid")]
  expect used(school, 11) == (0, 1) and for_ann(school, 11).privilege.restored_on == day(12)
  expect statuses(school, 12) == [:lapsed, :lapsed, :lapsed] and used(school, 12) == (0, 0)
}

test "a later check counts separately, even on the same day and for the same symptom" {
  var school = school_with_drop([("crack", :damage(:major)), ("key", :damage(:minor))])
  log(edit school, 2, [
    :repair("L1", "key"),
    :check("L1", ["crack"]),
    :check("L1", ["crack", "key"]),
  ])
  school.apply(day(2), :diagnose("L1", "key", none, :damage(:minor)))
  expect statuses(school, 2) == [:counts(day(12)), :same_incident("crack"), :counts(day(12))]
  expect used(school, 2) == (1, 1)
}

test "the worst follows the present diagnoses, even after another student has had the laptop" {
  var school = school_with_drop([("crack", :damage(:major)), ("key", :damage(:minor))])
  log(edit school, 3, [:move("L1", "shelf"), :enroll("bo", "upper"), :hand_out("L1", "bo")])
  school.apply(day(4), diagnose_crack(each(:defect, :wear)))
  expect statuses(school, 4) == [:on_device, :counts(day(12))] and used(school, 4) == (1, 0)
}

test "when the worst is excused, the next that's just as severe counts" {
  var school = school_with_drop([
    ("crack", :damage(:major)),
    ("key", :damage(:minor)),
    ("lid", :damage(:major)),
  ])
  school.apply(day(3), each(appeal_crack, waive_crack))
  expect statuses(school, 3)[1..] == [:same_incident("lid"), :counts(day(12))]
  expect used(school, 3) == (0, 1)
}

test "excusing major damage doesn't bring in the check's minor damage, which could suspend her" {
  var school = school_with_drop([("key", :damage(:minor)), ("crack", :damage(:major))])
  school.apply(day(3), :enroll("ann", "lower"))  // This allows one major and no minor.
  school.apply(day(3), each(appeal_crack, waive_crack))
  expect statuses(school, 3)[0] == :same_incident("crack") and used(school, 3) == (0, 0)
  expect not for_ann(school, 3).privilege.is_suspended
}

test "nor does it matter if the minor damage is diagnosed after the waiver" {
  var school = school_with_drop([("key", :wear), ("crack", :damage(:major))])
  log(edit school, 3, [waive_crack, :diagnose("L1", "key", on_day_2, :damage(:minor))])
  expect statuses(school, 3) == [:same_incident("crack"), :waived] and used(school, 3) == (0, 0)
}

test "damage that has lapsed never counts again, whatever is logged later" (later: List<(u8, u8)>) {
  events: List<Event> = [
    :enroll("ann", "upper"),
    :enroll("ann", "lower"),
    :leave("ann"),
    appeal_crack,
    deny_crack,
    diagnose_crack(:wear),
    diagnose_crack(:damage(:minor)),
    diagnose_crack(:damage(:major)),
  ]

  var school = school_with_crack(:damage(:minor)), today = 12
  school.apply(day(3), :move("L1", "shelf"))
  expect statuses(school, today) == [:lapsed]

  if each(false, true) { school.apply(day(3), :leave("ann")) }
  for (wait, choice) in later {
    today += wait % 3
    school.apply(day(today), events[choice % events.size]) catch _ {}  // Many are refused.
    if not school.students.has("ann") { continue }
    expect used(school, today) == (0, 0)
    expect Standing.of(school, day(today)).appeals.all(it => it.if_denied is :within_allowance)
  }
}
