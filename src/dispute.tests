import ./fixtures {
  ann, appeal_crack, day, deny_crack, diagnose_crack, log, on_day_2, sample_school,
  school_with_crack, school_with_drop, used, waive_crack,
}
import ./school { Event, School }

test "damage doesn't count while it's under appeal, and once denied lapses when it would have" {
  var school = school_with_crack(:damage(:major))
  school.apply(day(3), appeal_crack)
  expect used(school, 9) == (0, 0) and ann(school, 9).take_home == :own_laptop

  school.apply(day(8), deny_crack)
  expect used(school, 9) == (0, 1) and ann(school, 9).restored_on == day(12)
}

test "a waiver can follow a denial, and outlasts any diagnosis" {
  var school = school_with_crack(:damage(:minor))
  log(edit school, 3, [appeal_crack, deny_crack, waive_crack])
  log(edit school, 4, [diagnose_crack(:wear), diagnose_crack(:damage(:major))])
  expect used(school, 9) == (0, 0)
  expect school.apply(day(4), each(appeal_crack, deny_crack, waive_crack)) fails :cannot_dispute(
    _, _, :already_waived,
  )
}

test "an appeal outlasts a change between minor and major, but not one to wear" {
  var school = school_with_crack(:damage(:minor))
  log(edit school, 3, [appeal_crack, diagnose_crack(:damage(:major))])
  expect used(school, 9) == (0, 0)

  log(edit school, 4, [diagnose_crack(:wear), diagnose_crack(:damage(:minor))])
  expect used(school, 9) == (1, 0)
  expect school.apply(day(4), deny_crack) fails :cannot_dispute(_, _, :no_open_appeal)
}

test "a denial stands until the diagnosis changes, and repeating it isn't a change" {
  var school = school_with_crack(:damage(:major))
  log(edit school, 3, [appeal_crack, deny_crack, diagnose_crack(:damage(:major))])
  expect school.apply(day(3), appeal_crack) fails :cannot_dispute(_, _, :already_denied)

  log(edit school, 3, [diagnose_crack(:damage(:minor)), appeal_crack])
  expect used(school, 9) == (0, 0)
}

test "a leaver's damage can be appealed and waived, even once it has lapsed" {
  var school = school_with_crack(:damage(:major))
  log(edit school, 3, [:move("L1", "shelf"), :retire("L1"), :leave("ann")])
  log(edit school, 900, [appeal_crack, waive_crack])
  expect school.assets["L1"].laptop.problems[0].dispute == :waived
}

test "excused damage can't be made harsher either, once another student has had the laptop" {
  var school = sample_school()
  log(edit school, 2, [:hand_out("L1", "ann"), :check("L1", []), :check("L1", ["crack"])])
  log(edit school, 2, [diagnose_crack(:damage(:minor)), each(appeal_crack, waive_crack)])
  log(edit school, 3, [:move("L1", "shelf"), :hand_out("L1", "bo")])
  expect school.apply(day(3), diagnose_crack(:damage(:major))) fails :passed_on("L1", "crack")
}

test "the time to appeal runs from the last change of diagnosis, and binds only appeals" {
  var school = school_with_crack(:damage(:major), appeal_within_days: 3)
  expect school.apply(day(6), appeal_crack) fails :cannot_dispute(_, _, :late(last))
    and last == day(5)

  school.apply(day(6), diagnose_crack(:damage(:minor)))
  school.apply(day(9), appeal_crack)
  expect used(school, 9) == (0, 0)

  log(edit school, 99, [deny_crack, waive_crack])
}

test "no appeal is late if the limit outlasts the calendar" {
  var school = school_with_crack(:damage(:major), appeal_within_days: Int.max_value())
  school.apply(day(2_000_000), appeal_crack)
  expect school.assets["L1"].laptop.problems[0].dispute == :under_appeal(day(2_000_000))
}

fn school_with_crack_and_key() -> School {
  school_with_drop([("crack", :damage(:major)), ("key", :damage(:minor))], appeal_within_days: 3)
}

test "an appeal, a denial or a waiver gives no more time to appeal its check's other damage" {
  var school = school_with_crack_and_key()
  log(edit school, 5, [appeal_crack, deny_crack, waive_crack])
  appeal_key = Event.appeal("L1", "key", on_day_2)
  expect school.apply(day(6), appeal_key) fails :cannot_dispute(_, _, :late(last))
    and last == day(5)
}

test "a denial still bars an appeal once another of its check's problems is diagnosed again" {
  var school = school_with_crack_and_key()
  log(edit school, 3, [appeal_crack, deny_crack, :diagnose("L1", "key", on_day_2, :wear)])
  expect school.apply(day(3), appeal_crack) fails :cannot_dispute(_, _, :already_denied)
}
