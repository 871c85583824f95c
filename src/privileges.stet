// How much of their allowances each student has used, and what they may take home.
pub module

import time { Date }
import ./laptop { Charge, Laptop, Problem, Severity }
import ./policy { Group, TakeHome }
import ./school { Asset, School }

pub data Privilege {
  student: Text,
  group: Group,
  lapsed_through: Date?,  // Damage that was found by this day no longer counts.
  minor_used: Size,
  major_used: Size,
  take_home: TakeHome,  // This is nothing while they're suspended.
  is_suspended: Bool,
  restored_on: Date?,  // When a suspension ends if there's no more damage, unless it never does.
}

// Lists the enrolled students by name.
internal fn list(school: School, today: Date) -> List<Privilege> {
  claim every privilege in result { is_right(privilege, school, today) }
  claim every name, _ in school.students { result.any(privilege => privilege.student == name) }
  claim result.size == school.students.size

  charges = all_charges(school).group_by(charge => charge.student)
  var privileges = List<Privilege>()
  for name, student in school.students {
    invariant every privilege in privileges { is_right(privilege, school, today) }

    group = school.policy.groups[student.group]
    own = charges.get(name) else []
    prove own == all_charges(school).filter(charge => charge.student == name)
    privileges.push(privilege_of(name, group, school.lapsed_through(name, today), own, today))
  }

  privileges.sorted_by(privilege => privilege.student[..])
}

spec fn is_right(privilege: Privilege, school: School, today: Date) -> Bool {
  student = school.students.get(privilege.student) else return false
  group = school.policy.groups.get(student.group) else return false
  privilege.group == group
    and privilege.lapsed_through == school.lapsed_through(privilege.student, today)
    and tallies(privilege, all_charges(school))
}

// Just the damage that has lapsed is left out of a student's counts for its age.
pub proof fn counts_until_lapsed(
  school: School,
  privilege: Privilege,
  charge: Charge,
  today: Date,
) {
  require is_right(privilege, school, today)

  claim still_counts(charge, privilege.lapsed_through)
    == not school.has_lapsed(privilege.student, charge.found, today)
}

// Says whether the privilege follows from those of the charges that are its student's.
pub spec fn tallies(privilege: Privilege, charges: [Charge]) -> Bool {
  own = charges.filter(charge => charge.student == privilege.student)
  follows_from(privilege, own, privilege.group)
}

pub proof fn order_is_ignored(privilege: Privilege, a: [Charge], b: [Charge]) {
  require is_permutation(a, b)

  claim tallies(privilege, a) == tallies(privilege, b)
}

spec fn follows_from(privilege: Privilege, own: [Charge], group: Group) -> Bool {
  lapsed_through = privilege.lapsed_through
  minor = own.count(charge => charge.severity == :minor and still_counts(charge, lapsed_through))
  major = own.count(charge => charge.severity == :major and still_counts(charge, lapsed_through))
  is_over = minor > group.minor_allowance or major > group.major_allowance
  privilege.minor_used == minor
    and privilege.major_used == major
    and privilege.is_suspended == is_over
    and privilege.take_home == if is_over { :nothing } else { group.take_home }
}

pub fn all_charges(school: School) -> List<Charge> {
  claim every charge in result {
    any _, asset in school.assets {
      any problem in asset.laptop.problems { asset.laptop.justifies(problem, charge) }
    }
  }

  // Each problem that's charged is listed once.
  claim result == charges_on_all(school.assets.values(), school.policy.one_charge_per_check)

  one_per_check = school.policy.one_charge_per_check
  var charges = List<Charge>()
  for _, asset in school.assets {
    for problem in asset.laptop.problems {
      if asset.laptop.charge(problem, one_per_check) is some(charge) { charges.push(charge) }
    }
  }

  charges
}

fn privilege_of(
  student: Str,
  group: Group,
  lapsed_through: Date?,
  charges: [Charge],
  today: Date,
) -> Privilege {
  claim result.student == student
    and result.group == group
    and result.lapsed_through == lapsed_through
  claim follows_from(result, charges, group)

  // Nobody is suspended without damage of their own.
  claim if charges.is_empty() {
    not result.is_suspended and result.take_home == group.take_home
  }

  minor = counted(charges, :minor, lapsed_through)
  major = counted(charges, :major, lapsed_through)
  is_suspended = minor.size > group.minor_allowance or major.size > group.major_allowance
  Privilege {
    student,
    group,
    lapsed_through,
    minor_used: minor.size,
    major_used: major.size,
    take_home: if is_suspended { :nothing } else { group.take_home },
    is_suspended,
    restored_on: if is_suspended { restored_on(minor, major, group, today) } else { none },
  }
}

// Says whether the student would be over an allowance today with one more charge.
internal fn Privilege.would_be_over(self, charge: Charge) -> Bool {
  is_used_up = match charge.severity {
    :minor => @minor_used >= @group.minor_allowance
    :major => @major_used >= @group.major_allowance
  }

  @is_suspended or (is_used_up and still_counts(charge, @lapsed_through))
}

fn counted(charges: [Charge], severity: Severity, lapsed_through: Date?) -> List<Charge> {
  charges.filter(charge => charge.severity == severity and still_counts(charge, lapsed_through))
}

internal fn still_counts(charge: Charge, lapsed_through: Date?) -> Bool {
  not (lapsed_through is some(last) and charge.found <= last)
}

// Returns none if it counts for good, or to the end of the calendar.
internal fn lapses_on(charge: Charge, group: Group) -> Date? {
  charge.found.plus_days(try group.counts_for_days)
}

fn restored_on(minor: [Charge], major: [Charge], group: Group, today: Date) -> Date? {
  days = try group.counts_for_days
  for_minor = try within_allowance_on(minor, group.minor_allowance, days, today)
  for_major = try within_allowance_on(major, group.major_allowance, days, today)
  if for_minor > for_major { for_minor } else { for_major }
}

// The oldest charges lapse first. Returns none if enough of them don't within the calendar.
fn within_allowance_on(charges: [Charge], allowance: Int, days: Int, today: Date) -> Date? {
  if charges.size <= allowance { return today }
  dates = charges.map(charge => charge.found).sorted()
  dates[dates.size - allowance - 1].plus_days(days)
}

// An appeal or a waiver raises neither count, since `School.apply` meets the first requirement.
pub proof fn counts_never_rise(
  before: School,
  after: School,
  was: Privilege,
  now: Privilege,
  today: Date,
) {
  require after.charges_no_more_than(before)
  require is_right(was, before, today), is_right(now, after, today), now.student == was.student

  claim if all_charges(before) returns _ and all_charges(after) returns _ {
    now.minor_used <= was.minor_used and now.major_used <= was.major_used
  }

  (earlier, later) = (before.assets.values(), after.assets.values())
  one_per_check = before.policy.one_charge_per_check
  tally_is_a_count(was, all_charges(before))
  tally_is_a_count(now, all_charges(after))
  fewer_in_all(earlier, later, one_per_check, charge => uses_allowance(charge, was, :minor))
  fewer_in_all(earlier, later, one_per_check, charge => uses_allowance(charge, was, :major))
}

// Adding one-charge-per-check to the policy raises neither count, on any laptops' records.
pub proof fn one_per_check_raises_no_count(
  assets: [Asset],
  without: Privilege,
  with_line: Privilege,
) {
  require tallies(without, charges_on_all(assets, false))
  require tallies(with_line, charges_on_all(assets, true))
  require with_line.student == without.student
    and with_line.lapsed_through == without.lapsed_through

  claim with_line.minor_used <= without.minor_used and with_line.major_used <= without.major_used

  tally_is_a_count(without, charges_on_all(assets, false))
  tally_is_a_count(with_line, charges_on_all(assets, true))
  fewer_with_line(assets, charge => uses_allowance(charge, without, :minor))
  fewer_with_line(assets, charge => uses_allowance(charge, without, :major))
}

pub proof fn tally_is_a_count(privilege: Privilege, charges: [Charge]) {
  require tallies(privilege, charges)

  claim privilege.minor_used == charges.count(charge => uses_allowance(charge, privilege, :minor))
  claim privilege.major_used == charges.count(charge => uses_allowance(charge, privilege, :major))
}

pub spec fn uses_allowance(charge: Charge, privilege: Privilege, severity: Severity) -> Bool {
  charge.student == privilege.student
    and charge.severity == severity
    and still_counts(charge, privilege.lapsed_through)
}

pub spec fn charges_on(record: Laptop, one_per_check: Bool) -> [Charge] {
  record.problems.filter_map(problem => record.charge(problem, one_per_check))
}

pub spec fn charges_on_all(assets: [Asset], one_per_check: Bool) -> [Charge] {
  assets.flat_map(asset => charges_on(asset.laptop, one_per_check))
}

proof fn fewer_in_all(
  before: [Asset],
  after: [Asset],
  one_per_check: Bool,
  is_counted: fn(Charge) -> Bool,
) {
  require before.size == after.size
  require every at, asset in after { asset.laptop.charges_no_more_than(before[at].laptop) }

  claim charges_on_all(after, one_per_check).count(is_counted)
    <= charges_on_all(before, one_per_check).count(is_counted)

  if after.size > 0 {
    last = after.size - 1
    fewer_in_all(before[..last], after[..last], one_per_check, is_counted)
    (was, now) = (before[last].laptop, after[last].laptop)
    if one_per_check {
      fewer_on_one_with_line(was, now, is_counted)
    } else {
      fewer_on_one(was, now, now.problems.size, is_counted)
    }
  }
}

proof fn fewer_on_one(before: Laptop, after: Laptop, end: Int, is_counted: fn(Charge) -> Bool) {
  require after.charges_no_more_than(before), 0 <= end <= after.problems.size

  claim after.problems[..end].filter_map(problem => after.charge(problem, false)).count(is_counted)
    <= before.problems[..end].filter_map(problem => before.charge(problem, false)).count(is_counted)

  if end > 0 { fewer_on_one(before, after, end - 1, is_counted) }
}

proof fn fewer_on_one_with_line(before: Laptop, after: Laptop, is_counted: fn(Charge) -> Bool) {
  require after.charges_no_more_than(before)

  claim charges_on(after, true).count(is_counted) <= charges_on(before, true).count(is_counted)

  fewer_by_check(before, after, after.history.size, is_counted)
  counted_by_check(before, before.problems.size, is_counted)
  counted_by_check(after, after.problems.size, is_counted)
}

// Says whether the problem is charged under one-charge-per-check, with a charge that's counted.
spec fn is_charged(record: Laptop, problem: Problem, is_counted: fn(Charge) -> Bool) -> Bool {
  0 < problem.found_at < record.history.size
    and record.charge(problem, true) is some(charge)
    and is_counted(charge)
}

// The charge may move between a check's problems, so this goes check by check, up to `end`.
proof fn fewer_by_check(before: Laptop, after: Laptop, end: Int, is_counted: fn(Charge) -> Bool) {
  require after.charges_no_more_than(before), 0 <= end

  claim after.problems.count(it => it.found_at < end and is_charged(after, it, is_counted))
    <= before.problems.count(it => it.found_at < end and is_charged(before, it, is_counted))

  if end > 0 {
    fewer_by_check(before, after, end - 1, is_counted)
    fewer_on_check(before, after, end - 1, is_counted)
    split_at_check(before.problems, end - 1, it => is_charged(before, it, is_counted))
    split_at_check(after.problems, end - 1, it => is_charged(after, it, is_counted))
  }
}

proof fn split_at_check(problems: [Problem], check_at: Int, fits: fn(Problem) -> Bool) {
  claim problems.count(it => it.found_at < check_at + 1 and fits(it))
    == problems.count(it => it.found_at < check_at and fits(it))
      + problems.count(it => it.found_at == check_at and fits(it))

  if problems.size > 0 {
    split_at_check(problems[..problems.size - 1], check_at, fits)
  }
}

proof fn fewer_on_check(
  before: Laptop,
  after: Laptop,
  check_at: Int,
  is_counted: fn(Charge) -> Bool,
) {
  require after.charges_no_more_than(before)

  claim after.problems.count(it => it.found_at == check_at and is_charged(after, it, is_counted))
    <= before.problems.count(it => it.found_at == check_at and is_charged(before, it, is_counted))

  laptop.one_check_is_charged_once(after, check_at)
  if after.problems.find_where(it => it.found_at == check_at and is_charged(after, it, is_counted))
      is some(at) {
    laptop.charge_is_not_new(before, after, at)
  }
}

proof fn counted_by_check(record: Laptop, end: Int, is_counted: fn(Charge) -> Bool) {
  require 0 <= end <= record.problems.size

  claim record.problems[..end].filter_map(it => record.charge(it, true)).count(is_counted)
    == record.problems[..end].count(
      it => it.found_at < record.history.size and is_charged(record, it, is_counted)
    )

  if end > 0 { counted_by_check(record, end - 1, is_counted) }
}

proof fn fewer_with_line(assets: [Asset], is_counted: fn(Charge) -> Bool) {
  claim charges_on_all(assets, true).count(is_counted)
    <= charges_on_all(assets, false).count(is_counted)

  if assets.last() is some(last) {
    fewer_with_line(assets[..assets.size - 1], is_counted)
    fewer_with_line_on_one(last.laptop, last.laptop.problems.size, is_counted)
  }
}

proof fn fewer_with_line_on_one(record: Laptop, end: Int, is_counted: fn(Charge) -> Bool) {
  require 0 <= end <= record.problems.size

  claim record.problems[..end].filter_map(it => record.charge(it, true)).count(is_counted)
    <= record.problems[..end].filter_map(it => record.charge(it, false)).count(is_counted)

  if end > 0 { fewer_with_line_on_one(record, end - 1, is_counted) }
}
