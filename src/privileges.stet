// How much of their allowances each student has used, and what they may take home.
pub module

part privileges/excusing_proof
part privileges/one_charge_proof

import time { Date }
import ./laptop { Charge, Laptop, Problem, Severity }
import ./policy { Group, Policy, TakeHome }
import ./school { Asset, School }

pub data Privilege {
  student: Text,
  group: Group,
  lapsed_through: Date?,  // Damage that was found by this day no longer counts.
  minor_used: Size,
  major_used: Size,
  take_home: TakeHome,  // This is nothing while they're suspended.
  is_suspended: Bool,
  restored_on: Date?,  // When a suspension ends if there's no more damage, unless it never does.
}

// Lists the enrolled students by name.
internal fn list(school: School, today: Date) -> List<Privilege> {
  claim every privilege in result { is_right(privilege, school, today) }
  claim every name, _ in school.students { result.any(privilege => privilege.student == name) }
  claim result.size == school.students.size

  charges = all_charges(school).group_by(charge => charge.student)
  var privileges = List<Privilege>()
  for name, student in school.students {
    invariant every privilege in privileges { is_right(privilege, school, today) }

    group = school.policy.groups[student.group]
    own = charges.get(name) else []
    prove own == all_charges(school).filter(charge => charge.student == name)
    privileges.push(privilege_of(name, group, school.lapsed_through(name, today), own, today))
  }

  privileges.sorted_by(privilege => privilege.student[..])
}

pub fn all_charges(school: School) -> List<Charge> {
  claim every charge in result {
    any _, asset in school.assets {
      any problem in asset.laptop.problems { asset.laptop.justifies(problem, charge) }
    }
  }

  // Each problem that's charged is listed once.
  claim result == charges_on_all(school.assets.values(), school.policy)

  var charges = List<Charge>()
  for _, asset in school.assets {
    for problem in asset.laptop.problems {
      if asset.laptop.charge(problem, school.policy) is some(charge) { charges.push(charge) }
    }
  }

  charges
}

fn privilege_of(
  student: Str,
  group: Group,
  lapsed_through: Date?,
  charges: [Charge],
  today: Date,
) -> Privilege {
  claim result.student == student
    and result.group == group
    and result.lapsed_through == lapsed_through
  claim follows_from(result, charges)

  // Nobody is suspended without damage of their own.
  claim if charges.is_empty() {
    not result.is_suspended and result.take_home == group.take_home
  }

  minor = counted(charges, :minor, lapsed_through)
  major = counted(charges, :major, lapsed_through)
  is_suspended = minor.size > group.minor_allowance or major.size > group.major_allowance
  Privilege {
    student,
    group,
    lapsed_through,
    minor_used: minor.size,
    major_used: major.size,
    take_home: if is_suspended { :nothing } else { group.take_home },
    is_suspended,
    restored_on: if is_suspended { restored_on(minor, major, group, today) } else { none },
  }
}

fn counted(charges: [Charge], severity: Severity, lapsed_through: Date?) -> List<Charge> {
  charges.filter(charge => charge.severity == severity and still_counts(charge, lapsed_through))
}

internal fn still_counts(charge: Charge, lapsed_through: Date?) -> Bool {
  not (lapsed_through is some(last) and charge.found <= last)
}

// Returns the first day that damage found on that day won't count, or none if it counts for good or
// to the end of the calendar.
internal fn lapses_on(found: Date, group: Group) -> Date? {
  found.plus_days(try group.counts_for_days)
}

fn restored_on(minor: [Charge], major: [Charge], group: Group, today: Date) -> Date? {
  for_minor = try within_allowance_on(minor, group.minor_allowance, group, today)
  for_major = try within_allowance_on(major, group.major_allowance, group, today)
  if for_minor > for_major { for_minor } else { for_major }
}

// The oldest charges lapse first. Returns none if enough of them don't within the calendar.
fn within_allowance_on(charges: [Charge], allowance: Int, group: Group, today: Date) -> Date? {
  if charges.size <= allowance { return today }
  dates = charges.map(charge => charge.found).sorted()
  lapses_on(dates[dates.size - allowance - 1], group)
}

// The spec functions below define the claims' terms. Keep them separate from the code they check.

spec fn is_right(privilege: Privilege, school: School, today: Date) -> Bool {
  student = school.students.get(privilege.student) else return false
  group = school.policy.groups.get(student.group) else return false
  privilege.group == group
    and privilege.lapsed_through == school.lapsed_through(privilege.student, today)
    and tallies(privilege, all_charges(school))
}

// Says whether the privilege follows from those of the charges that are its student's.
pub spec fn tallies(privilege: Privilege, charges: [Charge]) -> Bool {
  own = charges.filter(charge => charge.student == privilege.student)
  follows_from(privilege, own)
}

spec fn follows_from(privilege: Privilege, own: [Charge]) -> Bool {
  group = privilege.group
  lapsed_through = privilege.lapsed_through
  minor = own.count(charge => charge.severity == :minor and still_counts(charge, lapsed_through))
  major = own.count(charge => charge.severity == :major and still_counts(charge, lapsed_through))
  is_over = minor > group.minor_allowance or major > group.major_allowance
  privilege.minor_used == minor
    and privilege.major_used == major
    and privilege.is_suspended == is_over
    and privilege.take_home == if is_over { :nothing } else { group.take_home }
}

pub spec fn uses_allowance(charge: Charge, privilege: Privilege, severity: Severity) -> Bool {
  charge.student == privilege.student
    and charge.severity == severity
    and still_counts(charge, privilege.lapsed_through)
}

pub spec fn charges_on(laptop: Laptop, rules: Policy) -> [Charge] {
  laptop.problems.filter_map(problem => laptop.charge(problem, rules))
}

pub spec fn charges_on_all(assets: [Asset], rules: Policy) -> [Charge] {
  assets.flat_map(asset => charges_on(asset.laptop, rules))
}

// The proofs below state rules that aren't about any one call.

// Just the damage that has lapsed is left out of a student's counts for its age.
pub proof fn counts_until_lapsed(
  school: School,
  privilege: Privilege,
  charge: Charge,
  today: Date,
) {
  require is_right(privilege, school, today)

  claim still_counts(charge, privilege.lapsed_through)
    == not school.has_lapsed(privilege.student, charge.found, today)
}

// `Standing.of` uses this, since it lists the problems in another order than `all_charges`.
pub proof fn order_is_ignored(privilege: Privilege, a: [Charge], b: [Charge]) {
  require is_permutation(a, b)

  claim tallies(privilege, a) == tallies(privilege, b)
}

// Gives each allowance used as one count, for `Statement.of` and for the proofs in both parts.
pub proof fn tally_is_a_count(privilege: Privilege, charges: [Charge]) {
  require tallies(privilege, charges)

  claim privilege.minor_used == charges.count(charge => uses_allowance(charge, privilege, :minor))
  claim privilege.major_used == charges.count(charge => uses_allowance(charge, privilege, :major))
}
