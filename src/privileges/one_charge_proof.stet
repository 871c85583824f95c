// Proves that adding one-charge-per-check to a policy never raises either of a student's counts.
part of privileges

// `was` and `now` are one student's privileges before and after it's added, for any laptops.
pub proof fn one_per_check_raises_no_count(assets: [Asset], was: Privilege, now: Privilege) {
  require tallies(was, charges_on_all(assets, false))
  require tallies(now, charges_on_all(assets, true))
  require now.student == was.student and now.lapsed_through == was.lapsed_through

  claim now.minor_used <= was.minor_used and now.major_used <= was.major_used

  tally_is_a_count(was, charges_on_all(assets, false))
  tally_is_a_count(now, charges_on_all(assets, true))
  one_per_check_charges_fewer(assets, charge => uses_allowance(charge, was, :minor))
  one_per_check_charges_fewer(assets, charge => uses_allowance(charge, was, :major))
}

// `is_counted` picks the charges of one student and severity, and "fewer" allows for just as many.
proof fn one_per_check_charges_fewer(assets: [Asset], is_counted: fn(Charge) -> Bool) {
  claim charges_on_all(assets, true).count(is_counted)
    <= charges_on_all(assets, false).count(is_counted)

  if assets.last() is some(last) {
    one_per_check_charges_fewer(assets[..assets.size - 1], is_counted)
    one_per_check_charges_fewer_on(last.laptop, last.laptop.problems.size, is_counted)
  }
}

// Each of a laptop's problems up to `end` keeps its charge or loses it.
proof fn one_per_check_charges_fewer_on(record: Laptop, end: Int, is_counted: fn(Charge) -> Bool) {
  require 0 <= end <= record.problems.size

  claim record.problems[..end].filter_map(it => record.charge(it, true)).count(is_counted)
    <= record.problems[..end].filter_map(it => record.charge(it, false)).count(is_counted)

  if end > 0 { one_per_check_charges_fewer_on(record, end - 1, is_counted) }
}
