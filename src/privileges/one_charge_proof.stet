// Proves that adding one-charge-per-check to a policy never raises either of a student's counts.
part of privileges

// `was` and `now` are one student's privileges before and after it's added, for any laptops.
pub proof fn one_per_check_raises_no_count(
  assets: [Asset],
  before: Policy,
  after: Policy,
  was: Privilege,
  now: Privilege,
) {
  require not before.one_charge_per_check, after.one_charge_per_check
  require tallies(was, charges_on_all(assets, before))
  require tallies(now, charges_on_all(assets, after))
  require now.student == was.student and now.lapsed_through == was.lapsed_through

  claim now.minor_used <= was.minor_used and now.major_used <= was.major_used

  tally_is_a_count(was, charges_on_all(assets, before))
  tally_is_a_count(now, charges_on_all(assets, after))
  one_per_check_charges_fewer(assets, before, after, charge => uses_allowance(charge, was, :minor))
  one_per_check_charges_fewer(assets, before, after, charge => uses_allowance(charge, was, :major))
}

// `is_counted` picks the charges of one student and severity, and "fewer" allows for just as many.
proof fn one_per_check_charges_fewer(
  assets: [Asset],
  before: Policy,
  after: Policy,
  is_counted: fn(Charge) -> Bool,
) {
  require not before.one_charge_per_check

  claim charges_on_all(assets, after).count(is_counted)
    <= charges_on_all(assets, before).count(is_counted)

  if assets.last() is some(last) {
    one_per_check_charges_fewer(assets[..assets.size - 1], before, after, is_counted)
    end = last.laptop.problems.size
    one_per_check_charges_fewer_on(last.laptop, end, before, after, is_counted)
  }
}

// Each of a laptop's problems up to `end` keeps its charge or loses it.
proof fn one_per_check_charges_fewer_on(
  laptop: Laptop,
  end: Int,
  before: Policy,
  after: Policy,
  is_counted: fn(Charge) -> Bool,
) {
  require not before.one_charge_per_check, 0 <= end <= laptop.problems.size

  claim laptop.problems[..end].filter_map(it => laptop.charge(it, after)).count(is_counted)
    <= laptop.problems[..end].filter_map(it => laptop.charge(it, before)).count(is_counted)

  if end > 0 {
    one_per_check_charges_fewer_on(laptop, end - 1, before, after, is_counted)
  }
}
