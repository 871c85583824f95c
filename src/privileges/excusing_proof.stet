// Proves that logging an appeal or a waiver never raises either of a student's counts.
part of privileges

// An appeal or a waiver raises neither count, since `School.apply` meets the first requirement.
pub proof fn counts_never_rise(
  before: School,
  after: School,
  was: Privilege,
  now: Privilege,
  today: Date,
) {
  require after.charges_no_more_than(before)
  require is_right(was, before, today), is_right(now, after, today), now.student == was.student

  claim if all_charges(before) returns _ and all_charges(after) returns _ {
    now.minor_used <= was.minor_used and now.major_used <= was.major_used
  }

  (earlier, later) = (before.assets.values(), after.assets.values())
  rules = before.policy
  tally_is_a_count(was, all_charges(before))
  tally_is_a_count(now, all_charges(after))
  fewer_once_excused(earlier, later, rules, charge => uses_allowance(charge, was, :minor))
  fewer_once_excused(earlier, later, rules, charge => uses_allowance(charge, was, :major))
}

// Excusing damage adds no charge, laptop by laptop. Here and below, `is_counted` picks the charges
// of one student and severity, and "fewer" allows for just as many.
proof fn fewer_once_excused(
  before: [Asset],
  after: [Asset],
  rules: Policy,
  is_counted: fn(Charge) -> Bool,
) {
  require before.size == after.size
  require every at, asset in after { asset.laptop.charges_no_more_than(before[at].laptop) }

  claim charges_on_all(after, rules).count(is_counted)
    <= charges_on_all(before, rules).count(is_counted)

  if after.size > 0 {
    last = after.size - 1
    fewer_once_excused(before[..last], after[..last], rules, is_counted)
    (was, now) = (before[last].laptop, after[last].laptop)
    if rules.one_charge_per_check {
      fewer_check_by_check(was, now, rules, is_counted)
    } else {
      fewer_one_by_one(was, now, now.problems.size, rules, is_counted)
    }
  }
}

// Without one-charge-per-check, each problem up to `end` keeps its charge or loses it.
proof fn fewer_one_by_one(
  before: Laptop,
  after: Laptop,
  end: Int,
  rules: Policy,
  is_counted: fn(Charge) -> Bool,
) {
  require not rules.one_charge_per_check
  require after.charges_no_more_than(before), 0 <= end <= after.problems.size

  claim after.problems[..end].filter_map(problem => after.charge(problem, rules)).count(is_counted)
    <= before.problems[..end].filter_map(problem => before.charge(problem, rules)).count(is_counted)

  if end > 0 { fewer_one_by_one(before, after, end - 1, rules, is_counted) }
}

// With one-charge-per-check, a charge may move between a check's problems, so this goes by checks.
proof fn fewer_check_by_check(
  before: Laptop,
  after: Laptop,
  rules: Policy,
  is_counted: fn(Charge) -> Bool,
) {
  require after.charges_no_more_than(before), rules.one_charge_per_check

  claim charges_on(after, rules).count(is_counted) <= charges_on(before, rules).count(is_counted)

  fewer_on_first_checks(before, after, after.history.size, rules, is_counted)
  counted_by_check(before, before.problems.size, rules, is_counted)
  counted_by_check(after, after.problems.size, rules, is_counted)
}

// Says whether the problem is charged, with a charge that's counted.
spec fn is_charged(
  laptop: Laptop,
  problem: Problem,
  rules: Policy,
  is_counted: fn(Charge) -> Bool,
) -> Bool {
  0 < problem.found_at < laptop.history.size
    and laptop.charge(problem, rules) is some(charge)
    and is_counted(charge)
}

// Covers the checks before position `end` in the history.
proof fn fewer_on_first_checks(
  before: Laptop,
  after: Laptop,
  end: Int,
  rules: Policy,
  is_counted: fn(Charge) -> Bool,
) {
  require rules.one_charge_per_check, after.charges_no_more_than(before), 0 <= end

  claim after.problems.count(it => it.found_at < end and is_charged(after, it, rules, is_counted))
    <= before.problems.count(it => it.found_at < end and is_charged(before, it, rules, is_counted))

  if end > 0 {
    fewer_on_first_checks(before, after, end - 1, rules, is_counted)
    fewer_on_check(before, after, end - 1, rules, is_counted)
    split_at_check(before.problems, end - 1, it => is_charged(before, it, rules, is_counted))
    split_at_check(after.problems, end - 1, it => is_charged(after, it, rules, is_counted))
  }
}

// A check has one charge at most, and had the same one before.
proof fn fewer_on_check(
  before: Laptop,
  after: Laptop,
  check_at: Int,
  rules: Policy,
  is_counted: fn(Charge) -> Bool,
) {
  require after.charges_no_more_than(before), rules.one_charge_per_check

  claim after.problems.count(
    it => it.found_at == check_at and is_charged(after, it, rules, is_counted)
  )
    <= before.problems.count(
      it => it.found_at == check_at and is_charged(before, it, rules, is_counted)
    )

  laptop.one_check_is_charged_once(after, check_at, rules)
  if after.problems.find_where(
    it => it.found_at == check_at and is_charged(after, it, rules, is_counted)
  ) is some(at) {
    laptop.charge_is_not_new(before, after, at, rules)
  }
}

// The problems of the checks up to this one are its own and those of the checks before.
proof fn split_at_check(problems: [Problem], check_at: Int, fits: fn(Problem) -> Bool) {
  claim problems.count(it => it.found_at < check_at + 1 and fits(it))
    == problems.count(it => it.found_at < check_at and fits(it))
      + problems.count(it => it.found_at == check_at and fits(it))

  if problems.size > 0 {
    split_at_check(problems[..problems.size - 1], check_at, fits)
  }
}

// Counting the charges of all the checks misses none of the laptop's.
proof fn counted_by_check(laptop: Laptop, end: Int, rules: Policy, is_counted: fn(Charge) -> Bool) {
  require 0 <= end <= laptop.problems.size

  claim laptop.problems[..end].filter_map(it => laptop.charge(it, rules)).count(is_counted)
    == laptop.problems[..end].count(
      it => it.found_at < laptop.history.size and is_charged(laptop, it, rules, is_counted)
    )

  if end > 0 { counted_by_check(laptop, end - 1, rules, is_counted) }
}
