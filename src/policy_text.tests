import ./fixtures { sample_policy, sample_policy_text }

expect parse(sample_policy_text) == sample_policy()
expect parse("stock shelf") fails NoRetirementRule {}
expect parse("retire-after 1\nappeal-within 1 day").appeal_within_days == 1
expect parse("one-charge-per-check # as of 2027\nretire-after 1").one_charge_per_check

expect parse("appeal-within 9 days\nappeal-within 9 days") fails lines.BadLine {
  number: 2,
  message: "appeal-within is given twice",
}

test "a mistake is reported with its line" {
  (line, message) = each(
    ("retire-after 2", "retire-after is given twice"),
    ("retire 2", "expected {line_forms}"),
    ("appeal-within 10", "expected {line_forms}"),
    ("appeal-within 0 days", "expected a whole number from 1 up, and found 0"),
    ("one-charge-per-check yes", "expected {line_forms}"),
    ("aside shelf", "the place shelf is given twice"),
    ("symptoms ok", "ok is the word for a clean check"),
    ("group upper minor 1 major 1 home nothing", "the group upper is given twice"),
    ("group a minor 1 major 1", "expected {group_form}"),
    ("group a minor 1 major 1 home yes", "expected {group_form}"),
    ("group a minor 1 major 1 home nothing for 3 weeks", "expected {group_form}"),
    ("# New\u{b}one-charge-per-check", "this line has a vertical tab; use an ordinary line break"),
    ("group a minor -1 major 1 home nothing", "expected a whole number from 0 up, and found -1"),
    (
      "group a minor 1 major 1 home nothing for 0 days",
      "expected a whole number from 1 up, and found 0",
    ),
  )
  _ = parse("{sample_policy_text}\n{line}") catch lines.BadLine(bad) {
    expect bad == lines.BadLine { number: 7, message }
    return
  }

  expect false
}

test "any limits are read as they were written" (retire_after: Positive, group: Group) {
  home = match group.take_home {
    :nothing => "nothing"
    :own_laptop => "own-laptop"
    :any_laptop => "any-laptop"
  }

  period = group.counts_for_days.map(days => "for {days} days") else ""
  read = parse("""
    retire-after {retire_after}
    group all minor {group.minor_allowance} major {group.major_allowance} home {home} {period}
    """)
  expect read.retire_after == retire_after and read.groups == Map.of_pairs([("all", group)])
}

test "every place and symptom is read, however they're spread over lines" {
  read = parse("""
    retire-after 1
    stock shelf cart library
    aside bench vendor
    stock office
    symptoms crack battery hinge
    symptoms keys
    """)
  expect read.places.keys() == ["shelf", "cart", "library", "bench", "vendor", "office"]
  expect read.places.values() == [:stock, :stock, :stock, :aside, :aside, :stock]
  expect read.symptoms.keys() == ["crack", "battery", "hinge", "keys"]
}
