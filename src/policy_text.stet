// Reads a policy, in the form that README.md gives.
pub module

import ./lines { Mistake }
import ./policy { Group, Place, Policy, Positive, TakeHome }

pub type NoRetirementRule {}

pub fn parse(text: Str) -> Policy fails lines.BadLine | NoRetirementRule {
  var retire_after: Positive? = none, appeal_within_days: Positive? = none
  var one_charge_per_check = false
  var groups = Map<Text, Group>(), places = Map<Text, Place>(), symptoms = Set<Text>()
  lines.each(text, words => {
    match words {
      ["retire-after", number] => {
        if retire_after is not none { fail Mistake { message: "retire-after is given twice" } }
        retire_after = number_from(1, number)
      }
      ["appeal-within", days, "days" | "day"] => {
        if appeal_within_days is not none {
          fail Mistake { message: "appeal-within is given twice" }
        }

        appeal_within_days = number_from(1, days)
      }
      ["one-charge-per-check"] => {
        if one_charge_per_check {
          fail Mistake { message: "one-charge-per-check is given twice" }
        }

        one_charge_per_check = true
      }
      ["group", name, ..] => {
        if groups.has(name) { fail Mistake { message: "the group {name} is given twice" } }
        groups[name] = parse_group(words[2..])
      }
      ["stock", _, ..] => add_places(edit places, words[1..], :stock)
      ["aside", _, ..] => add_places(edit places, words[1..], :aside)
      ["symptoms", _, ..] => for symptom in words[1..] {
        if symptom == "ok" { fail Mistake { message: "ok is the word for a clean check" } }
        symptoms.add(symptom)
      }
      else => fail Mistake { message: "expected {line_forms}" }
    }
  })

  Policy {
    retire_after: retire_after else fail NoRetirementRule {},
    groups,
    places,
    symptoms,
    appeal_within_days,
    one_charge_per_check,
  }
}

const line_forms = "retire-after N, appeal-within N days, one-charge-per-check, group NAME ..., "
  + "stock PLACE..., aside PLACE... or symptoms NAME..."

const group_form = "group NAME minor N major N home nothing|own-laptop|any-laptop [for N days]"

fn parse_group(words: [Str]) -> Group fails Mistake {
  ["minor", minor, "major", major, "home", home, ..] = words
    else fail Mistake { message: "expected {group_form}" }

  Group {
    minor_allowance: number_from(0, minor),
    major_allowance: number_from(0, major),
    take_home: take_home_named(home) else fail Mistake { message: "expected {group_form}" },
    counts_for_days: match words[6..] {
      [] => none
      ["for", days, "days" | "day"] => number_from(1, days)
      else => fail Mistake { message: "expected {group_form}" }
    },
  }
}

table take_home_named(word: Str) -> TakeHome? {
  "nothing"    => :nothing
  "own-laptop" => :own_laptop
  "any-laptop" => :any_laptop
  else         => none
}

fn add_places(edit places: Map<Text, Place>, names: [Str], kind: Place) fails Mistake {
  for name in names {
    if places.has(name) { fail Mistake { message: "the place {name} is given twice" } }
    places[name] = kind
  }
}

fn number_from(least: Int, word: Str) -> Int fails Mistake {
  if word.to_int() is some(number) and number >= least { return number }
  fail Mistake { message: "expected a whole number from {least} up, and found {word}" }
}
