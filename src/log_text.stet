// Reads a log, in the form that README.md gives, and replays it.
pub module

import time { Date }
import ./dispute { Objection }
import ./laptop { Diagnosis, Found }
import ./lines { Mistake }
import ./policy { Policy }
import ./school { Event, Refusal, Role, School }

pub data Replay { school: School, later_entries: Size }

// Returns the school as it was at the end of `until`. Later entries are left out, but they're still
// tried, so that a mistyped year can't hide the entries that follow it.
pub fn replay(take policy: Policy, text: Str, until: Date) -> Replay fails lines.BadLine {
  claim if succeeds { ends_by(result.school, until) }

  var current = School.new(policy), snapshot: School? = none, later_entries = 0
  lines.each(text, words => {
    // The snapshot is taken before the first later entry is applied.
    invariant match snapshot {
      some(kept) => ends_by(kept, until)
      none => ends_by(current, until)
    }

    date = parse_date(words[0])
    event = parse_event(words[1..])
    if date > until {
      if snapshot is none { snapshot = current }
      later_entries += 1
    }

    current.apply(date, event) catch refusal { fail Mistake { message: explain(refusal) } }
  })

  Replay { school: snapshot else current, later_entries }
}

// Says whether nothing after `until` has been applied, which `Standing.of` requires.
spec fn ends_by(replayed: School, until: Date) -> Bool {
  not (replayed.latest is some(latest) and until < latest)
}

table Verb | operands: Str {
  enroll   | "STUDENT GROUP"
  leave    | "STUDENT"
  add      | "LAPTOP regular|loaner PLACE"
  handout  | "LAPTOP STUDENT"
  lend     | "LAPTOP STUDENT due DATE"
  swap     | "LAPTOP LOANER PLACE due DATE"
  extend   | "LAPTOP due DATE"
  move     | "LAPTOP PLACE"
  check    | "LAPTOP ok|SYMPTOM..."
  diagnose | "LAPTOP SYMPTOM defect|wear|minor-damage|major-damage [found DATE [number N]]"
  repair   | "LAPTOP SYMPTOM"
  retire   | "LAPTOP"
  appeal   | "LAPTOP SYMPTOM found DATE [number N]"
  deny     | "LAPTOP SYMPTOM found DATE [number N]"
  waive    | "LAPTOP SYMPTOM found DATE [number N]"
}

fn parse_event(words: [Str]) -> Event fails Mistake {
  verb = Verb.from_name(words.first() else "")
    else fail Mistake { message: "expected one of {Verb.all.map(each => each.name).join(", ")}" }

  event_of(verb, words[1..])
    else fail Mistake { message: "expected DATE {verb.name} {verb.operands}" }
}

fn event_of(verb: Verb, operands: [Str]) -> Event? fails Mistake {
  match (verb, operands) {
    (:enroll, [student, group]) => :enroll(student, group)
    (:leave, [student]) => :leave(student)
    (:add, [tag, role, place]) => :add(tag, try Role.from_name(role), place)
    (:handout, [tag, student]) => :hand_out(tag, student)
    (:lend, [tag, student, "due", due]) => :lend(tag, student, parse_date(due))
    (:swap, [tag, loaner, place, "due", due]) => :swap(tag, loaner, place, parse_date(due))
    (:extend, [tag, "due", due]) => :extend(tag, parse_date(due))
    (:move, [tag, place]) => :move(tag, place)
    (:check, [tag, "ok"]) => :check(tag, [])
    (:check, [tag, _, ..]) => :check(tag, operands[1..].map(symptom => Text(symptom)))
    (:diagnose, [tag, symptom, word]) => :diagnose(tag, symptom, none, try diagnosis_named(word))
    (:diagnose, [tag, symptom, word, ..]) => {
      found = try found_of(operands[3..])
      :diagnose(tag, symptom, found, try diagnosis_named(word))
    }
    (:repair, [tag, symptom]) => :repair(tag, symptom)
    (:retire, [tag]) => :retire(tag)
    (:appeal, [tag, symptom, ..]) => :appeal(tag, symptom, try found_of(operands[2..]))
    (:deny, [tag, symptom, ..]) => :deny(tag, symptom, try found_of(operands[2..]))
    (:waive, [tag, symptom, ..]) => :waive(tag, symptom, try found_of(operands[2..]))
    else => none
  }
}

fn found_of(words: [Str]) -> Found? fails Mistake {
  match words {
    ["found", date] => Found { on: parse_date(date) }
    ["found", date, "number", number] => Found { on: parse_date(date), number: try number.to_int() }
    else => none
  }
}

table diagnosis_named(word: Str) -> Diagnosis? {
  "defect"       => :defect
  "wear"         => :wear
  "minor-damage" => :damage(:minor)
  "major-damage" => :damage(:major)
  else           => none
}

fn parse_date(word: Str) -> Date fails Mistake {
  Date.parse(word) else fail Mistake { message: "expected a date as YYYY-MM-DD, and found {word}" }
}

fn explain(refusal: Refusal) -> Text {
  match refusal {
    :out_of_order(latest) => "entries go in date order, and the one before is dated {latest}"
    :unknown_group(group) => "the policy has no group {group}"
    :unknown_place(place) => "the policy has no place {place}"
    :unknown_symptom(symptom) => "the policy has no symptom {symptom}"
    :unknown_student(student) => "{student} isn't enrolled"
    :unknown_laptop(tag) => "{tag} hasn't been added"
    :already_added(tag) => "{tag} has already been added"
    :in_use(tag, student) => "{student} still has {tag}, so move it to a place first"
    :retired(tag) => "{tag} is retired"
    :is_loaner(tag) => "{tag} is a loaner, so lend it with a due date"
    :not_with_student(tag) => "no student has {tag}"
    :not_on_loan(tag) => "{tag} isn't on loan"
    :due_in_past(due) => "the due date {due} is before this entry"
    :not_open(tag, symptom) => "no check has found {symptom} on {tag} that isn't yet repaired"
    :nothing_to_diagnose(tag, symptom, some(found)) => explain_not_found(tag, symptom, found)
    :nothing_to_diagnose(tag, symptom, none) => {
      "{tag} has no open {symptom} that awaits diagnosis; for an earlier one, add: found DATE"
    }
    :ambiguous(tag, symptom) => {
      "{symptom} was newly found on {tag} more than once that day; for the first, add: number 1"
    }
    :came_back(tag, symptom) => {
      "{symptom} on {tag} came back after a check left it out; if the earlier problem is meant, "
        + "add: found DATE, or else insert the missing repair"
    }
    :earlier_undiagnosed(tag, symptom) => {
      "an earlier {symptom} on {tag} also awaits diagnosis; to say which is meant, add: found DATE"
    }
    :defect_is_final(tag, symptom) => "{symptom} on {tag} was diagnosed as a defect, which is final"
    :passed_on(tag, symptom) => {
      "{symptom} on {tag} went unrepaired to another student, so its diagnosis can't be made "
        + "harsher; log worse damage as another symptom, or else correct the earlier line"
    }
    :nothing_to_dispute(tag, symptom, found) => explain_not_found(tag, symptom, found)
    :cannot_dispute(tag, symptom, objection) => "{symptom} on {tag} {objection_text(objection)}"
  }
}

fn explain_not_found(tag: Str, symptom: Str, found: Found) -> Text {
  match found.number {
    some(number) => "no {symptom} that was newly found on {tag} on {found.on} is number {number}"
    none => "{symptom} wasn't newly found on {tag} on {found.on}"
  }
}

fn objection_text(objection: Objection) -> Text {
  match objection {
    :not_students_damage => "isn't diagnosed damage on a student's record"
    :already_waived => "is already waived"
    :already_open => "is already under appeal"
    :already_denied => "had an appeal denied, and its diagnosis hasn't changed since"
    :no_open_appeal => "isn't under appeal"
    :late(last_day) => "had to be appealed by {last_day}"
  }
}
