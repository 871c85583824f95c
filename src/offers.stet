// Decides who gets what machine next. An offer changes nothing until its handout or loan is logged.
pub module

import ./school { Asset, School }

pub type Offer =
  | own(tag: Text)    // Their own laptop is ready to go back to them.
  | spare(tag: Text)  // They have none to wait for, so this becomes their own.
  | loan(tag: Text)
  | keep_loan  // They already have a sound loaner.
  | wait

pub data Turn { student: Text, offer: Offer }

// The best that a student has in hand, from worst to best. A machine is unsound if it needs work or
// is due to retire, and then it doesn't count as a loan or as their own.
type InHand = nothing | unsound | loan | own

// The laptops that are ready to go out. The best of each list is last.
type Stock { kept_for: Map<Text, Text>, spares: List<Text>, loaners: List<Text> }

// Lists the students who need a laptop of their own, in the order that they're served.
pub fn list(school: School) -> List<Turn> {
  // No machine is offered twice, and only one that's ready is offered at all.
  claim every tag: Text {
    result.count(turn => gives(turn.offer, tag)) <= most_offers(school, tag)
  }

  // Each student who needs a laptop has one turn, in the right order, and nobody else has any.
  claim every name: Text {
    result.any(turn => turn.student == name) == needs_laptop(school, name)
  }

  claim every at, turn in result {
    every later in at + 1..result.size { goes_before(school, turn.student, result[later].student) }
  }

  // A student with nothing sound in hand has a turn, and isn't told to keep a broken loaner.
  claim every name, _ in school.students {
    has_sound_machine(school, name) or result.any(turn => turn.student == name)
  }

  claim every turn in result {
    if turn.offer is :keep_loan { has_sound_machine(school, turn.student) }
  }

  // Nobody who holds a machine, in whatever state, is served before one who holds none.
  claim every at, turn in result {
    every later in at + 1..result.size {
      if has_machine(school, turn.student) { has_machine(school, result[later].student) }
    }
  }

  // A student's own laptop goes back to them once it's ready, and is offered to nobody else.
  claim every turn in result { suits(school, turn.student, turn.offer) }
  claim every turn in result { gets_own_if_ready(school, turn) }

  // Nobody goes without while a machine that's ready is left over.
  claim if result.any(turn => turn.offer is :wait) {
    every tag: Text {
      result.count(turn => gives(turn.offer, tag)) == most_offers(school, tag)
    }
  }

  // Once a student has had to wait, those who are served later get no machine but their own.
  claim every at, turn in result {
    every later in at + 1..result.size {
      if turn.offer is :wait { result[later].offer is not :spare(_) | :loan(_) }
    }
  }

  // Nobody is left borrowing, with no laptop to wait for, while a spare is left over.
  claim if result.any(turn => lacks_own(school, turn)) {
    every tag, asset in school.assets {
      asset.role is :loaner
        or result.count(turn => gives(turn.offer, tag)) == most_offers(school, tag)
    }
  }

  in_hand = in_hand_by_student(school)
  var stock = Stock.of(school, in_hand), turns = List<Turn>()
  spec at_first = stock
  waiting = queue(school, in_hand)
  for at, student in waiting {
    invariant turns.size == at and every done in 0..at { turns[done].student == waiting[done] }
    invariant every tag: Text {
      turns.count(turn => gives(turn.offer, tag)) + stock.copies(tag) == most_offers(school, tag)
    }

    invariant every turn in turns { suits(school, turn.student, turn.offer) }
    invariant stock.has_unclaimed_lists(school)

    // A laptop stays kept for its student until their turn.
    invariant every name: Text {
      stock.kept_for.get(name)
        == if waiting[..at].has(name) { none } else { at_first.kept_for.get(name) }
    }

    invariant if turns.any(turn => turn.offer is :wait) {
      stock.spares.is_empty() and stock.loaners.is_empty()
    }

    invariant if turns.any(turn => lacks_own(school, turn)) { stock.spares.is_empty() }

    prove needs_laptop(school, student) and not waiting[..at].has(student)
    has_sound_loan = in_hand[student] is :loan
    prove has_sound_loan == has_sound_loaner(school, student)
    offer = stock.offer(student, has_sound_loan, awaits_own: awaited(school, student) is not none)
    prove suits(school, student, offer)
    prove if lacks_own(school, Turn { student, offer }) { awaited(school, student) is none } by {
      prove if awaited(school, student) is some(tag) {
        school.assets.has(tag) and is_kept_for(school, tag, student)
      }
    }

    turns.push(Turn { student, offer })
  }

  // Everyone that a laptop was kept for has had their turn, so none is still being kept.
  prove every name, tag in stock.kept_for { false } by { prove is_ready_for(school, tag, name) }
  prove every tag, asset in school.assets {
    asset.role is :loaner or stock.loaners.count(each => each == tag) == 0
  }

  turns
}

spec fn gives(offer: Offer, tag: Text) -> Bool {
  offer is :own(given) | :spare(given) | :loan(given) and given == tag
}

spec fn most_offers(school: School, tag: Text) -> Int {
  if school.assets.get(tag) is some(asset) and is_ready_spec(school, asset) { 1 } else { 0 }
}

spec fn has_machine(school: School, name: Text) -> Bool {
  any _, asset in school.assets { asset.laptop.holder() == :student(name) }
}

spec fn has_sound_machine(school: School, name: Text) -> Bool {
  any _, asset in school.assets { is_sound_and_held_by(school, asset, name) }
}

spec fn is_sound_and_held_by(school: School, asset: Asset, name: Text) -> Bool {
  asset.laptop.holder() == :student(name) and is_sound_spec(school, asset)
}

spec fn needs_laptop(school: School, name: Text) -> Bool {
  school.students.has(name) and not any _, asset in school.assets {
    is_sound_and_held_by(school, asset, name) and asset.due is none
  }
}

spec fn has_sound_loaner(school: School, name: Text) -> Bool {
  any _, asset in school.assets {
    is_sound_and_held_by(school, asset, name) and asset.due is not none
  }
}

// The laptop is the last one handed out to the student, hasn't been handed out to anyone since, and
// is still in service, and they need one.
spec fn is_kept_for(school: School, tag: Text, name: Text) -> Bool {
  school.students.get(name)?.own == tag
    and school.assets.get(tag) is some(asset)
    and asset.owner == name
    and is_in_service_spec(school, asset)
    and needs_laptop(school, name)
}

spec fn is_ready_for(school: School, tag: Text, name: Text) -> Bool {
  is_kept_for(school, tag, name) and most_offers(school, tag) == 1
}

spec fn gets_own_if_ready(school: School, turn: Turn) -> Bool {
  every tag, _ in school.assets {
    if is_ready_for(school, tag, turn.student) { turn.offer == :own(tag) }
  }
}

spec fn lacks_own(school: School, turn: Turn) -> Bool {
  opaque
  turn.offer is :loan(_) | :keep_loan | :wait
    and every tag, _ in school.assets { not is_kept_for(school, tag, turn.student) }
}

spec fn is_unclaimed(school: School, tag: Text) -> Bool {
  every name, _ in school.students { not is_kept_for(school, tag, name) }
}

spec fn suits(school: School, name: Text, offer: Offer) -> Bool {
  match offer {
    :own(tag) => is_kept_for(school, tag, name)
    :spare(tag) => {
      is_unclaimed(school, tag)
        and school.assets.get(tag)?.role == :regular
        and every own, _ in school.assets { not is_kept_for(school, own, name) }
    }
    :loan(tag) => is_unclaimed(school, tag) and not has_sound_loaner(school, name)
    :keep_loan => has_sound_loaner(school, name)
    :wait => not has_sound_loaner(school, name)
  }
}

spec fn band(school: School, name: Text) -> Int {
  opaque
  if not has_machine(school, name) {
    1
  } else if not has_sound_machine(school, name) {
    2
  } else {
    3
  }
}

spec fn goes_before(school: School, first: Text, second: Text) -> Bool {
  opaque
  if band(school, first) != band(school, second) {
    return band(school, first) < band(school, second)
  }

  first_since = school.students.get(first)?.waiting_since else return false
  second_since = school.students.get(second)?.waiting_since else return false
  first_since < second_since or (first_since == second_since and first < second)
}

// Each of the next three tests of a machine is checked by the spec function that follows it. The
// claims use just those, so that a slip in the code can't change them too.
fn is_in_service(school: School, asset: Asset) -> Bool {
  claim result == is_in_service_spec(school, asset)

  not asset.is_retired and not school.policy.retires(asset.laptop)
}

spec fn is_in_service_spec(school: School, asset: Asset) -> Bool {
  not asset.is_retired and asset.laptop.repeats() < school.policy.retire_after
}

fn is_sound(school: School, asset: Asset) -> Bool {
  claim result == is_sound_spec(school, asset)

  is_in_service(school, asset) and not asset.laptop.needs_work()
}

spec fn is_sound_spec(school: School, asset: Asset) -> Bool {
  is_in_service_spec(school, asset) and asset.laptop.works()
}

fn is_ready(school: School, asset: Asset) -> Bool {
  claim result == is_ready_spec(school, asset)

  asset.laptop.holder() is :place(place)
    and school.policy.places[place] is :stock
    and is_sound(school, asset)
}

spec fn is_ready_spec(school: School, asset: Asset) -> Bool {
  asset.laptop.holder() is :place(place)
    and school.policy.places.get(place) == :stock
    and is_sound_spec(school, asset)
}

fn in_hand_by_student(school: School) -> Map<Text, InHand> {
  claim describes(result, school)

  var in_hand = Map.of(school.students.keys(), student => (student, InHand.nothing))
  for _, asset in school.assets {
    invariant every name, _ in school.students {
      in_hand.get(name) is some(held)
        and (held is :own) == (any tag, each in school.assets {
          not _rest.has(tag) and is_sound_and_held_by(school, each, name) and each.due is none
        })
        and (held is :loan | :own) == (any tag, each in school.assets {
          not _rest.has(tag) and is_sound_and_held_by(school, each, name)
        })
        and (held is :nothing) == not any tag, each in school.assets {
          not _rest.has(tag) and each.laptop.holder() == :student(name)
        }
    }

    :student(student) = asset.laptop.holder() else continue
    this: InHand = match asset.due {
      _ if not is_sound(school, asset) => :unsound
      some(_) => :loan
      none => :own
    }

    if Int(this) > Int(in_hand[student]) { in_hand[student] = this }
  }

  in_hand
}

spec fn describes(in_hand: Map<Text, InHand>, school: School) -> Bool {
  every name, _ in school.students {
    in_hand.get(name) is some(held) and match held {
      :own => not needs_laptop(school, name)
      :loan => needs_laptop(school, name) and has_sound_loaner(school, name)
      :unsound => has_machine(school, name) and not has_sound_machine(school, name)
      :nothing => not has_machine(school, name)
    }
  }
}

// Those with the least in hand come first, and then whoever has waited longest.
fn queue(school: School, in_hand: Map<Text, InHand>) -> List<Text> {
  proved require describes(in_hand, school)

  claim every name: Text { result.has(name) == needs_laptop(school, name) }
  claim every at, name in result {
    every later in at + 1..result.size { goes_before(school, name, result[later]) }
  }

  var students = school.students.keys().filter(student => in_hand[student] is not :own)
  students.sort_by(student => {
    (Int(in_hand[student]), school.students[student].waiting_since, student[..])
  })

  // No two students tie, since their names differ.
  prove students.all_distinct(name => name)
  prove every at, name in students {
    every later in at + 1..students.size { name != students[later] }
  }

  // The sort's first key is the rule's.
  prove every name in students { Int(in_hand[name]) + 1 == band(school, name) }
  students
}

// Returns the laptop that's still the student's own, though it may need work or be away.
fn awaited(school: School, student: Str) -> Text? {
  claim if needs_laptop(school, student) {
    every tag: Text { (result == tag) == is_kept_for(school, tag, student) }
  }

  tag = try (try school.students.get(student)).own
  asset = school.assets[tag]
  if asset.owner == student and is_in_service(school, asset) { tag } else { none }
}

fn Stock.of(school: School, in_hand: Map<Text, InHand>) -> Stock {
  proved require describes(in_hand, school)

  claim every tag: Text { result.copies(tag) == most_offers(school, tag) }
  claim result.has_unclaimed_lists(school)
  claim every name: Text {
    every tag: Text {
      (result.kept_for.get(name) == tag) == is_ready_for(school, tag, name)
    }
  }

  var stock = Stock { kept_for: Map(), spares: [], loaners: [] }
  for tag, asset in school.assets {
    invariant every each: Text {
      stock.copies(each) == if _rest.has(each) { 0 } else { most_offers(school, each) }
    }

    invariant stock.has_unclaimed_lists(school)
    invariant every name: Text {
      every each: Text {
        (stock.kept_for.get(name) == each)
          == (is_ready_for(school, each, name) and not _rest.has(each))
      }
    }

    if not is_ready(school, asset) { continue }
    if asset.owner is some(owner) and awaited(school, owner) == tag and in_hand[owner] is not :own {
      stock.kept_for[owner] = tag
    } else if asset.role is :loaner {
      stock.loaners.push(tag)
    } else {
      stock.spares.push(tag)
    }
  }

  put_best_last(edit stock.spares, school)
  put_best_last(edit stock.loaners, school)
  stock
}

fn put_best_last(edit tags: List<Text>, school: School) {
  tags.sort_by(tag => (school.assets[tag].laptop.defects(), tag[..]))
  tags.reverse()
}

spec fn Stock.copies(self, tag: Text) -> Int {
  @kept_for.values().count(each => each == tag)
    + @spares.count(each => each == tag)
    + @loaners.count(each => each == tag)
}

spec fn Stock.has_unclaimed_lists(self, school: School) -> Bool {
  (every tag in @loaners {
    is_unclaimed(school, tag) and school.assets.get(tag)?.role == :loaner
  })
    and every tag in @spares {
      is_unclaimed(school, tag) and school.assets.get(tag)?.role == :regular
    }
}

fn Stock.offer(edit self, student: Str, has_sound_loan: Bool, awaits_own: Bool) -> Offer {
  claim every tag: Text {
    (old self).copies(tag) == @copies(tag) + if gives(result, tag) { 1 } else { 0 }
  }

  // Nobody goes without while a machine is to spare.
  claim if result is :wait { @spares.is_empty() and @loaners.is_empty() }
  claim if not awaits_own and result is :loan(_) | :keep_loan { @spares.is_empty() }

  // It takes the student's own or else the best that's left, and lends a spare only as a last
  // resort.
  claim (result is :own(_)) == (old @kept_for).has(student)
  claim match result {
    :own(tag) => (old @kept_for).get(student) == tag
    :spare(tag) => not awaits_own and (old @spares).last() == tag
    :loan(tag) => not has_sound_loan and ((old @loaners).last() else (old @spares).last()) == tag
    :keep_loan => has_sound_loan
    :wait => not has_sound_loan
  }

  claim (old @spares).starts_with(@spares) and (old @loaners).starts_with(@loaners)
  claim every name: Text {
    @kept_for.get(name) == if name == student { none } else { (old @kept_for).get(name) }
  }

  if @kept_for.swap_remove(student) is some(tag) { return :own(tag) }
  if not awaits_own and @spares.pop() is some(tag) { return :spare(tag) }
  if has_sound_loan { return :keep_loan }
  if @loaners.pop() is some(tag) { return :loan(tag) }
  if @spares.pop() is some(tag) { :loan(tag) } else { :wait }
}
