// A school's laptops and students, built up by applying the log's events in order.
pub module

import time { Date }
import ./dispute { Objection, Step }
import ./laptop { Diagnosis, Found, Holder, Laptop }
import ./policy { Policy }

pub type Role = regular | loaner

pub type Event =
  | enroll(student: Text, group: Text)  // This also moves a student to another group.
  | leave(student: Text)
  | add(tag: Text, role: Role, place: Text)
  | hand_out(tag: Text, student: Text)
  | lend(tag: Text, student: Text, due: Date)
  | swap(tag: Text, loaner: Text, place: Text, due: Date)  // The laptop goes to the place.
  | extend(tag: Text, due: Date)
  | move(tag: Text, place: Text)
  | check(tag: Text, symptoms: List<Text>)
  | diagnose(tag: Text, symptom: Text, found: Found?, diagnosis: Diagnosis)
  | repair(tag: Text, symptom: Text)
  | retire(tag: Text)
  | appeal(tag: Text, symptom: Text, found: Found)
  | deny(tag: Text, symptom: Text, found: Found)
  | waive(tag: Text, symptom: Text, found: Found)

pub type Refusal =
  | out_of_order(latest: Date)
  | unknown_group(Text)
  | unknown_place(Text)
  | unknown_symptom(Text)
  | unknown_student(Text)
  | unknown_laptop(Text)
  | already_added(tag: Text)
  | in_use(tag: Text, student: Text)
  | retired(tag: Text)
  | is_loaner(tag: Text)
  | not_with_student(tag: Text)
  | not_on_loan(tag: Text)
  | due_in_past(due: Date)
  | not_open(tag: Text, symptom: Text)
  | nothing_to_diagnose(tag: Text, symptom: Text, found: Found?)
  | ambiguous(tag: Text, symptom: Text)            // It was found more than once on the day given.
  | came_back(tag: Text, symptom: Text)            // A check left it out, and a later one named it.
  | earlier_undiagnosed(tag: Text, symptom: Text)  // A repaired one also awaits diagnosis.
  | defect_is_final(tag: Text, symptom: Text)
  | passed_on(tag: Text, symptom: Text)  // It's harsher, and another student has had the laptop.
  | nothing_to_dispute(tag: Text, symptom: Text, found: Found)
  | cannot_dispute(tag: Text, symptom: Text, objection: Objection)

// A laptop in the school's inventory.
pub data Asset {
  laptop: Laptop,
  role: Role,
  owner: Text? = none,  // Who it was last handed out to, even if it has come back since.
  due: Date? = none,    // Only a laptop that's on loan has one.
  is_retired: Bool = false,
}

pub data Student {
  group: Text,
  holds: Set<Text> = Set(),
  own: Text? = none,    // The last laptop that was handed out to them.
  waiting_since: Date,  // When they enrolled, or last gave up a laptop that was handed out.

  // Damage that was found by this day had lapsed at their latest `enroll`, and stays so.
  lapsed_at_enroll: Date? = none,
}

pub type School {
  pub readonly policy: Policy,
  pub readonly assets: Map<Text, Asset> = Map(),
  pub readonly students: Map<Text, Student> = Map(),
  leavers: Map<Text, Student> = Map(),  // Each is as they were when they last left.
  pub readonly latest: Date? = none,
}
  // The laptops and the students agree on who has what, so no two students have the same laptop.
  claim every tag, asset in @assets {
    if asset.laptop.holder() is :student(name) {
      @students.get(name) is some(student) and student.holds.has(tag)
    }
  }
  claim every name, student in @students {
    every tag in student.holds {
      @assets.get(tag) is some(asset) and asset.laptop.holder() == :student(name)
    }
  }

  // A student holds a laptop as their own or on loan, and never one that's retired. A loan ends
  // when the laptop comes back, and a loaner is nobody's own.
  claim every _, asset in @assets {
    match asset.laptop.holder() {
      :student(name) => not asset.is_retired and (asset.due is not none or asset.owner == name)
      :place(place) => asset.due is none and @policy.places.has(place)
    }
  }
  claim every _, asset in @assets { asset.role is :regular or asset.owner is none }

  // A student's group and own laptop can be looked up.
  claim every _, student in @students {
    @policy.groups.has(student.group) and if student.own is some(tag) { @assets.has(tag) }
  }
  claim every _, leaver in @leavers { @policy.groups.has(leaver.group) }

pub fn School.new(take policy: Policy) -> School { School { policy } }

// Events on one day take effect in the order that they're applied.
pub fn School.apply(edit self, date: Date, event: Event) fails Refusal {
  claim succeeds == (old self).allows(date, event)
  claim if fails { identical(self, old self) }

  // A laptop goes where the event sends it, and every other laptop stays where it was.
  claim if succeeds {
    every tag: Text { @holder_of(tag) == (old self).holder_after(event, tag) }
  }

  // An event reaches the laptop that it names, with its date, and no other.
  claim if succeeds {
    every tag, asset in @assets { (old self).leads_to(date, event, tag, asset.laptop) }
  }

  // Only a handout makes a laptop someone's own, and only giving that up restarts their wait.
  claim if succeeds {
    every tag, asset in @assets {
      asset.owner == (old self).owner_after(event, tag)
        and asset.due == (old self).due_after(event, tag)
        and asset.role == (old self).role_after(event, tag)
        and asset.is_retired
          == (event == :retire(tag) or (old @assets).get(tag)?.is_retired == true)
    }
  }

  claim if succeeds {
    every name: Text {
      @students.get(name)?.group == (old self).group_after(event, name)
    }
  }

  claim if succeeds {
    every name, student in @students {
      student.own == (old self).own_after(event, name)
        and student.waiting_since == (old self).wait_start_after(date, event, name)
    }
  }

  // Damage that has lapsed by an event's day stays so. Only an enroll changes when the rest lapses.
  claim if succeeds { @lapses_follow(old self, date, event) }

  // An appeal or a waiver charges nobody anything new.
  claim if event is :appeal(_, _, _) | :waive(_, _, _) { @charges_no_more_than(old self) }

  claim identical(@policy, old @policy)
  claim if succeeds { @latest == date }

  if @latest is some(latest) and date < latest { fail :out_of_order(latest) }
  match event {
    :enroll(student, group) => @enroll(date, student, group)
    :leave(student) => @leave(student)
    :add(tag, role, place) => @add(date, tag, role, place)
    :hand_out(tag, student) => @hand_out(date, tag, student)
    :lend(tag, student, due) => @lend(date, tag, student, due)
    :swap(tag, loaner, place, due) => @swap(date, tag, loaner, place, due)
    :extend(tag, due) => @extend(date, tag, due)
    :move(tag, place) => @move(date, tag, place)
    :check(tag, symptoms) => @check(date, tag, symptoms)
    :diagnose(tag, symptom, found, diagnosis) => @diagnose(date, tag, symptom, found, diagnosis)
    :repair(tag, symptom) => @repair(date, tag, symptom)
    :retire(tag) => @retire(tag)
    :appeal(tag, symptom, found) => @take_step(date, :appeal, tag, symptom, found)
    :deny(tag, symptom, found) => @take_step(date, :deny, tag, symptom, found)
    :waive(tag, symptom, found) => @take_step(date, :waive, tag, symptom, found)
  }

  @latest = date
}

// Returns none if the school has no such laptop.
pub fn School.holder_of(self, tag: Str) -> Holder? { (try @assets.get(tag)).laptop.holder() }

// Returns the last day whose damage is too old to count against the student today, if any is. A
// leaver's damage goes on lapsing under the group that they left.
internal fn School.lapsed_through(self, name: Str, today: Date) -> Date? {
  claim every found: Date {
    (result is some(last) and found <= last) == @has_lapsed(name, found, today)
  }

  roll = if @students.has(name) { @students } else { @leavers }
  student = try roll.get(name)
  days = @policy.groups[student.group].counts_for_days else return student.lapsed_at_enroll
  too_old = today.plus_days(-days) else return student.lapsed_at_enroll
  if student.lapsed_at_enroll is some(kept) and kept > too_old { kept } else { too_old }
}

// Says whether damage that was found on that day is too old to count against the student today.
pub spec fn School.has_lapsed(self, name: Str, found: Date, today: Date) -> Bool {
  student = (@students.get(name) else @leavers.get(name)) else return false
  (student.lapsed_at_enroll is some(last) and found <= last)
    or @is_too_old(student.group, found, today)
}

spec fn School.is_too_old(self, group: Text, found: Date, today: Date) -> Bool {
  @policy.groups.get(group)?.counts_for_days is some(days)
    and today.day_number() >= found.day_number() + days
}

// Says whether the event can have happened, as README.md describes each entry.
spec fn School.allows(self, date: Date, event: Event) -> Bool {
  if @latest is some(latest) and date < latest { return false }
  match event {
    :enroll(_, group) => @policy.groups.has(group)
    :leave(name) => {
      @students.has(name) and every _, asset in @assets { asset.laptop.holder() != :student(name) }
    }
    :add(tag, _, place) => not @assets.has(tag) and @policy.places.has(place)
    :hand_out(tag, name) => @is_free(tag) and @assets[tag].role is :regular and @students.has(name)
    :lend(tag, name, due) => @is_free(tag) and @students.has(name) and date <= due
    :swap(tag, loaner, place, due) => {
      @holder_of(tag) is some(:student(_))
        and @is_free(loaner)
        and @policy.places.has(place)
        and date <= due
    }
    :extend(tag, due) => @assets.get(tag)?.due is not none and date <= due
    :move(tag, place) => @assets.has(tag) and @policy.places.has(place)
    :check(tag, symptoms) => {
      @assets.has(tag) and every symptom in symptoms { @policy.symptoms.has(symptom) }
    }
    :diagnose(tag, symptom, found, diagnosis) => {
      @policy.symptoms.has(symptom)
        and @assets.get(tag) is some(asset)
        and asset.laptop.can_diagnose(symptom, found, diagnosis)
    }
    :repair(tag, symptom) => {
      @policy.symptoms.has(symptom)
        and @assets.get(tag) is some(asset)
        and asset.laptop.has_open(symptom)
    }
    :retire(tag) => @is_free(tag)
    :appeal(tag, symptom, found) => @allows_step(date, :appeal, tag, symptom, found)
    :deny(tag, symptom, found) => @allows_step(date, :deny, tag, symptom, found)
    :waive(tag, symptom, found) => @allows_step(date, :waive, tag, symptom, found)
  }
}

spec fn School.allows_step(
  self,
  date: Date,
  step: Step,
  tag: Text,
  symptom: Text,
  found: Found,
) -> Bool {
  @policy.symptoms.has(symptom)
    and @assets.get(tag) is some(asset)
    and asset.laptop.can_take_step(date, step, symptom, found, @policy)
}

// `privileges.counts_never_rise` shows what this means for each student.
pub spec fn School.charges_no_more_than(self, was: School) -> Bool {
  identical(@policy, was.policy)
    and identical(@students, was.students)
    and @assets.size == was.assets.size
    and every at, asset in @assets.values() {
      asset.laptop.charges_no_more_than(was.assets.values()[at].laptop)
    }
}

spec fn School.lapses_follow(self, was: School, date: Date, event: Event) -> Bool {
  every name: Text, found: Date, later: Date {
    @has_lapsed(name, found, later)
      == if event is :enroll(it, group) and it == name {
        was.has_lapsed(name, found, date) or was.is_too_old(group, found, later)
      } else {
        was.has_lapsed(name, found, later)
      }
  }
}

// Neither time nor any event brings lapsed damage back, since `School.apply` meets the first
// requirement.
pub proof fn lapsed_stays_lapsed(
  before: School,
  after: School,
  date: Date,
  event: Event,
  earlier: Date,
  later: Date,
) {
  require after.lapses_follow(before, date, event), earlier <= date and date <= later

  claim every name: Text, found: Date {
    if before.has_lapsed(name, found, earlier) {
      before.has_lapsed(name, found, later) and after.has_lapsed(name, found, later)
    }
  }
}

spec fn School.is_free(self, tag: Text) -> Bool {
  @assets.get(tag) is some(asset) and not asset.is_retired and asset.laptop.holder() is :place(_)
}

spec fn School.holder_after(self, event: Event, tag: Text) -> Holder? {
  match event {
    :add(moved, _, place) | :move(moved, place) if moved == tag => :place(place)
    :hand_out(moved, student) | :lend(moved, student, _) if moved == tag => :student(student)
    :swap(moved, _, place, _) if moved == tag => :place(place)
    :swap(replaced, loaner, _, _) if loaner == tag => @holder_of(replaced)
    else => @holder_of(tag)
  }
}

// Says whether `now` is what the event makes of this school's laptop `tag`.
spec fn School.leads_to(self, date: Date, event: Event, tag: Text, now: Laptop) -> Bool {
  some(Asset { laptop: was, .. }) = @assets.get(tag)
    else return event is :add(added, _, place) and added == tag and now.is_new(date, place)

  match event {
    :move(it, place) | :swap(it, _, place, _) if it == tag => {
      now.is_after_move(was, date, :place(place))
    }
    :hand_out(it, student) | :lend(it, student, _) if it == tag => {
      now.is_after_move(was, date, :student(student))
    }
    :swap(replaced, it, _, _) if it == tag => {
      @holder_of(replaced) is some(holder) and now.is_after_move(was, date, holder)
    }
    :check(it, symptoms) if it == tag => now.is_after_check(was, date, symptoms)
    :diagnose(it, symptom, found, diagnosis) if it == tag => {
      now.is_after_diagnosis(was, date, symptom, found, diagnosis)
    }
    :repair(it, symptom) if it == tag => now.is_after_repair(was, date, symptom)
    :appeal(it, symptom, found) if it == tag =>
      now.is_after_step(was, date, :appeal, symptom, found)
    :deny(it, symptom, found) if it == tag => now.is_after_step(was, date, :deny, symptom, found)
    :waive(it, symptom, found) if it == tag => now.is_after_step(was, date, :waive, symptom, found)
    else => identical(now, was)
  }
}

spec fn School.owner_after(self, event: Event, tag: Text) -> Text? {
  if event is :hand_out(it, student) and it == tag { student } else { @assets.get(tag)?.owner }
}

spec fn School.due_after(self, event: Event, tag: Text) -> Date? {
  match event {
    :lend(it, _, due) | :swap(_, it, _, due) | :extend(it, due) if it == tag => due
    :move(it, _) | :swap(it, _, _, _) if it == tag => none
    else => @assets.get(tag)?.due
  }
}

spec fn School.role_after(self, event: Event, tag: Text) -> Role? {
  if event is :add(it, role, _) and it == tag { role } else { @assets.get(tag)?.role }
}

spec fn School.group_after(self, event: Event, name: Text) -> Text? {
  match event {
    :enroll(it, group) if it == name => group
    :leave(it) if it == name => none
    else => @students.get(name)?.group
  }
}

spec fn School.own_after(self, event: Event, name: Text) -> Text? {
  if event is :hand_out(tag, it) and it == name { tag } else { @students.get(name)?.own }
}

spec fn School.wait_start_after(self, date: Date, event: Event, name: Text) -> Date {
  student = @students.get(name) else return date
  gives_up_own = event is :move(tag, _) | :swap(tag, _, _, _)
    and @assets.get(tag) is some(asset)
    and asset.laptop.holder() == :student(name)
    and asset.due is none

  if gives_up_own { date } else { student.waiting_since }
}

fn School.enroll(edit self, date: Date, name: Str, group: Str) fails Refusal {
  if not @policy.groups.has(group) { fail :unknown_group(group) }
  lapsed = @lapsed_through(name, date)
  edit student = @students.get_or_insert(name, Student { group, waiting_since: date })
  student.group = group
  student.lapsed_at_enroll = lapsed
}

fn School.leave(edit self, student: Str) fails Refusal {
  @ensure_student(student)
  if @students[student].holds.keys().first() is some(tag) { fail :in_use(tag, student) }
  @leavers[student] = @students[student]
  _ = @students.swap_remove(student)
}

fn School.add(edit self, date: Date, tag: Str, role: Role, place: Str) fails Refusal {
  if @assets.has(tag) { fail :already_added(tag) }
  @ensure_place(place)
  @assets[tag] = Asset { laptop: Laptop.new(date, place), role }
}

fn School.hand_out(edit self, date: Date, tag: Str, name: Str) fails Refusal {
  @ensure_free(tag)
  edit student = @students.get(name) else fail :unknown_student(name)
  edit asset = @assets[tag]
  if asset.role is :loaner { fail :is_loaner(tag) }
  asset.laptop.move(date, :student(name))
  asset.owner = name
  student.own = tag
  student.holds.add(tag)
}

// Any laptop can be lent, and stays kept for its owner if it has one.
fn School.lend(edit self, date: Date, tag: Str, student: Str, due: Date) fails Refusal {
  @ensure_free(tag)
  @ensure_student(student)
  if due < date { fail :due_in_past(due) }
  edit asset = @assets[tag]
  asset.laptop.move(date, :student(student))
  asset.due = due
  @students[student].holds.add(tag)
}

fn School.swap(edit self, date: Date, tag: Str, loaner: Str, place: Str, due: Date) fails Refusal {
  holder = @holder_of(tag) else fail :unknown_laptop(tag)
  :student(student) = holder else fail :not_with_student(tag)

  // The place is tested first, so that the move can't be refused after the loan is made.
  @ensure_place(place)
  @lend(date, loaner, student, due)
  @move(date, tag, place)
}

fn School.extend(edit self, date: Date, tag: Str, due: Date) fails Refusal {
  edit asset = @assets.get(tag) else fail :unknown_laptop(tag)
  if asset.due is none { fail :not_on_loan(tag) }
  if due < date { fail :due_in_past(due) }
  asset.due = due
}

fn School.move(edit self, date: Date, tag: Str, place: Str) fails Refusal {
  @ensure_place(place)
  edit asset = @assets.get(tag) else fail :unknown_laptop(tag)
  if asset.laptop.holder() is :student(name) {
    edit student = @students[name]
    _ = student.holds.swap_remove(tag)
    if asset.due is none { student.waiting_since = date }
  }

  asset.laptop.move(date, :place(place))
  asset.due = none
}

fn School.check(edit self, date: Date, tag: Str, symptoms: [Text]) fails Refusal {
  for symptom in symptoms { @ensure_symptom(symptom) }
  edit asset = @assets.get(tag) else fail :unknown_laptop(tag)
  asset.laptop.check(date, symptoms)
}

fn School.diagnose(
  edit self,
  date: Date,
  tag: Str,
  symptom: Str,
  found: Found?,
  diagnosis: Diagnosis,
) fails Refusal {
  @ensure_symptom(symptom)
  edit asset = @assets.get(tag) else fail :unknown_laptop(tag)
  match asset.laptop.diagnose(date, symptom, found, diagnosis) {
    :recorded => {}
    :no_such_problem => fail :nothing_to_diagnose(tag, symptom, found)
    :ambiguous => fail :ambiguous(tag, symptom)
    :came_back => fail :came_back(tag, symptom)
    :earlier_undiagnosed => fail :earlier_undiagnosed(tag, symptom)
    :defect_is_final => fail :defect_is_final(tag, symptom)
    :passed_on => fail :passed_on(tag, symptom)
  }
}

fn School.repair(edit self, date: Date, tag: Str, symptom: Str) fails Refusal {
  @ensure_symptom(symptom)
  edit asset = @assets.get(tag) else fail :unknown_laptop(tag)
  if not asset.laptop.repair(date, symptom) { fail :not_open(tag, symptom) }
}

fn School.retire(edit self, tag: Str) fails Refusal {
  @ensure_free(tag)
  @assets[tag].is_retired = true
}

fn School.take_step(edit self, date: Date, step: Step, tag: Str, symptom: Str, found: Found)
    fails Refusal {
  @ensure_symptom(symptom)
  edit asset = @assets.get(tag) else fail :unknown_laptop(tag)
  match asset.laptop.take_step(date, step, symptom, found, @policy) {
    :recorded => {}
    :no_such_problem => fail :nothing_to_dispute(tag, symptom, found)
    :ambiguous => fail :ambiguous(tag, symptom)
    :refused(objection) => fail :cannot_dispute(tag, symptom, objection)
  }
}

// A laptop is free if it's in service and no student holds it.
fn School.ensure_free(self, tag: Str) fails Refusal {
  asset = @assets.get(tag) else fail :unknown_laptop(tag)
  if asset.is_retired { fail :retired(tag) }
  if asset.laptop.holder() is :student(student) { fail :in_use(tag, student) }
}

fn School.ensure_student(self, student: Str) fails Refusal {
  if not @students.has(student) { fail :unknown_student(student) }
}

fn School.ensure_place(self, place: Str) fails Refusal {
  if not @policy.places.has(place) { fail :unknown_place(place) }
}

fn School.ensure_symptom(self, symptom: Str) fails Refusal {
  if not @policy.symptoms.has(symptom) { fail :unknown_symptom(symptom) }
}
