// What the technician decides, as opposed to what she logs.
pub module

import ./laptop { Laptop }

pub type Positive = Int where it >= 1

pub data Policy {
  retire_after: Positive,  // This many repeat faults retire a machine.
  groups: Map<Text, Group>,
  places: Map<Text, Place>,

  // Checks can only name these, since a misspelled old problem would look like a new one.
  symptoms: Set<Text>,

  appeal_within_days: Positive? = none,  // With none, no appeal is late.

  // Of the damage that one check first finds, only the worst counts.
  one_charge_per_check: Bool = false,
}

// The rules for a group of students, such as a year.
pub data Group {
  minor_allowance: Int where it >= 0,
  major_allowance: Int where it >= 0,
  take_home: TakeHome,
  counts_for_days: Positive? = none,  // With none, damage counts for good.
}

// What a student may take home while they're within their allowances.
pub type TakeHome = nothing | own_laptop | any_laptop

// Only a laptop in stock is offered to a student.
pub type Place = stock | aside

pub fn Policy.retires(self, laptop: Laptop) -> Bool {
  claim result == (laptop.repeat_faults() >= @retire_after)

  // A machine isn't retired for what people did to it, or for one defect.
  claim if result { laptop.defects() >= 2 }

  laptop.repeat_faults() >= @retire_after
}
