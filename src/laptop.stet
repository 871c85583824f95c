// One laptop's own record: who has had it, and when.
import time { Date }

pub type Holder = student(Text) | place(Text)

// A period with one holder, which lasts until the laptop next moves.
pub data Custody { holder: Holder, since: Date }

pub type Happening = moved

// A line of a laptop's history, with the custody that the laptop was in afterward.
pub data Record { date: Date, what: Happening, custody: Custody }

pub type Laptop { pub readonly history: List<Record> }
  // A laptop always has a holder, which changes only when the laptop is moved.
  claim @history.size > 0
  claim every at in 1..@history.size {
    @history[at].what is :moved or @history[at].custody == @history[at - 1].custody
  }

pub fn Laptop.new(date: Date, place: Str) -> Laptop {
  claim result.holder() == :place(place)

  custody = Custody { holder: :place(place), since: date }
  Laptop { history: [Record { date, what: :moved, custody }] }
}

pub fn Laptop.custody(self) -> read Custody { @history[@history.size - 1].custody }

pub fn Laptop.holder(self) -> read Holder { @custody().holder }

pub fn Laptop.move(edit self, date: Date, take holder: Holder) {
  claim @holder() == old holder

  @history.push(Record { date, what: :moved, custody: Custody { holder, since: date } })
}
