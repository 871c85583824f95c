import ./fixtures { day }

test "a laptop is wherever it was last moved to" {
  var laptop = Laptop.new(day(1), "shelf")
  expect laptop.custody() == Custody { holder: :place("shelf"), since: day(1) }

  laptop.move(day(2), :student("ann"))
  expect laptop.custody() == Custody { holder: :student("ann"), since: day(2) }
  expect laptop.history.map(record => record.custody.holder) == [:place("shelf"), :student("ann")]
}
