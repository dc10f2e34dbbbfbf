import ../share/dates { in_march }
import ./helpers/samples { booking }

test "trials at neighboring signals clash over both of them" {
  (anns, bos) = (booking("ann", 202, :shares, 8, 12), booking("bo", 203, :shares, 12, 16))
  expect bos.clashes_with(anns) and bos.contested_with(anns) == [203, 202]
}

test "trials two blocks apart both hold the signal between them" {
  expect not booking("bo", 204, :shares, 8, 12).clashes_with(booking("ann", 202, :shares, 8, 12))
}

test "a group can't be borrowed while someone holds one of its signals" {
  (anns, bos) = (booking("ann", 202, :shares, 8, 12), booking("bo", 105, :cycle, 8, 12))
  expect bos.clashes_with(anns) and bos.contested_with(anns) == [102]
}

test "someone may borrow a signal that they hold, but not one that they've borrowed" {
  first = booking("ann", 202, :shares, 8, 12)
  expect not booking("ann", 203, :shares, 8, 12).clashes_with(first)
  expect booking("ann", 203, :cycle, 8, 12).clashes_with(first)
}

test "the first clear dates are in the first gap that's long enough" {
  taken = [
    booking("cy", 201, :cycle, 16, 19),
    booking("ann", 202, :shares, 8, 12),
    booking("di", 404, :shares, 13, 25),
  ]

  expect booking("bo", 203, :shares, 9, 11).first_clear_dates(taken, 99) == in_march(13, 15)
  expect booking("bo", 203, :shares, 9, 12).first_clear_dates(taken, 11) == in_march(20, 23)
  expect booking("bo", 203, :shares, 9, 12).first_clear_dates(taken, 10) is none
}
