import ../share/dates { in_march, march }
import ./helpers/samples { sample_loan }

test "an overdue loan takes up its signals through today" {
  loan = sample_loan(1, "ann", 202, 1, 5)
  expect loan.booking_as_of([copy loan], march(3)).dates == in_march(1, 5)
  expect loan.booking_as_of([copy loan], march(9)).dates == in_march(1, 9)
}
