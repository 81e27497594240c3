import ./samples { thing }

test "an obstacle is there from its arrival to its last day" {
  truck = thing(:truck, 90, 400, 1).leaving(2)
  expect List.filled_by(4, day => truck.is_there(day)) == [false, true, true, false]
  expect truck.arriving(3).last_day == 3
  expect truck.leaving(0).arrives == 0
  expect truck.leaving(none).is_there(13)
}
