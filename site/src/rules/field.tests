import json

test "newcomers take the widest gap, and names of their own" {
  var field = Field(Ground.flat(200, 0))
  for _ in 0..3 { field.add(field.newcomer(:truck, 1)) }
  expect field.obstacles.map(it => "{it.name} at {it.start}")
    == ["Truck at 92", "Truck 2 at 38", "Truck 3 at 146"]
}

test "a shorter field keeps its obstacles inside it" {
  var field = Field(Ground.flat(200, 0))
  field.add(field.newcomer(:truck, 1))
  field.add(Obstacle { ..field.newcomer(:crowd, 1), start: 100, width: 100 })
  expect field.widest() == field.obstacles[1] and not field.fits_in(99)
  field.set_length(100)
  expect field.obstacles.map(it => "{it.start}-{it.end()}") == ["42-58", "0-100"]
  expect json.try_decode<Field>(json.encode(field)) == field
  expect json.try_decode<Field>(json.encode(field).replace("42", "85")) is none
}
