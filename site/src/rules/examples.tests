import ./verdict

fn working_days(example: Example) -> List<Bool> {
  verdict.assess(example.plan()).days.map(it => it.works)
}

test "each example goes wrong as its label says" {
  expect working_days(:meadow) == [true, true, false, false, false]
  expect working_days(:valley) == [true, true, false, false, false]
  expect working_days(:ridge) == [true, true, true, false, true]
  expect working_days(:blank) == [true, true, true, true, true]

  friday = verdict.assess(Example.valley.plan()).days[2]
  expect friday.clearance.is_clear() and friday.to_bar < 25 <= friday.to_office
}
