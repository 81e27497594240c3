import ./hindrance { hindrance }
import ./samples { working_days }
import ./search
import ./verdict

test "each example goes wrong as its label says" {
  expect working_days(Example.meadow.plan()) == [true, true, false, false, false]
  expect working_days(Example.valley.plan()) == [true, true, false, false, false]
  expect working_days(Example.ridge.plan()) == [true, true, true, false, true]
  expect working_days(Example.blank.plan()) == [true, true, true, true, true]

  friday = verdict.assess(Example.valley.plan()).days[2]
  expect friday.clearance.is_clear() and friday.to_bar < 25 <= friday.to_office
}

test "the first example can be mended just by raising both antennas" {
  var plan = Example.meadow.plan()
  plan.office.set_height(800)
  plan.bar.set_height(800)
  expect verdict.assess(plan).is_approved()
}

test "the hill's example can't be mended by any kit, but can just by adding a relay" {
  var plan = Example.beacon.plan()
  expect search.cheapest(plan) is none and hindrance(plan) == :no_masts_clear
  plan.add_relay()
  expect verdict.assess(plan).is_approved() and not verdict.assess(plan).is_tight()
}

test "every example has 2 m of slack" {
  expect Example.all.all(example => example.plan().slack() == 2)
}
