import ./samples { flat_plan, hill, hill_with, relayed_hill, staged_plan, thing }
import ./search

test "a covered relay comes first, and the obstacle that covers it soonest is named" {
  var plan = Plan { ..hill_with(:wheel, 190, 210, 3000, (4, none)), need: 1000 }
  plan.field.add(thing(:truck, 200, 300, 3).leaving(3))
  expect hindrance(plan) == :covered(1)
  plan.calendar.day_count = 3
  expect hindrance(plan) == :too_slow
}

test "what's in the way comes before the speed, on either hop" {
  expect hindrance(Plan { ..hill(), need: 1000 }) == :no_masts_clear
  var plan = Plan { ..relayed_hill(), need: 1000 }
  plan.field.add(thing(:trees, each(90, 290), 3000, 4))
  expect hindrance(plan) == :no_masts_clear
}

test "where only the thinnest oval clears, the speed is to blame" {
  expect hindrance(Plan { ..staged_plan(1751), need: 901 }) == :too_slow
  expect hindrance(Plan { ..staged_plan(1752), need: 901 }) == :no_masts_clear
}

test "a mast counts only as high as a cable can climb it" {
  var plan = flat_plan()
  plan.field.add(thing(:truck, 0, 700, 0))
  plan.office.set_cable(:glowworm)
  plan.office.set_ground_run(242)
  expect search.cheapest(plan) is none and hindrance(plan) == :cable_too_short
}

test "the slack takes its share of the cable that climbs a mast" {
  (slack, expected) = each((1, Hindrance.too_slow), (2, Hindrance.cable_too_short))
  var plan = Plan { ..flat_plan(), need: 901 }
  plan.field.add(thing(:truck, 0, 650, 0))
  plan.office.set_cable(:glowworm)
  plan.office.set_ground_run(242)
  plan.set_slack(slack)
  expect hindrance(plan) == expected
}

test "the cable is blamed right up to what the towers would clear" {
  (height, expected) = each((1751, Hindrance.cable_too_short), (1752, Hindrance.no_masts_clear))
  var plan = staged_plan(height)
  plan.bar.set_cable(:glowworm)
  plan.bar.set_ground_run(231)
  expect hindrance(plan) == expected
}
