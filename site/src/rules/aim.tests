import ./samples { flat_plan }

test "the two ends face each other" {
  var plan = Plan { ..flat_plan(), bearing: 200 }
  expect (bearing(plan, :office), bearing(plan, :bar)) == (200, 20)

  // The bar's ground is 5 m higher and its mast 2 m taller, and 7 m in 200 m is 2.0°.
  plan.field.sketch((40, 500), (40, 500))
  plan.bar.set_height(800)
  expect tilt(plan, :office).to_fixed(2) == "2.00" and tilt(plan, :bar).to_fixed(2) == "-2.00"
}

test "a beam at an antenna's tilt lands on the next antenna" (plan: Plan) {
  ground = plan.field.ground
  (office, bar) = (ground.levels[0] + plan.office.height, ground.levels[40] + plan.bar.height)
  if plan.relay is some(relay) {
    middle = ground.level_at(relay.position) + relay.rig.height
    expect_landing(tilt(plan, :office), relay.position, middle - office)
    expect_landing(relay_tilt(plan, :office), relay.position, office - middle)
    expect_landing(relay_tilt(plan, :bar), ground.length - relay.position, bar - middle)
    expect_landing(tilt(plan, :bar), ground.length - relay.position, middle - bar)
  } else {
    expect_landing(tilt(plan, :office), ground.length, bar - office)
    expect_landing(tilt(plan, :bar), ground.length, office - bar)
  }
}

fn expect_landing(degrees: F64, metres: Int, rise: Int) {
  expect (degrees.to_radians().tan() * F64(metres * 100) - F64(rise)).abs() < 0.001
}

test "a bearing takes the nearest point of the compass" {
  expect [0, 22, 23, 200, 337, 338].map(it => compass_point(it)) == ["N", "N", "NE", "S", "NW", "N"]
}
