import ./samples { flat_plan }

test "the two ends face each other" {
  var plan = Plan { ..flat_plan(), bearing: 200 }
  expect (bearing(plan, :office), bearing(plan, :bar)) == (200, 20)

  // The bar's ground is 5 m higher and its mast 2 m taller, and 7 m in 200 m is 2.0°.
  plan.field.sketch((40, 500), (40, 500))
  plan.bar.set_height(800)
  expect tilt(plan, :office).to_fixed(2) == "2.00" and tilt(plan, :bar).to_fixed(2) == "-2.00"
}

test "a beam at an antenna's tilt lands on the other antenna" (plan: Plan) {
  ground = plan.field.ground
  rise = F64(ground.levels[40] + plan.bar.height - ground.levels[0] - plan.office.height)
  run = F64(ground.length * 100)
  expect (tilt(plan, :office).to_radians().tan() * run - rise).abs() < 0.001
  expect (tilt(plan, :bar).to_radians().tan() * run + rise).abs() < 0.001
}

test "a bearing takes the nearest point of the compass" {
  expect [0, 22, 23, 200, 337, 338].map(it => compass_point(it)) == ["N", "N", "NE", "S", "NW", "N"]
}
