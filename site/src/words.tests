import ./rules/samples { flat_plan, thing }

test "what was left out is named in the list's order, and not by its day" {
  var plan = flat_plan()
  plan.field.add(thing(:wheel, 20, 900, 9))
  plan.field.add(thing(:crowd, 50, 200, 4))
  plan.field.add(thing(:truck, 10, 400, 5).leaving(5))
  expect left_out(plan) == "Big wheel and Truck come after the last day, and weren't counted."
  plan.calendar.day_count = 4
  expect left_out(plan)
    == "Big wheel, Crowd and Truck come after the last day, and weren't counted."
  plan.calendar.day_count = 10
  expect left_out(plan) is none
}
