import ./rules/catalog { Antenna }
import ./rules/samples { flat_plan, thing }
import ./rules/verdict { assess }

type Start = Int where 0 <= it <= 180
type Wanted = Int where 1 <= it <= 250

test "the crowd is blamed just when that direction is fast enough on a day without it" (
  start: Start,
  need: Wanted,
  antenna: Antenna,
  from: Side,
) {
  var plan = Plan { ..flat_plan(), need }
  plan.bar.antenna = antenna
  plan.field.add(thing(:crowd, start, 200, 1))
  days = assess(plan).days
  if days[1].speed_from(from) < need {
    expect why_slow(plan, :office, from, 1).contains("crowd") == (days[0].speed_from(from) >= need)
  }
}

test "what was left out is named in the list's order, and not by its day" {
  var plan = flat_plan()
  plan.field.add(thing(:wheel, 20, 900, 9))
  plan.field.add(thing(:crowd, 50, 200, 4))
  plan.field.add(thing(:truck, 10, 400, 5).leaving(5))
  expect left_out(plan) == "Big wheel and Truck come after the last day, and weren't counted."
  plan.calendar.day_count = 4
  expect left_out(plan)
    == "Big wheel, Crowd and Truck come after the last day, and weren't counted."
  plan.calendar.day_count = 10
  expect left_out(plan) is none
}
