import ./catalog { Antenna }
import ./samples { flat_plan, thing }
import ./verdict { assess }

type Start = Int where 0 <= it <= 180
type Wanted = Int where 1 <= it <= 250

test "the crowd is blamed just when that direction is fast enough on a day without it" (
  start: Start,
  need: Wanted,
  antenna: Antenna,
  from: Side,
) {
  var plan = Plan { ..flat_plan(), need }
  plan.bar.antenna = antenna
  plan.field.add(thing(:crowd, start, 200, 1))
  days = assess(plan).days
  if days[1].speed_from(from) < need {
    is_blamed = why_slow(plan, :office, from, 1) is :crowd | :crowd_and_taking_turns
    expect is_blamed == (days[0].speed_from(from) >= need)
  }
}
