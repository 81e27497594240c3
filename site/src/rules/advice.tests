import random
import ./samples { flat_plan, hill_with, least_room, relayed_hill, thing }
import ./verdict { assess }

type Start = Int where 0 <= it <= 180
type Tallness = Int where 50 <= it <= 1900
type Arrival = Int where 0 <= it <= 5

fn towered(plan: Plan, side: Side, height: MastHeight) -> Plan {
  var next = plan
  next.rig(side).set_mast(:tower)
  next.rig(side).set_height(height)
  next
}

test "the lowest clear height is the first that trying them all would find" (
  start: Start,
  height: Tallness,
  arrives: Arrival,
  side: Side,
) {
  var plan = flat_plan()
  plan.field.sketch((0, 150), (40, 0))
  plan.field.add(thing(:stage, start, height, arrives))
  expected = heights(10).first_where(tried => {
    assess(towered(plan, side, tried)).days.all(report => report.clearance.is_clear())
  })

  expect lowest_clear(plan, side) == expected
}

test "the height for the headroom is the first that trying them all would find" (
  start: Start,
  height: Tallness,
  day: Arrival,
  side: Side,
) {
  var plan = flat_plan()
  plan.field.sketch((0, 150), (40, 0))
  plan.field.add(thing(:truck, start, height, day).leaving(day))
  expected = heights(10).first_where(tried => least_room(towered(plan, side, tried)) >= 50)
  expect lowest_with_headroom(plan, side) == expected
}

test "with a relay, an end's advice is for its own hop, and the relay's is for both" {
  plan = hill_with(:marquee, 250, 270, 300, (1, none))
  expect (lowest_at_relay(plan, 0), lowest_at_relay(plan, 50)) == (some(560), some(640))
  expect (lowest_clear(plan, :bar), lowest_with_headroom(plan, :bar)) == (some(530), some(670))
  expect (lowest_clear(plan, :office), lowest_with_headroom(plan, :office))
    == (some(200), some(200))
}

test "with a relay, each advised height is the first that trying them all would find" {
  set_time_limit(2m)
  var rng = random.new(u8(each(0..24))), plan = relayed_hill()
  plan.move_relay(170 + rng.below(60))
  for start in [rng.below(190), 190 + rng.below(190)] {
    day = rng.below(6)
    plan.field.add(thing(:trees, start, 50 + rng.below(1200), day).leaving(day))
  }

  room = each(0, 50)
  for side in Side.all {
    advised = if room == 0 { lowest_clear(plan, side) } else { lowest_with_headroom(plan, side) }
    expect advised == heights(10).first_where(tried => {
      assess(towered(plan, side, tried)).days.all(report => report.hop(side).clearance.room >= room)
    })
  }

  expect lowest_at_relay(plan, room) == heights(10).first_where(tried => {
    var raised = copy plan
    if edit raised.relay is some(relay) {
      relay.rig.set_mast(:tower)
      relay.rig.set_height(tried)
    }

    least_room(raised) >= room
  })
}
