import random
import ./samples { flat_plan, hill_with, least_room, relayed_hill, thing }
import ./verdict { assess }

type Start = Int where 0 <= it <= 180
type Tallness = Int where 50 <= it <= 1900
type Arrival = Int where 0 <= it <= 5

fn towered(plan: Plan, station: Station, height: MastHeight) -> Plan {
  var next = plan
  next.rig_at(station).set_mast(:tower)
  next.rig_at(station).set_height(height)
  next
}

test "the lowest clear height is the first that trying them all would find" (
  start: Start,
  height: Tallness,
  arrives: Arrival,
  side: Side,
) {
  var plan = flat_plan()
  plan.field.sketch((0, 150), (40, 0))
  plan.field.add(thing(:stage, start, height, arrives))
  expected = heights(10).first_where(tried => {
    assess(towered(plan, :end(side), tried)).days.all(report => report.clearance.is_clear())
  })

  expect lowest_clear(plan, :end(side)) == expected
}

test "the height for the headroom is the first that trying them all would find" (
  start: Start,
  height: Tallness,
  day: Arrival,
  side: Side,
) {
  var plan = flat_plan()
  plan.field.sketch((0, 150), (40, 0))
  plan.field.add(thing(:truck, start, height, day).leaving(day))
  expected = heights(10).first_where(tried => least_room(towered(plan, :end(side), tried)) >= 50)
  expect lowest_with_headroom(plan, :end(side)) == expected
}

test "with a relay, an end's advice is for its own hop, and the relay's is for both" {
  plan = hill_with(:marquee, 250, 270, 300, (1, none))
  (station, clear, roomy) =
    each((Station.end(:office), 200, 200), (Station.relay, 560, 640), (Station.end(:bar), 530, 670))
  expect lowest_clear(plan, station) == clear and lowest_with_headroom(plan, station) == roomy
}

test "with a relay, each advised height is the first that trying them all would find" {
  set_time_limit(2m)
  var rng = random.new(u8(each(0..24))), plan = relayed_hill()
  plan.move_relay(170 + rng.below(60))
  for start in [rng.below(190), 190 + rng.below(190)] {
    day = rng.below(6)
    plan.field.add(thing(:trees, start, 50 + rng.below(1200), day).leaving(day))
  }

  room = each(0, 50)
  for station in [Station.end(:office), :relay, :end(:bar)] {
    advised = if room == 0 {
      lowest_clear(plan, station)
    } else {
      lowest_with_headroom(plan, station)
    }

    expect advised == heights(10).first_where(tried => {
      raised = towered(plan, station, tried)
      match station {
        :end(side) => assess(raised).days.all(report => report.hop(side).clearance.room >= room)
        :relay => least_room(raised) >= room
      }
    })
  }
}
