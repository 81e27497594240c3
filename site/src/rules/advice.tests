import ./samples { flat_plan, thing }

type Start = Int where 0 <= it <= 180
type Tallness = Int where 50 <= it <= 1900
type Arrival = Int where 0 <= it <= 5

fn towered(plan: Plan, side: Side, height: MastHeight) -> Plan {
  var next = plan
  next.rig(side).set_mast(:tower)
  next.rig(side).set_height(height)
  next
}

test "the lowest clear height is the first that trying them all would find" (
  start: Start,
  height: Tallness,
  arrives: Arrival,
  side: Side,
) {
  var plan = flat_plan()
  plan.field.sketch((0, 150), (40, 0))
  plan.field.add(thing(:stage, start, height, arrives))
  expected = heights(10).first_where(tried => {
    assess(towered(plan, side, tried)).days.all(report => report.clearance.is_clear())
  })

  expect lowest_clear(plan, side) == expected
}

test "no change to one end of the cheapest kit is approved for less" {
  set_time_limit(2m)
  var plan = Plan { ..flat_plan(), need: each(10, 150, 500) }
  plan.bar.set_ground_run(33)
  plan.field.add(thing(:stage, 60, 750, 2))
  plan.field.add(thing(:crowd, 170, 250, 3))
  best = cheapest(plan) else panic("there's a kit that works")
  expect assess(best).is_approved() and (best.office.ground_run, best.bar.ground_run) == (10, 33)
  for side in Side.all {
    for rig in every_rig(best.rig(side)) {
      var rival = copy best
      rival.rig(side) = rig
      expect kit.price_of(rig) >= kit.price_of(best.rig(side)) or not assess(rival).is_approved()
    }
  }
}

fn every_rig(like: Rig) -> List<Rig> {
  var rigs = List<Rig>()
  for mast in Mast.all {
    for cable in Cable.all {
      for height in heights(50) {
        rig = Rig.build(like.radio, like.antenna, mast, height, cable, like.ground_run)
          else continue
        rigs += equipped(rig, like.radio.band)
      }
    }
  }

  rigs
}

test "any kit that's approved costs at least what the search finds" (
  office: Rig,
  bar: Rig,
  start: Start,
) {
  var plan = Plan { ..flat_plan(), office, bar, need: 20 }
  if not plan.shares_band() { plan.bar.radio = office.radio }
  for side in Side.all {
    plan.rig(side).slide_to(plan.rig(side).highest().round_down(50))
  }

  plan.field.add(thing(:crowd, start, 250, 1))
  if assess(plan).is_approved() {
    best = cheapest(plan) else panic("the search missed a kit that works")
    expect price_of_pair((best.office, best.bar)) <= price_of_pair((plan.office, plan.bar))
  }
}

test "nothing clears a wheel that's taller than the towers" {
  var plan = flat_plan()
  plan.field.add(thing(:wheel, 90, 1800, 4))
  expect cheapest(plan) is none
}
