import random
import ./catalog { Antenna, Cable, Mast, Radio }
import ./obstacle { Kind }
import ./rig { GroundRun, Slack }
import ./samples { awkward_site, flat_plan, hill_with, relayed_hill, thing }
import ./signal

type Start = Int where 0 <= it <= 180
type Tallness = Int where 50 <= it <= 1900
type Arrival = Int where 0 <= it <= 5

fn towered(plan: Plan, side: Side, height: MastHeight) -> Plan {
  var next = plan
  next.rig(side).set_mast(:tower)
  next.rig(side).set_height(height)
  next
}

test "the lowest clear height is the first that trying them all would find" (
  start: Start,
  height: Tallness,
  arrives: Arrival,
  side: Side,
) {
  var plan = flat_plan()
  plan.field.sketch((0, 150), (40, 0))
  plan.field.add(thing(:stage, start, height, arrives))
  expected = heights(10).first_where(tried => {
    assess(towered(plan, side, tried)).days.all(report => report.clearance.is_clear())
  })

  expect lowest_clear(plan, side) == expected
}

test "the height for the headroom is the first that trying them all would find" (
  start: Start,
  height: Tallness,
  day: Arrival,
  side: Side,
) {
  var plan = flat_plan()
  plan.field.sketch((0, 150), (40, 0))
  plan.field.add(thing(:truck, start, height, day).leaving(day))
  expected = heights(10).first_where(tried => least_room(towered(plan, side, tried)) >= 50)
  expect lowest_with_headroom(plan, side) == expected
}

test "with a relay, an end's advice is for its own hop, and the relay's is for both" {
  plan = hill_with(:marquee, 250, 270, 300, (1, none))
  expect (lowest_at_relay(plan, 0), lowest_at_relay(plan, 50)) == (some(560), some(640))
  expect (lowest_clear(plan, :bar), lowest_with_headroom(plan, :bar)) == (some(530), some(670))
  expect (lowest_clear(plan, :office), lowest_with_headroom(plan, :office))
    == (some(200), some(200))
}

test "with a relay, each advised height is the first that trying them all would find" {
  set_time_limit(2m)
  var rng = random.new(u8(each(0..24))), plan = relayed_hill()
  plan.move_relay(170 + rng.below(60))
  for start in [rng.below(190), 190 + rng.below(190)] {
    day = rng.below(6)
    plan.field.add(thing(:trees, start, 50 + rng.below(1200), day).leaving(day))
  }

  room = each(0, 50)
  for side in Side.all {
    advised = if room == 0 { lowest_clear(plan, side) } else { lowest_with_headroom(plan, side) }
    expect advised == heights(10).first_where(tried => {
      assess(towered(plan, side, tried)).days.all(report => report.hop(side).clearance.room >= room)
    })
  }

  expect lowest_at_relay(plan, room) == heights(10).first_where(tried => {
    var raised = copy plan
    if edit raised.relay is some(relay) {
      relay.rig.set_mast(:tower)
      relay.rig.set_height(tried)
    }

    least_room(raised) >= room
  })
}

fn least_room(plan: Plan) -> Int {
  assess(plan).days.map(report => report.clearance.room).min() else panic("there are no days")
}

fn is_roomy(plan: Plan) -> Bool { assess(plan).is_approved() and least_room(plan) >= 50 }

test "no change to one end of the cheapest kit is approved with its headroom for less" {
  set_time_limit(2m)
  var plan = Plan { ..flat_plan(), need: each(10, 150, 500) }
  plan.bar.set_ground_run(33)
  plan.field.add(thing(:stage, 60, 750, 2))
  plan.field.add(thing(:crowd, 170, 250, 3))
  best = cheapest(plan) else panic("there's a kit that works")
  expect is_roomy(best) and (best.office.ground_run, best.bar.ground_run) == (10, 33)
  for side in Side.all {
    for rig in every_rig(best.rig(side)) {
      var rival = copy best
      rival.rig(side) = rig
      expect kit.price_of(rig) >= kit.price_of(best.rig(side)) or not is_roomy(rival)
    }
  }
}

fn every_rig(like: Rig) -> List<Rig> {
  var rigs = List<Rig>()
  for mast in Mast.all {
    for cable in Cable.all {
      for height in heights(50) {
        rig = Rig.build(
          like.radio,
          like.antenna,
          mast,
          height,
          cable,
          like.ground_run,
          slack: like.slack,
        ) else continue
        rigs += equipped(rig, like.radio.band)
      }
    }
  }

  rigs
}

test "no kit that's approved is better than what the search finds" (
  office: Rig,
  bar: Rig,
  start: Start,
) {
  // A plan has one slack, and both cables have room for the lesser.
  var near = office, far = bar
  near.set_slack(min(office.slack, bar.slack))
  far.set_slack(near.slack)
  var plan = Plan { ..flat_plan(), office: near, bar: far, need: 20 }
  if not plan.hop(:office).shares_band() { plan.bar.radio = office.radio }
  for side in Side.all {
    plan.rig(side).slide_to(plan.rig(side).highest().round_down(50))
  }

  plan.field.add(thing(:crowd, start, 250, 1))
  if assess(plan).is_approved() {
    best = cheapest(plan) else panic("the search missed a kit that works")
    expect is_roomy(best) or not is_roomy(plan)
    if is_roomy(best) == is_roomy(plan) {
      expect price_of_pair((best.office, best.bar)) <= price_of_pair((plan.office, plan.bar))
    }
  }
}

test "nothing clears a wheel that's taller than the towers" {
  var plan = flat_plan()
  plan.field.add(thing(:wheel, 90, 1800, 4))
  expect cheapest(plan) is none
}

// A slow model of the search, which has the verdict judge every pair of heights, and every pair of
// radio, antenna and cable. Those can be tried apart, since a clear oval's speed is proved not to
// depend on its height.
fn least_price(plan: Plan, room: Int) -> Int? {
  var prices = List<Int>()
  for band in Band.all {
    clear = clear_heights(plan, band, room)
    at_bar = outfits(band, plan.bar.ground_run, plan.slack())
    for near in outfits(band, plan.office.ground_run, plan.slack()) {
      for far in at_bar {
        trial = Plan { ..plan, office: near.sample, bar: far.sample }
        if Side.all.any(side => is_ever_slow(trial, side)) { continue }
        totals = clear.filter_map(
          ((office, bar)) => some((try near.prices[office]) + (try far.prices[bar]))
        )
        if totals.min() is some(least) { prices.push(least) }
      }
    }
  }

  prices.min()
}

// The model's heights are numbered, from 2 m up to 18 m in half metres.
const height_count = 33

fn height_numbered(number: Int) -> MastHeight { 200 + 50 * number }

fn on_tower(radio: Radio, number: Int) -> Rig {
  Rig.build(radio, :coaster, :tower, height_numbered(number), :mudlark, 0) else panic("it fits")
}

fn clear_heights(plan: Plan, band: Band, room: Int) -> List<(Int, Int)> {
  radio = Radio.all.first_where(it => it.band == band) else return []
  var clear = List<(Int, Int)>()
  for office in 0..height_count {
    for bar in 0..height_count {
      trial = Plan { ..plan, office: on_tower(radio, office), bar: on_tower(radio, bar) }
      if least_room(trial) >= room { clear.push((office, bar)) }
    }
  }

  clear
}

fn is_ever_slow(plan: Plan, from: Side) -> Bool {
  List
    .filled_by(
      plan.calendar.day_count,
      day => signal.speed(plan.field, plan.hop(:office), from, day, 0),
    )
    .any(speed => speed < plan.need)
}

// A radio, an antenna and a cable, with the least that a rig of them costs at each height.
data Outfit { sample: Rig, prices: List<Int?> }

fn outfits(band: Band, ground_run: GroundRun, slack: Slack) -> List<Outfit> {
  var found = List<Outfit>()
  for radio in Radio.all.filter(it => it.band == band) {
    for antenna in Antenna.all {
      for cable in Cable.all {
        sample =
          Rig.build(radio, antenna, :tripod, 200, cable, 0, slack: slack) else panic("it fits")
        prices = List.filled_by(height_count, number => {
          rigs = Mast.all.filter_map(
            mast => Rig.build(
              radio,
              antenna,
              mast,
              height_numbered(number),
              cable,
              ground_run,
              slack: slack,
            )
          )
          rigs.map(kit.price_of).min()
        })

        found.push(Outfit { sample, prices })
      }
    }
  }

  found
}

test "the search finds the price that trying everything would, or nothing when that finds nothing" {
  set_time_limit(2m)
  plan = awkward_site(u8(each(0..24)))
  expect_cheapest(plan)
}

test "the search leaves the headroom over something that's there for any one day, if a kit can" {
  set_time_limit(2m)
  (day, height) = (each(0..5), each(470, 1720, 1750))
  var plan = Plan { ..flat_plan(), need: 25 }
  plan.field.add(thing(:truck, 90, height, day).leaving(day))
  expect_cheapest(plan)
}

test "it does so with more slack or less, and keeps that slack" {
  set_time_limit(2m)
  (seed, slack) = (u8(each(0..5)), each(1, 7, 15))
  plan = awkward_site(seed, slack: slack)
  expect_cheapest(plan)
  if cheapest(plan) is some(found) { expect found.slack() == slack }
}

fn expect_cheapest(plan: Plan) {
  (found, roomy_price) = (cheapest(plan), least_price(plan, 50))
  expect found?.price() == if roomy_price is none { least_price(plan, 0) } else { roomy_price }
  expect (found is some(best) and is_roomy(best)) == (roomy_price is not none)
}

test "what arrives on the day after the last changes no verdict, search or advice" {
  set_time_limit(2m)
  plan = awkward_site(u8(each(0..8)))
  var fuller = copy plan
  fuller.field.add(thing(each(Kind.crowd, Kind.wheel), 0, 3000, 5))
  expect assess(fuller).days == assess(plan).days
  expect cheapest(fuller).map(it => (it.office, it.bar))
    == cheapest(plan).map(it => (it.office, it.bar))
  for side in Side.all {
    expect lowest_clear(fuller, side) == lowest_clear(plan, side)
    expect lowest_with_headroom(fuller, side) == lowest_with_headroom(plan, side)
  }
}
