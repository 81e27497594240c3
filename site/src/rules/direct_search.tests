import ./catalog { Antenna, Cable, Mast, Radio }
import ./rig { GroundRun, MastHeight, Slack }
import ./samples { awkward_site, flat_plan, least_room, modest_plan, rig_of, thing }
import ./search { cheapest }

type Start = Int where 0 <= it <= 180

fn is_roomy(plan: Plan) -> Bool { assess(plan).is_approved() and least_room(plan) >= 50 }

test "no change to one end of the cheapest kit is approved with its headroom for less" {
  set_time_limit(2m)
  var plan = Plan { ..flat_plan(), need: each(10, 150, 500) }
  plan.bar.set_ground_run(33)
  plan.field.add(thing(:stage, 60, 750, 2))
  plan.field.add(thing(:crowd, 170, 250, 3))
  best = cheapest(plan) else panic("there's a kit that works")
  expect is_roomy(best) and (best.office.ground_run, best.bar.ground_run) == (10, 33)
  for side in Side.all {
    for rig in every_rig(best.rig(side)) {
      var rival = copy best
      rival.rig(side) = rig
      expect kit.price_of(rig) >= kit.price_of(best.rig(side)) or not is_roomy(rival)
    }
  }
}

fn every_rig(like: Rig) -> List<Rig> {
  var rigs = List<Rig>()
  for mast in Mast.all {
    for cable in Cable.all {
      for height in heights(50) {
        rig = Rig.build(like.radio, like.antenna, mast, height, cable, like.ground_run, like.slack)
          else continue
        rigs += equipped(rig, like.radio.band)
      }
    }
  }

  rigs
}

test "no kit that's approved is better than what the search finds" (
  office: Rig,
  bar: Rig,
  start: Start,
) {
  // A plan has one slack, and both cables have room for the lesser.
  var near = office, far = bar
  near.set_slack(min(office.slack, bar.slack))
  far.set_slack(near.slack)
  var plan = Plan { ..flat_plan(), office: near, bar: far, need: 20 }
  if not plan.hop(:office).shares_band() { plan.bar.radio = office.radio }
  for side in Side.all {
    plan.rig(side).slide_to(plan.rig(side).highest().round_down(50))
  }

  plan.field.add(thing(:crowd, start, 250, 1))
  if assess(plan).is_approved() {
    best = cheapest(plan) else panic("the search missed a kit that works")
    expect is_roomy(best) or not is_roomy(plan)
    if is_roomy(best) == is_roomy(plan) {
      expect price_of_pair((best.office, best.bar)) <= price_of_pair((plan.office, plan.bar))
    }
  }
}

test "nothing clears a wheel that's taller than the towers" {
  var plan = flat_plan()
  plan.field.add(thing(:wheel, 90, 1800, 4))
  expect cheapest(plan) is none
}

// A slow model of the search, which has the verdict judge every pair of heights, and every pair of
// radio, antenna and cable. Those can be tried apart, since a clear oval's speed is proved not to
// depend on its height.
fn least_price(plan: Plan, room: Int) -> Int? {
  var prices = List<Int>()
  for band in Band.all {
    clear = clear_heights(plan, band, room)
    at_bar = outfits(band, plan.bar.ground_run, plan.slack())
    for near in outfits(band, plan.office.ground_run, plan.slack()) {
      for far in at_bar {
        trial = Plan { ..plan, office: near.sample, bar: far.sample }
        if Side.all.any(side => is_ever_slow(trial, side)) { continue }
        totals = clear.filter_map(
          ((office, bar)) => some((try near.prices[office]) + (try far.prices[bar]))
        )
        if totals.min() is some(least) { prices.push(least) }
      }
    }
  }

  prices.min()
}

// The model's heights are numbered, from 2 m up to 18 m in half metres.
const height_count = 33

fn height_numbered(number: Int) -> MastHeight { 200 + 50 * number }

fn on_tower(radio: Radio, number: Int) -> Rig {
  rig_of(radio, :coaster, :tower, height_numbered(number), :mudlark, 0)
}

fn clear_heights(plan: Plan, band: Band, room: Int) -> List<(Int, Int)> {
  radio = Radio.all.first_where(it => it.band == band) else return []
  var clear = List<(Int, Int)>()
  for office in 0..height_count {
    for bar in 0..height_count {
      trial = Plan { ..plan, office: on_tower(radio, office), bar: on_tower(radio, bar) }
      if least_room(trial) >= room { clear.push((office, bar)) }
    }
  }

  clear
}

fn is_ever_slow(plan: Plan, from: Side) -> Bool {
  List
    .filled_by(
      plan.calendar.day_count,
      day => signal.speed(plan.field, plan.hop(:office), from, day, 0),
    )
    .any(speed => speed < plan.need)
}

// A radio, an antenna and a cable, with the least that a rig of them costs at each height.
data Outfit { sample: Rig, prices: List<Int?> }

fn outfits(band: Band, ground_run: GroundRun, slack: Slack) -> List<Outfit> {
  var found = List<Outfit>()
  for radio in Radio.all.filter(it => it.band == band) {
    for antenna in Antenna.all {
      for cable in Cable.all {
        sample = Rig.build(radio, antenna, :tripod, 200, cable, 0, slack) else panic("it fits")
        prices = List.filled_by(height_count, number => {
          rigs = Mast.all.filter_map(
            mast => Rig.build(
              radio,
              antenna,
              mast,
              height_numbered(number),
              cable,
              ground_run,
              slack,
            )
          )
          rigs.map(kit.price_of).min()
        })

        found.push(Outfit { sample, prices })
      }
    }
  }

  found
}

test "the search finds the price that trying everything would, or nothing when that finds nothing" {
  set_time_limit(2m)
  plan = awkward_site(u8(each(0..24)))
  expect_cheapest(plan)
}

test "the search leaves the headroom over something that's there for any one day, if a kit can" {
  set_time_limit(2m)
  (day, height) = (each(0..5), each(470, 1720, 1750))
  var plan = modest_plan()
  plan.field.add(thing(:truck, 90, height, day).leaving(day))
  expect_cheapest(plan)
}

test "the search finds the least price with more slack or less, and keeps that slack" {
  set_time_limit(2m)
  (seed, slack) = (u8(each(0..5)), each(1, 7, 15))
  plan = awkward_site(seed, slack: slack)
  expect_cheapest(plan)
  if cheapest(plan) is some(found) { expect found.slack() == slack }
}

fn expect_cheapest(plan: Plan) {
  (found, roomy_price) = (cheapest(plan), least_price(plan, 50))
  expect found?.price() == if roomy_price is none { least_price(plan, 0) } else { roomy_price }
  expect (found is some(best) and is_roomy(best)) == (roomy_price is not none)
}
