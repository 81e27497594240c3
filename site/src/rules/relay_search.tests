import random
import ./catalog { Antenna, Cable, Mast, Radio }
import ./field { Field }
import ./ground { Ground }
import ./rig { Slack }
import ./samples { awkward_site, hill_with, relayed_hill, rig_of, thing }
import ./search

fn found_for(plan: Plan) -> Plan { search.cheapest(plan) else panic("there's a kit that works") }

test "the hill's cheapest kit rises with the speed, up to four Swifts taking turns" {
  expect found_for(relayed_hill()).price() == 450
  fastest = found_for(Plan { ..relayed_hill(), need: 450 })
  expect fastest.price() == 1886
  expect Side.all.all(end => Side.all.all(side => fastest.hop(end).rig(side).radio == :swift))
  expect search.cheapest(Plan { ..relayed_hill(), need: 451 }) is none
}

test "beside a crowd, the hops go on different bands" {
  found = found_for(hill_with(:crowd, 210, 250, 250, (2, none)))
  expect found.price() == 607 and found.relay?.position == 200
  expect found.office.radio.band != found.bar.radio.band
  expect assess(found).is_approved() and not assess(found).is_tight()
}

test "no kit is found for a relay that's covered on any one day" {
  day = each(0..5)
  expect search.cheapest(hill_with(:trees, 200, 201, 50, (day, day))) is none
}

// A slow model of the search. It has the verdict judge every pair of heights on each hop, and tries
// every radio and antenna on each with every cable. It assumes nothing about which is cheaper.
fn least_price(plan: Plan, relay: Relay, room: Int) -> Int? {
  if assess(plan).days.any(report => report.covered_by is not none) { return none }
  clear = Band.all.map(band => clear_heights(plan, relay, band, room))
  (offices, bars) = (bare_prices(plan, plan.office), bare_prices(plan, plan.bar))
  middles = heights(50).map(height => {
    rigs_at(plan, relay.rig, height)
      .map(rig => {
        kit.price_of_relay(Relay { ..relay, rig })
          - gear_price(rig)
          - gear_price(relay.facing(:bar))
      })
      .min()
  })

  var prices = List<Int>()
  for near in Band.all {
    for far in Band.all {
      near_gear = least_gear(plan, relay, :office, near, far) else continue
      far_gear = least_gear(plan, relay, :bar, far, near) else continue
      for middle, price in middles {
        office = clear[Int(near)][middle].0.filter_map(end => offices[end]).min() else continue
        bar = clear[Int(far)][middle].1.filter_map(end => bars[end]).min() else continue
        prices.push(near_gear + far_gear + office + bar + (price else continue))
      }
    }
  }

  prices.min()
}

fn gear_price(rig: Rig) -> Int { rig.radio.price + rig.antenna.price }

// Every mast and cable that reaches a height, and carries the speed that's needed.
fn rigs_at(plan: Plan, like: Rig, height: MastHeight) -> List<Rig> {
  Mast.all
    .flat_map(mast => {
      Cable.all.filter_map(
        cable => Rig.build(:wren, :coaster, mast, height, cable, like.ground_run, like.slack)
      )
    })
    .filter(rig => rig.cable.speed >= plan.need)
}

// At each height, the least that an end costs without its radio and antenna.
fn bare_prices(plan: Plan, like: Rig) -> List<Int?> {
  heights(50).map(height => {
    rigs_at(plan, like, height).map(rig => kit.price_of(rig) - gear_price(rig)).min()
  })
}

fn on_tower(band: Band, height: MastHeight) -> Rig {
  radio = Radio.all.first_where(it => it.band == band) else panic("each band has a radio")
  rig_of(radio, :coaster, :tower, height, :mudlark, 0)
}

// For each of the relay's heights, the numbers of those that leave the room at the office, and at
// the bar.
fn clear_heights(plan: Plan, relay: Relay, band: Band, room: Int) -> List<(List<Int>, List<Int>)> {
  heights(50).map(middle => {
    rig = on_tower(band, middle)
    var offices = List<Int>(), bars = List<Int>()
    for number, height in heights(50) {
      end = on_tower(band, height)
      raised = Relay { ..relay, rig, bar_radio: rig.radio }
      days = assess(Plan { ..plan, office: end, bar: end, relay: raised }).days
      if days.all(report => report.office_hop.clearance.room >= room) { offices.push(number) }
      if days.all(report => report.bar_hop.clearance.room >= room) { bars.push(number) }
    }

    (offices, bars)
  })
}

// The least that one hop's radios and antennas cost on a band, while the other's are on `other`.
fn least_gear(plan: Plan, relay: Relay, end: Side, band: Band, other: Band) -> Int? {
  rig = on_tower(other, 200)
  rigs = Radio.all
    .filter(radio => radio.band == band)
    .flat_map(radio => Antenna.all.map(antenna => rig.carrying(radio, antenna)))
  var prices = List<Int>()
  for outer in rigs {
    for inner in rigs {
      var middle = Relay { ..relay, rig, bar_radio: rig.radio }
      middle.fit(end, inner.radio, inner.antenna)
      var trial = Plan { ..plan, office: rig, bar: rig, relay: middle }
      trial.rig(end) = outer
      speeds = Side.all.flat_map(from => List.filled_by(plan.calendar.day_count, day => {
        signal.speed(plan.field, trial.hop(end), from, day, 0)
      }))

      if speeds.all(speed => speed >= plan.need) {
        prices.push(gear_price(outer) + gear_price(inner))
      }
    }
  }

  prices.min()
}

fn expect_cheapest(plan: Plan) {
  relay = plan.relay else panic("it has a relay")
  (found, roomy_price) = (search.cheapest(plan), least_price(plan, relay, 50))
  expect found?.price()
    == if roomy_price is none { least_price(plan, relay, 0) } else { roomy_price }
  if found is some(best) {
    expect assess(best).is_approved() and assess(best).is_tight() == (roomy_price is none)
    expect best.layout() == plan.layout() and best.rig_at(:relay).ground_run == relay.rig.ground_run
    expect best.slack() == plan.slack()
  }
}

test "the search finds the price that trying everything would, or nothing when that finds nothing" {
  set_time_limit(5m)
  expect_cheapest(awkward_relay(u8(each(0..24)), 2))
}

test "the search finds the least price with more slack or less" {
  set_time_limit(5m)
  expect_cheapest(awkward_relay(u8(each(0..4)), each(1, 7, 15)))
}

fn awkward_relay(seed: u8, slack: Slack) -> Plan {
  var plan = awkward_site(seed, slack: slack), rng = random.new(Int(seed) + 100)
  plan.need = min(plan.need, [60, 450][rng.below(2)])
  plan.add_relay()
  plan.rig_at(:relay).slide_to(200)
  plan.rig_at(:relay).set_cable(:glowworm)
  plan.rig_at(:relay)
    .set_ground_run([20, 38, 88, 248][rng.below(4)] - min(slack + rng.below(15), 20))
  plan
}

test "the search leaves the headroom over something that's on either hop for a day, if a kit can" {
  set_time_limit(5m)
  (start, day) = each((20, 0), (80, 4))
  var plan = Plan { ..relayed_hill(), field: Field(Ground.flat(120, 0)), relay: none }
  plan.add_relay()
  plan.field.add(thing(:truck, start, each(470, 1750, 1790), day).leaving(day))
  expect_cheapest(plan)
}
