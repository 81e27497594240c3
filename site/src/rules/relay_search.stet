// Searches for kit for a link with a relay. Once the relay's height and each hop's band are chosen,
// the two hops don't affect each other, so each is fitted by itself.
import ./catalog { Band }
import ./hop { Hop }
import ./kit
import ./mast_heights { always_leaves, has_room, heights, leaves_every_day, lowest_for }
import ./oval { Elevation, Oval }
import ./plan { Plan, Side }
import ./refit { cheapest_rig, equipped_pairs, is_refit_of, is_same_site, is_same_socket }
import ./relay { Relay }
import ./rig { MastHeight, Rig, Slack, lowest_height }
import ./signal
import ./verdict { assess, works_on }

// An end's mast and cable, at a height that suits its hop on a band.
data Leg { band: Band, rig: Rig }

// All three masts and cables, whose radios and antennas are yet to be chosen.
data Masts { office: Leg, relay: Rig, bar: Leg }

// The cheapest approved kit that has `room` to spare on every day.
pub fn cheapest_relayed(plan: Plan, relay: Relay, room: Int) -> Plan? {
  proved require plan.relay == relay

  claim if result is some(found) { is_refit_of(plan, found) and leaves_every_day(found, room) }

  // It gives up only once every proposal has been turned down.
  claim if result is none {
    relayed_proposals(plan, relay, room) returns _
      and every candidate in relayed_proposals(plan, relay, room) {
        not assess(candidate).is_approved()
      }
  }

  for candidate in relayed_proposals(plan, relay, room).sorted_by(it => it.price()) {
    proof mast_heights.room_is_left(plan, candidate, room)
    if assess(candidate).is_approved() { return candidate }
  }

  none
}

// Its socket is where it was, its cable is fast enough, and its oval leaves the room on its band.
spec fn Leg.suits(self, plan: Plan, end: Side, elevation: Elevation, room: Int) -> Bool {
  is_same_socket(plan.rig(end), @rig)
    and @rig.cable.speed >= plan.need
    and always_leaves(
      plan,
      mast_heights.moved(plan, level_oval(plan, end, @band, elevation), end, @rig.height),
      room,
    )
}

spec fn Masts.suit(self, plan: Plan, relay: Relay, room: Int) -> Bool {
  elevation = plan.field.ground.level_at(relay.position) + @relay.height
  is_same_socket(relay.rig, @relay)
    and @relay.cable.speed >= plan.need
    and @office.suits(plan, :office, elevation, room)
    and @bar.suits(plan, :bar, elevation, room)
}

spec fn Masts.have(self, slack: Slack) -> Bool {
  @office.rig.slack == slack and @relay.slack == slack and @bar.rig.slack == slack
}

// It's the same site, with ovals that leave the room, and hops that are fast enough.
spec fn is_sound(plan: Plan, candidate: Plan, room: Int) -> Bool {
  is_same_site(plan, candidate)
    and has_room(plan, candidate, room)
    and is_always_fast(plan, candidate.hop(:office))
    and is_always_fast(plan, candidate.hop(:bar))
}

// The cheapest kit on each pair of bands.
fn relayed_proposals(plan: Plan, relay: Relay, room: Int) -> List<Plan> {
  proved require plan.relay == relay

  claim every candidate in result { is_sound(plan, candidate, room) }
  claim if result.is_empty() {
    all_masts(plan, relay, room) returns _ and every near: Band {
      every far: Band {
        proposal_on(plan, relay, all_masts(plan, relay, room), near, far) returns _
          and proposal_on(plan, relay, all_masts(plan, relay, room), near, far) is none
      }
    }
  }

  choices = all_masts(plan, relay, room)
  var found = List<Plan>()
  for near in Band.all {
    for far in Band.all {
      if proposal_on(plan, relay, choices, near, far) is some(candidate) { found.push(candidate) }
    }
  }

  found
}

fn proposal_on(plan: Plan, relay: Relay, choices: [Masts], near: Band, far: Band) -> Plan? {
  proved require plan.relay == relay and every masts in choices { masts.have(plan.slack()) }

  with_radios(plan, relay, try cheapest_on(relay, choices, near, far))
}

fn cheapest_on(relay: Relay, choices: [Masts], near: Band, far: Band) -> Masts? {
  claim if result is some(masts) { choices.has(masts) and masts.is_on(near, far) }
  claim (result is none) == every masts in choices { not masts.is_on(near, far) }

  choices.filter(masts => masts.is_on(near, far)).min_by(masts => {
    kit.price_of(masts.office.rig)
      + kit.price_of_relay(Relay { ..relay, rig: masts.relay })
      + kit.price_of(masts.bar.rig)
  })
}

fn Masts.is_on(self, near: Band, far: Band) -> Bool { @office.band == near and @bar.band == far }

fn all_masts(plan: Plan, relay: Relay, room: Int) -> List<Masts> {
  claim every masts in result { masts.suit(plan, relay, room) }
  claim every height in heights(50) {
    masts_at(plan, relay, height, room) returns _
      and every masts in masts_at(plan, relay, height, room) { result.has(masts) }
  }

  var found = List<Masts>()
  for height in heights(50) { found += masts_at(plan, relay, height, room) }
  found
}

// The cheapest masts for each pair of bands, with the relay at one height.
fn masts_at(plan: Plan, relay: Relay, height: MastHeight, room: Int) -> List<Masts> {
  claim every masts in result { masts.suit(plan, relay, room) }

  rig = cheapest_rig(relay.rig, plan.need, height) else return []
  elevation = plan.field.ground.level_at(relay.position) + height
  offices = legs(plan, :office, elevation, room)
  bars = legs(plan, :bar, elevation, room)
  refit.pairs(offices, bars).map(((office, bar)) => Masts { office, relay: rig, bar })
}

fn legs(plan: Plan, end: Side, elevation: Elevation, room: Int) -> List<Leg> {
  claim every leg in result { leg.suits(plan, end, elevation, room) }
  claim every band: Band {
    if cheapest_leg(plan, end, band, elevation, room) is some(leg) { result.has(leg) }
  }

  Band.all.filter_map(band => cheapest_leg(plan, end, band, elevation, room))
}

// `elevation` is that of the relay's antennas.
fn cheapest_leg(plan: Plan, end: Side, band: Band, elevation: Elevation, room: Int) -> Leg? {
  claim if result is some(leg) { leg.band == band and leg.suits(plan, end, elevation, room) }

  height = try lowest_for(plan, level_oval(plan, end, band, elevation), end, 50, room)
  Leg { band, rig: try cheapest_rig(plan.rig(end), plan.need, height) }
}

// An end's oval, before that end's own height is chosen.
fn level_oval(plan: Plan, end: Side, band: Band, elevation: Elevation) -> Oval {
  Oval { ..plan.oval(end), band, office: elevation, bar: elevation }
}

fn with_radios(plan: Plan, relay: Relay, masts: Masts) -> Plan? {
  proved require plan.relay == relay and masts.have(plan.slack())

  claim every room: Int {
    if masts.suit(plan, relay, room) and result is some(fitted) { is_sound(plan, fitted, room) }
  }

  near = try cheapest_radios(plan, masts.hop(plan, :office), masts.office.band)
  far = try cheapest_radios(plan, masts.hop(plan, :bar), masts.bar.band)
  (bar_radio, bar_antenna) = (far.office.radio, far.office.antenna)
  Plan {
    ..plan,
    office: near.office,
    bar: far.bar,
    relay: Relay { ..relay, rig: near.bar, bar_radio, bar_antenna },
  }
}

// An end's hop on these masts. It takes turns if it will once the radios are chosen.
fn Masts.hop(self, plan: Plan, end: Side) -> Hop {
  (office, bar) = if end == :office { (@office.rig, @relay) } else { (@relay, @bar.rig) }
  Hop { ..plan.hop(end), office, bar, takes_turns: @office.band == @bar.band }
}

// The same hop, with the cheapest radios and antennas on a band that are fast enough.
fn cheapest_radios(plan: Plan, hop: Hop, band: Band) -> Hop? {
  claim if result is some(fitted) {
    is_refitted(hop, fitted, band) and is_always_fast(plan, fitted)
  }

  equipped_pairs(hop.office, hop.bar, band)
    .map(((office, bar)) => Hop { ..hop, office, bar })
    .filter(fitted => is_always_fast(plan, fitted))
    .min_by(fitted => kit.price_of(fitted.office) + kit.price_of(fitted.bar))
}

spec fn is_refitted(hop: Hop, fitted: Hop, band: Band) -> Bool {
  fitted == Hop { ..hop, office: fitted.office, bar: fitted.bar }
    and refit.is_equipped(hop.office, fitted.office, band)
    and refit.is_equipped(hop.bar, fitted.bar, band)
}

// Whether a hop is fast enough both ways on every day, given a clear oval.
fn is_always_fast(plan: Plan, hop: Hop) -> Bool {
  claim result == every day in 0..plan.calendar.day_count {
    signal.speed(plan.field, hop, :office, day, 0) >= plan.need
      and signal.speed(plan.field, hop, :bar, day, 0) >= plan.need
  }

  for day in 0..plan.calendar.day_count {
    if signal.speed(plan.field, hop, :office, day, 0) < plan.need { return false }
    if signal.speed(plan.field, hop, :bar, day, 0) < plan.need { return false }
  }

  true
}

// If any kit works and leaves the room, one of the proposals is on the same bands, and is approved.
pub proof fn relayed_search_matches(plan: Plan, relay: Relay, rival: Plan, room: Int) {
  require plan.relay == relay
  require room >= 0 and is_refit_of(plan, rival) and leaves_every_day(rival, room)

  claim cheapest_relayed(plan, relay, room) is not none

  spec (near, far) = (rival.office.radio.band, rival.bar.radio.band)
  mast_heights.room_is_left(plan, rival, room)
  rival_is_fast(plan, rival)
  three_masts_are_found(plan, relay, rival, room)
  prove cheapest_on(relay, all_masts(plan, relay, room), near, far) is not none
  if cheapest_on(relay, all_masts(plan, relay, room), near, far) is some(masts) {
    prove masts.suit(plan, relay, room)
    radios_are_found(plan, rival.hop(:office), masts.hop(plan, :office), near)

    // The bar's hop is fitted by itself, in the same way.
    radios_are_found(plan, rival.hop(:bar), masts.hop(plan, :bar), far)
    prove with_radios(plan, relay, masts) is not none
    if cheapest_relayed(plan, relay, room) is none {
      sound_is_approved(plan, rival, relayed_proposals(plan, relay, room)[0], room)
    }
  }
}

// A hop whose radios share a band, and whose cables carry the speed that's needed.
spec fn is_matched(hop: Hop, need: Int) -> Bool {
  hop.shares_band() and min(hop.office.cable.speed, hop.bar.cable.speed) >= need
}

proof fn rival_is_fast(plan: Plan, rival: Plan) {
  require is_refit_of(plan, rival)

  claim is_always_fast(plan, rival.hop(:office)) and is_always_fast(plan, rival.hop(:bar))
  claim is_matched(rival.hop(:office), plan.need) and is_matched(rival.hop(:bar), plan.need)
}

proof fn sound_is_approved(plan: Plan, rival: Plan, candidate: Plan, room: Int) {
  require room >= 0 and is_refit_of(plan, rival) and is_sound(plan, candidate, room)

  claim assess(candidate).is_approved()

  mast_heights.room_means_clear(candidate, room)
  prove every day in 0..plan.calendar.day_count { works_on(candidate, day) } by {
    prove not verdict.is_covered_on(candidate, day)
  }
}

// The rival's own radios and antennas are among those that are tried.
proof fn radios_are_found(plan: Plan, known: Hop, hop: Hop, band: Band) {
  require is_always_fast(plan, known)
  require known.office.radio.band == band and known.bar.radio.band == band
  require (hop.start, hop.length, hop.takes_turns) == (known.start, known.length, known.takes_turns)
  require min(hop.office.cable.speed, hop.bar.cable.speed) >= plan.need

  claim cheapest_radios(plan, hop, band) is not none

  spec office = hop.office.carrying(known.office.radio, known.office.antenna)
  spec bar = hop.bar.carrying(known.bar.radio, known.bar.antenna)
  spec fitted = Hop { ..hop, office, bar }
  prove refit.equipped(hop.office, band).has(office) and refit.equipped(hop.bar, band).has(bar)
  prove equipped_pairs(hop.office, hop.bar, band).has((office, bar))
  prove every day in 0..plan.calendar.day_count {
    signal.speed(plan.field, fitted, :office, day, 0) >= plan.need
      and signal.speed(plan.field, fitted, :bar, day, 0) >= plan.need
  }
}

// The rival's masts and cables also reach the next half metre, at the relay and at each end.
proof fn three_masts_are_found(plan: Plan, relay: Relay, rival: Plan, room: Int) {
  require plan.relay == relay and is_same_site(plan, rival) and has_room(plan, rival, room)
  require is_matched(rival.hop(:office), plan.need) and is_matched(rival.hop(:bar), plan.need)

  spec near = rival.office.radio.band
  spec far = rival.bar.radio.band
  claim any masts in all_masts(plan, relay, room) { masts.is_on(near, far) }

  spec like = rival.hop(:office).bar
  spec height = like.height.round_up(50)
  spec elevation = plan.field.ground.level_at(relay.position) + height
  prove heights(50)[(height - lowest_height) / 50] == height
  refit.rig_is_found(relay.rig, plan.need, like, height)
  leg_is_found(plan, rival, :office, elevation, room)
  leg_is_found(plan, rival, :bar, elevation, room)
  if cheapest_rig(relay.rig, plan.need, height) is some(rig)
      and cheapest_leg(plan, :office, near, elevation, room) is some(office)
      and cheapest_leg(plan, :bar, far, elevation, room) is some(bar) {
    spec (offices, bars) = (legs(plan, :office, elevation, room), legs(plan, :bar, elevation, room))
    prove refit.pairs(offices, bars).has((office, bar))
    prove masts_at(plan, relay, height, room).has(Masts { office, relay: rig, bar })
    prove all_masts(plan, relay, room).has(Masts { office, relay: rig, bar })
  }
}

proof fn leg_is_found(plan: Plan, rival: Plan, end: Side, elevation: Elevation, room: Int) {
  require is_same_site(plan, rival) and always_leaves(plan, rival.oval(end), room)
  require is_matched(rival.hop(end), plan.need)
  require elevation >= rival.hop(end).elevation_of(plan.field.ground, end.other())

  spec band = rival.rig(end).radio.band
  claim cheapest_leg(plan, end, band, elevation, room) is not none

  spec oval = level_oval(plan, end, band, elevation)
  mast_heights.lowest_is_found(
    plan,
    oval,
    end,
    rival.rig(end).height.round_up(50),
    rival.oval(end),
    room,
  )
  if lowest_for(plan, oval, end, 50, room) is some(lowest) {
    refit.rig_is_found(plan.rig(end), plan.need, rival.rig(end), lowest)
  }
}
