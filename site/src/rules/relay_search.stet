// Proposes kit for a link with a relay. Once the relay's height and each hop's band are chosen, the
// two hops don't affect each other, so each is fitted by itself.
import ./advice { cheapest_rig, equipped, heights, lowest_for }
import ./catalog { Band }
import ./hop { Hop }
import ./kit
import ./oval { Elevation, Oval }
import ./plan { Plan, Side }
import ./relay { Relay }
import ./rig { MastHeight, Rig }
import ./signal

// An end's mast and cable, at a height that suits its hop on a band.
data Leg { band: Band, rig: Rig }

// All three masts and cables, whose radios and antennas are yet to be chosen.
data Masts { office: Leg, relay: Relay, bar: Leg }

fn Masts.price(self) -> Int {
  kit.price_of(@office.rig) + kit.price_of_relay(@relay) + kit.price_of(@bar.rig)
}

// For each pair of bands, the cheapest kit that's fast enough and has `room` to spare on every day.
pub fn proposals(plan: Plan, relay: Relay, room: Int) -> List<Plan> {
  require plan.relay == relay

  choices = heights(50).flat_map(height => masts_at(plan, relay, height, room))
  Band.all.flat_map(near => Band.all.filter_map(far => cheapest_on(plan, choices, near, far)))
}

fn cheapest_on(plan: Plan, choices: [Masts], near: Band, far: Band) -> Plan? {
  on_bands = choices.filter(masts => masts.office.band == near and masts.bar.band == far)
  with_radios(plan, try on_bands.min_by(masts => masts.price()))
}

// The cheapest masts for each pair of bands, with the relay at one height.
fn masts_at(plan: Plan, relay: Relay, height: MastHeight, room: Int) -> List<Masts> {
  rig = cheapest_rig(relay.rig, plan.need, height) else return []
  elevation = plan.field.ground.level_at(relay.position) + height
  offices = Band.all.filter_map(band => cheapest_leg(plan, :office, band, elevation, room))
  bars = Band.all.filter_map(band => cheapest_leg(plan, :bar, band, elevation, room))
  offices.flat_map(office => bars.map(bar => Masts { office, relay: Relay { ..relay, rig }, bar }))
}

// `elevation` is that of the relay's antennas.
fn cheapest_leg(plan: Plan, end: Side, band: Band, elevation: Elevation, room: Int) -> Leg? {
  oval = Oval { ..plan.oval(end), band, office: elevation, bar: elevation }
  height = try lowest_for(plan, oval, end, 50, room)
  Leg { band, rig: try cheapest_rig(plan.rig(end), plan.need, height) }
}

fn with_radios(plan: Plan, masts: Masts) -> Plan? {
  mounted = Plan { ..plan, office: masts.office.rig, bar: masts.bar.rig, relay: masts.relay }
  takes_turns = masts.office.band == masts.bar.band
  near = try cheapest_radios(plan, Hop { ..mounted.hop(:office), takes_turns }, masts.office.band)
  far = try cheapest_radios(plan, Hop { ..mounted.hop(:bar), takes_turns }, masts.bar.band)
  relay = Relay {
    ..masts.relay,
    rig: near.bar,
    bar_radio: far.office.radio,
    bar_antenna: far.office.antenna,
  }

  Plan { ..plan, office: near.office, bar: far.bar, relay }
}

// The same hop, with the cheapest radios and antennas on a band that are fast enough.
fn cheapest_radios(plan: Plan, hop: Hop, band: Band) -> Hop? {
  equipped(hop.office, band)
    .flat_map(office => equipped(hop.bar, band).map(bar => Hop { ..hop, office, bar }))
    .filter(fitted => is_always_fast(plan, fitted))
    .min_by(fitted => kit.price_of(fitted.office) + kit.price_of(fitted.bar))
}

// Whether a hop is fast enough both ways on every day, given a clear oval.
fn is_always_fast(plan: Plan, hop: Hop) -> Bool {
  for day in 0..plan.calendar.day_count {
    if Side.all.any(from => signal.speed(plan.field, hop, from, day, 0) < plan.need) {
      return false
    }
  }

  true
}
