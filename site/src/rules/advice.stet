// Searches for mast heights and kit. A search only proposes, and the verdict has the last word.
import ./calendar { Day }
import ./catalog { Antenna, Band, Cable, Mast, Radio }
import ./clearance
import ./field { Field }
import ./hop { Hop }
import ./kit
import ./obstacle { Position }
import ./oval { Oval }
import ./plan { Need, Plan, Side }
import ./relay { Relay }
import ./relay_search
import ./rig { MastHeight, Rig, highest_height, lowest_height }
import ./signal
import ./verdict { assess, headroom, is_clear_on, leaves_on, works_on }

// The lowest that an end's antenna can be, to 10 cm, for its own hop's oval to be clear on every
// day while the others stay where they are. It's none if no mast is tall enough.
pub fn lowest_clear(plan: Plan, side: Side) -> MastHeight? {
  lowest_for(plan, plan.oval(side), side, 10, 0)
}

// The same, for the oval to have its headroom on every day.
pub fn lowest_with_headroom(plan: Plan, side: Side) -> MastHeight? {
  lowest_for(plan, plan.oval(side), side, 10, headroom)
}

// The lowest that the relay's antennas can be, to 10 cm, for both ovals to have `room` to spare on
// every day while the ends stay as they are.
pub fn lowest_at_relay(plan: Plan, room: Int) -> MastHeight? {
  require plan.relay is not none

  (near, far) = (plan.oval(:office), plan.oval(:bar))
  choices = heights(10)
  choices.get(choices.partition_point(height => {
    elevation = plan.field.ground.level_at(far.start) + height
    not (always_leaves(plan, Oval { ..near, bar: elevation }, room)
      and always_leaves(plan, Oval { ..far, office: elevation }, room))
  }))
}

// How far each socket is from its mast is a fact of the site. With less, the cable wouldn't reach.
// So is the slack that's wanted there.
pub spec fn is_same_socket(rig: Rig, other: Rig) -> Bool {
  other.ground_run == rig.ground_run and other.slack == rig.slack
}

spec fn keeps_sockets(plan: Plan, rigs: (Rig, Rig)) -> Bool {
  is_same_socket(plan.office, rigs.0) and is_same_socket(plan.bar, rigs.1)
}

// Only the kit differs. The relay hasn't come, gone or moved, and nor has any socket. The slack
// is the same.
pub spec fn is_same_site(plan: Plan, other: Plan) -> Bool {
  other.relay?.position == plan.relay?.position
    and other.relay?.rig.ground_run == plan.relay?.rig.ground_run
    and other == Plan { ..plan, office: other.office, bar: other.bar, relay: other.relay }
    and keeps_sockets(plan, (other.office, other.bar))
}

// The same site with other kit, which works on every day.
pub spec fn is_refit_of(plan: Plan, found: Plan) -> Bool {
  is_same_site(plan, found) and every day in 0..plan.calendar.day_count { works_on(found, day) }
}

// The same site with the cheapest approved kit that isn't tight, among heights in whole half
// metres. If they're all tight, it has the cheapest of those.
pub fn cheapest(plan: Plan) -> Plan? {
  claim if result is some(found) { is_refit_of(plan, found) }

  if cheapest_leaving(plan, headroom) is some(found) { return found }
  cheapest_leaving(plan, 0)
}

// The cheapest approved kit that has `room` to spare on every day.
fn cheapest_leaving(plan: Plan, room: Int) -> Plan? {
  claim if result is some(found) { is_refit_of(plan, found) and leaves_every_day(found, room) }

  relay = plan.relay else return cheapest_direct(plan, room)
  relay_search.cheapest_leaving(plan, relay, room)
}

// The same, for a link with no relay.
fn cheapest_direct(plan: Plan, room: Int) -> Plan? {
  proved require plan.relay is none

  claim if result is some(found) { is_refit_of(plan, found) and leaves_every_day(found, room) }

  // It gives up only once every proposal has been turned down.
  claim if result is none {
    proposals(plan, room) returns _
      and every rigs in proposals(plan, room) { not assess(with_ends(plan, rigs)).is_approved() }
  }

  for rigs in proposals(plan, room).sorted_by(price_of_pair) {
    candidate = with_ends(plan, rigs)
    proof suiting_leaves_room(plan, rigs, room)
    if assess(candidate).is_approved() { return candidate }
  }

  none
}

fn with_ends(plan: Plan, rigs: (Rig, Rig)) -> Plan {
  proved require keeps_sockets(plan, rigs)

  claim never panics

  Plan { ..plan, office: rigs.0, bar: rigs.1 }
}

// Whether a kit that the search found should replace the technician's own.
pub fn is_better(found: Plan, own: Plan) -> Bool {
  // Not tight beats tight, and after that cheaper beats dearer.
  claim match (assess(own).is_approved(), assess(own).is_tight(), assess(found).is_tight()) {
    (false, _, _) | (true, true, false) => result
    (true, false, true) => not result
    else => result == (found.price() < own.price())
  }

  mine = assess(own)
  not mine.is_approved()
    or (assess(found).is_tight(), found.price()) < (mine.is_tight(), own.price())
}

fn price_of_pair(rigs: (Rig, Rig)) -> Int { kit.price_of(rigs.0) + kit.price_of(rigs.1) }

// Their cables are long and fast enough, and their heights leave the room on that band.
spec fn suits(plan: Plan, rigs: (Rig, Rig), band: Band, room: Int) -> Bool {
  (office, bar) = (plan.foot_of(:office) + rigs.0.height, plan.foot_of(:bar) + rigs.1.height)
  keeps_sockets(plan, rigs)
    and min(rigs.0.cable.speed, rigs.1.cable.speed) >= plan.need
    and always_leaves(plan, Oval { length: plan.length(), office, bar, band }, room)
}

fn proposals(plan: Plan, room: Int) -> List<(Rig, Rig)> {
  proved require plan.relay is none

  claim every rigs in result {
    rigs.0.radio.band == rigs.1.radio.band and suits(plan, rigs, rigs.0.radio.band, room)
  }

  claim every band: Band {
    proposals_on(plan, band, room) returns _
      and every rigs in proposals_on(plan, band, room) { result.has(rigs) }
  }

  var found = List<(Rig, Rig)>()
  for band in Band.all { found += proposals_on(plan, band, room) }
  found
}

// Once the oval is clear, height makes no difference to speed. So a band's cheapest masts can be
// found first, and then tried with each choice of radios and antennas.
fn proposals_on(plan: Plan, band: Band, room: Int) -> List<(Rig, Rig)> {
  proved require plan.relay is none

  claim every rigs in result { suits(plan, rigs, band, room) }
  claim every rigs in result { rigs.0.radio.band == band and rigs.1.radio.band == band }

  (office, bar) = cheapest_masts(plan, band, room) else return []
  equipped_pairs(office, bar, band)
}

// Two masts and cables, with each choice of radios and antennas on a band.
pub fn equipped_pairs(office: Rig, bar: Rig, band: Band) -> List<(Rig, Rig)> {
  claim every (near, far) in result {
    is_equipped(office, near, band) and is_equipped(bar, far, band)
  }

  claim every near in equipped(office, band) {
    every far in equipped(bar, band) { result.has((near, far)) }
  }

  pairs(equipped(office, band), equipped(bar, band))
}

// Each item of one list with each item of another.
pub fn pairs<T: Copy + Equal>(firsts: [T], seconds: [T]) -> List<(T, T)> {
  claim every (first, second) in result { firsts.has(first) and seconds.has(second) }
  claim every first in firsts {
    every second in seconds { result.has((first, second)) }
  }

  firsts.flat_map(first => seconds.map(second => (first, second)))
}

// The same mast and cable, with a radio on a band.
pub spec fn is_equipped(rig: Rig, other: Rig, band: Band) -> Bool {
  other == rig.carrying(other.radio, other.antenna) and other.radio.band == band
}

pub fn equipped(rig: Rig, band: Band) -> List<Rig> {
  claim every other in result { is_equipped(rig, other, band) }

  claim every radio: Radio {
    every antenna: Antenna {
      if radio.band == band { result.has(rig.carrying(radio, antenna)) }
    }
  }

  Radio.all
    .filter(radio => radio.band == band)
    .flat_map(radio => Antenna.all.map(antenna => rig.carrying(radio, antenna)))
}

fn cheapest_masts(plan: Plan, band: Band, room: Int) -> (Rig, Rig)? {
  proved require plan.relay is none

  claim if result is some(rigs) { suits(plan, rigs, band, room) }

  pairs = heights(50).filter_map(height => {
    oval = Oval { ..plan.oval(:office), band, office: plan.foot_of(:office) + height }
    bar_height = try lowest_for(plan, oval, :bar, 50, room)
    some(
      (
        try cheapest_rig(plan.office, plan.need, height),
        try cheapest_rig(plan.bar, plan.need, bar_height),
      )
    )
  })

  pairs.min_by(price_of_pair)
}

// The cheapest mast that reaches a height, with the cheapest cable that's long and fast enough.
pub fn cheapest_rig(now: Rig, need: Need, height: MastHeight) -> Rig? {
  claim if result is some(found) {
    is_same_socket(now, found) and found.height == height and found.cable.speed >= need
  }

  cables = Cable.all.filter(cable => cable.speed >= need)
  rigs = Mast.all.flat_map(mast => cables.filter_map(cable => {
    Rig.build(now.radio, now.antenna, mast, height, cable, now.ground_run, slack: now.slack)
  }))

  rigs.min_by(kit.price_of)
}

pub fn heights(step: Int) -> List<MastHeight> {
  require step > 0

  claim never panics

  List.filled_by((highest_height - lowest_height) / step + 1, index => lowest_height + index * step)
}

// Raising an antenna never lowers the oval, so the heights can be searched by halves.
pub fn lowest_for(plan: Plan, oval: Oval, side: Side, step: Int, room: Int) -> MastHeight? {
  require step > 0

  claim never panics
  claim if result is some(height) { always_leaves(plan, moved(plan, oval, side, height), room) }

  choices = heights(step)
  choices.get(choices.partition_point(height => {
    not always_leaves(plan, moved(plan, oval, side, height), room)
  }))
}

// The same oval, with one end's antenna at another height.
pub fn moved(plan: Plan, oval: Oval, side: Side, height: MastHeight) -> Oval {
  elevation = plan.foot_of(side) + height
  if side == :office { Oval { ..oval, office: elevation } } else { Oval { ..oval, bar: elevation } }
}

// Whether there's this much room under the oval on every day.
pub fn always_leaves(plan: Plan, oval: Oval, room: Int) -> Bool {
  claim result
    == (clearance.leaves_over_ground(oval, plan.field.ground, room)
      and every obstacle in plan.field.obstacles {
        if obstacle.arrives < plan.calendar.day_count {
          clearance.leaves_over(oval, plan.field.ground, obstacle, room)
        }
      })

  ground = plan.field.ground
  for obstacle in plan.field.obstacles {
    if obstacle.arrives > plan.calendar.last_day() or not oval.crosses(obstacle) { continue }
    if clearance.over_obstacle(oval, ground, obstacle).room < room { return false }
  }

  clearance.over_ground(oval, ground).room >= room
}

spec fn hop_leaves_every_day(plan: Plan, end: Side, room: Int) -> Bool {
  every day in 0..plan.calendar.day_count { leaves_on(plan.field, plan.oval(end), day, room) }
}

pub spec fn leaves_every_day(plan: Plan, room: Int) -> Bool {
  every day in 0..plan.calendar.day_count { verdict.link_leaves_on(plan, day, room) }
}

// The advice looks at each obstacle once, and agrees with the verdict, which looks at each day.
proof fn agrees_with_verdict(plan: Plan, end: Side, room: Int) {
  claim always_leaves(plan, plan.oval(end), room) == hop_leaves_every_day(plan, end, room)

  prove every obstacle in plan.field.obstacles {
    if leaves_on(plan.field, plan.oval(end), obstacle.arrives, room) {
      clearance.leaves_over(plan.oval(end), plan.field.ground, obstacle, room)
    }
  }
}

// Both of another kit's ovals would have this much room on this site.
pub spec fn has_room(plan: Plan, other: Plan, room: Int) -> Bool {
  always_leaves(plan, other.oval(:office), room) and always_leaves(plan, other.oval(:bar), room)
}

pub proof fn room_is_left(plan: Plan, other: Plan, room: Int) {
  require other.field == plan.field and other.calendar == plan.calendar

  claim has_room(plan, other, room) == leaves_every_day(other, room)

  agrees_with_verdict(other, :office, room)
  agrees_with_verdict(other, :bar, room)
}

proof fn suiting_leaves_room(plan: Plan, rigs: (Rig, Rig), room: Int) {
  require plan.relay is none and rigs.0.radio.band == rigs.1.radio.band
  require suits(plan, rigs, rigs.0.radio.band, room)

  claim is_same_site(plan, with_ends(plan, rigs)) and leaves_every_day(with_ends(plan, rigs), room)
}

// Ovals that have any room at all are clear.
pub proof fn room_means_clear(plan: Plan, room: Int) {
  require room >= 0 and leaves_every_day(plan, room)

  claim every day in 0..plan.calendar.day_count {
    is_clear_on(plan.field, plan.oval(:office), day)
      and is_clear_on(plan.field, plan.oval(:bar), day)
  }

  prove every day in 0..plan.calendar.day_count {
    is_clear_on(plan.field, plan.oval(:office), day)
      and is_clear_on(plan.field, plan.oval(:bar), day)
  } by {
    prove verdict.link_leaves_on(plan, day, room)
  }
}

// Whatever mast and cable take an end's antenna to an advised height, its oval is then clear, or
// has half a metre to spare, on every day. At 10 cm lower, it doesn't.
pub proof fn advice_is_just_enough(plan: Plan, side: Side, rig: Rig) {
  require rig.radio == plan.rig(side).radio and rig.slack == plan.slack()

  spec raised = if side == :office {
    Plan { ..plan, office: rig }
  } else {
    Plan { ..plan, bar: rig }
  }

  spec is_clear = every day in 0..plan.calendar.day_count {
    is_clear_on(raised.field, raised.oval(side), day)
  }

  claim if lowest_clear(plan, side) is some(advised) and rig.height == advised { is_clear }
  claim if lowest_clear(plan, side) is some(advised) and rig.height == advised - 10 { not is_clear }

  claim if lowest_with_headroom(plan, side) is some(advised) and rig.height == advised {
    hop_leaves_every_day(raised, side, 50)
  }

  claim if lowest_with_headroom(plan, side) is some(advised) and rig.height == advised - 10 {
    not hop_leaves_every_day(raised, side, 50)
  }

  agrees_with_verdict(raised, side, 0)
  agrees_with_verdict(raised, side, 50)
  verdict.clear_means_leaving_zero(raised.field, raised.oval(side))
  if lowest_clear(plan, side) is some(advised) and rig.height == advised - 10 {
    prove heights(10)[(rig.height - lowest_height) / 10] == rig.height
    prove not always_leaves(plan, raised.oval(side), 0)
  }

  if lowest_with_headroom(plan, side) is some(advised) and rig.height == advised - 10 {
    prove heights(10)[(rig.height - lowest_height) / 10] == rig.height
  }
}

// The same goes for the relay, with both ovals.
pub proof fn relay_advice_is_just_enough(plan: Plan, relay: Relay, rig: Rig, room: Int) {
  require plan.relay == relay and rig.radio == relay.rig.radio and rig.slack == plan.slack()

  spec raised = Plan { ..plan, relay: Relay { ..relay, rig } }
  claim if lowest_at_relay(plan, room) is some(advised) and rig.height == advised {
    leaves_every_day(raised, room)
  }

  claim if lowest_at_relay(plan, room) is some(advised) and rig.height == advised - 10 {
    not leaves_every_day(raised, room)
  }

  agrees_with_verdict(raised, :office, room)
  agrees_with_verdict(raised, :bar, room)
  if lowest_at_relay(plan, room) is some(advised) and rig.height == advised - 10 {
    prove heights(10)[(rig.height - lowest_height) / 10] == rig.height
  }
}

// What must never happen to the technician: the search gives up, or settles for a tight kit, when
// some other kit would have done. That kit can have any parts and any heights.
pub proof fn search_misses_nothing(plan: Plan, rival: Plan) {
  require is_refit_of(plan, rival)

  claim cheapest(plan) is not none
  claim if leaves_every_day(rival, 50) {
    cheapest(plan) is some(found) and leaves_every_day(found, 50) and not assess(found).is_tight()
  }

  verdict.clear_means_leaving_zero(rival.field, rival.oval(:office))
  verdict.clear_means_leaving_zero(rival.field, rival.oval(:bar))
  search_matches(plan, rival, 0)
  if leaves_every_day(rival, 50) {
    // Then the first search, for a kit with headroom, finds one.
    search_matches(plan, rival, 50)
    if cheapest(plan) is some(found) { verdict.tight_means_under_half_a_metre(found) }
  }
}

proof fn search_matches(plan: Plan, rival: Plan, room: Int) {
  require room >= 0 and is_refit_of(plan, rival) and leaves_every_day(rival, room)

  claim cheapest_leaving(plan, room) is not none

  match plan.relay {
    some(relay) => relay_search.search_matches(plan, relay, rival, room)
    none => direct_search_matches(plan, rival, room)
  }
}

// One of the proposals has the rival's radios and antennas, on masts that leave as much room.
proof fn direct_search_matches(plan: Plan, rival: Plan, room: Int) {
  require plan.relay is none
  require room >= 0 and is_refit_of(plan, rival) and leaves_every_day(rival, room)

  claim cheapest_direct(plan, room) is not none

  spec band = rival.office.radio.band
  prove works_on(rival, 0)
  room_is_left(plan, rival, room)
  masts_are_found(plan, rival, room)
  if cheapest_masts(plan, band, room) is some((office, bar)) {
    spec near = office.carrying(rival.office.radio, rival.office.antenna)
    spec far = bar.carrying(rival.bar.radio, rival.bar.antenna)
    spec candidate = with_ends(plan, (near, far))
    prove equipped(office, band).has(near) and equipped(bar, band).has(far)
    prove proposals_on(plan, band, room).has((near, far))
    suiting_leaves_room(plan, (near, far), room)
    works_as_well(rival, candidate, room)

    // Without this, only the longer search finds the proof.
    prove if cheapest_direct(plan, room) is none { proposals(plan, room).has((near, far)) }
  }
}

// The same radios and antennas, on other masts and with cables that carry the speed that's needed.
spec fn is_as_fast(hop: Hop, other: Hop, need: Int) -> Bool {
  (other.start, other.length, other.takes_turns) == (hop.start, hop.length, hop.takes_turns)
    and (other.office.radio, other.office.antenna) == (hop.office.radio, hop.office.antenna)
    and (other.bar.radio, other.bar.antenna) == (hop.bar.radio, hop.bar.antenna)
    and min(other.office.cable.speed, other.bar.cable.speed) >= need
}

proof fn stays_fast(field: Field, hop: Hop, other: Hop, from: Side, day: Day, need: Need) {
  require is_as_fast(hop, other, need) and signal.speed(field, hop, from, day, 0) >= need

  claim signal.speed(field, other, from, day, 0) >= need
}

// With the same radios and antennas, other masts and cables work too, if they leave room and are
// fast enough.
proof fn works_as_well(rival: Plan, candidate: Plan, room: Int) {
  require rival.relay is none and candidate.relay is none and is_refit_of(candidate, rival)
  require is_as_fast(rival.hop(:office), candidate.hop(:office), rival.need)
  require room >= 0 and leaves_every_day(candidate, room)

  claim assess(candidate).is_approved()

  room_means_clear(candidate, room)
  prove candidate.hop(:bar) == candidate.hop(:office)
  prove every day in 0..candidate.calendar.day_count { works_on(candidate, day) } by {
    prove works_on(rival, day)
    stays_fast(rival.field, rival.hop(:office), candidate.hop(:office), :office, day, rival.need)

    // The other direction stays fast for the same reason.
    stays_fast(rival.field, rival.hop(:office), candidate.hop(:office), :bar, day, rival.need)
  }
}

// A mast and a cable that reach a height also reach the next half metre.
proof fn masts_are_found(plan: Plan, rival: Plan, room: Int) {
  require plan.relay is none and rival.relay is none and is_same_site(plan, rival)
  require rival.office.radio.band == rival.bar.radio.band
  require always_leaves(plan, rival.oval(:office), room)
  require rival.office.cable.speed >= plan.need and rival.bar.cable.speed >= plan.need

  claim cheapest_masts(plan, rival.office.radio.band, room) is not none

  spec height = rival.office.height.round_up(50)
  spec bar_height = rival.bar.height.round_up(50)
  spec band = rival.office.radio.band
  spec oval = Oval { ..plan.oval(:office), band, office: plan.foot_of(:office) + height }
  prove heights(50)[(height - lowest_height) / 50] == height
  lowest_is_found(plan, oval, :bar, bar_height, rival.oval(:office), room)
  rig_is_found(plan.office, plan.need, rival.office, height)
  if lowest_for(plan, oval, :bar, 50, room) is some(lowest) {
    rig_is_found(plan.bar, plan.need, rival.bar, lowest)
  }
}

pub proof fn rig_is_found(now: Rig, need: Need, like: Rig, height: MastHeight) {
  require is_same_socket(now, like) and like.cable.speed >= need
  require height <= like.highest()

  claim cheapest_rig(now, need, height) is not none
}

// Two ovals over the same stretch, where `high` is no fatter and has neither antenna lower.
pub spec fn is_above(high: Oval, low: Oval) -> Bool {
  high.start == low.start
    and high.length == low.length
    and high.band.wavelength <= low.band.wavelength
    and high.office >= low.office
    and high.bar >= low.bar
}

pub proof fn lowest_is_found(
  plan: Plan,
  oval: Oval,
  side: Side,
  height: MastHeight,
  known: Oval,
  room: Int,
) {
  require height % 50 == 0 and is_above(moved(plan, oval, side, height), known)
  require always_leaves(plan, known, room)

  claim lowest_for(plan, oval, side, 50, room) is some(lowest) and lowest <= height

  prove heights(50)[(height - lowest_height) / 50] == height
  prove every higher in height..=highest_height {
    always_leaves(plan, moved(plan, oval, side, higher), room)
  } by {
    raising_keeps_room(plan, known, moved(plan, oval, side, higher), room)
  }
}

pub proof fn raising_keeps_room(plan: Plan, low: Oval, high: Oval, room: Int) {
  require is_above(high, low) and always_leaves(plan, low, room)

  claim always_leaves(plan, high, room)

  prove every at in low.start..=low.end() { low.underside_at(at) <= high.underside_at(at) } by {
    underside_rises(low, high, at)
  }
}

proof fn underside_rises(low: Oval, high: Oval, at: Position) {
  require is_above(high, low) and low.start <= at <= low.end()

  claim low.underside_at(at) <= high.underside_at(at)

  prove low.sight_at(at) <= high.sight_at(at)
  prove high.radius_at(at) <= low.radius_at(at)
}
