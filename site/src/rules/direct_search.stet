// Searches for kit for a link with no relay.
import ./calendar { Day }
import ./catalog { Band }
import ./field { Field }
import ./hop { Hop }
import ./kit
import ./mast_heights {
  always_leaves, heights, leaves_every_day, lowest_for, lowest_is_found, room_is_left,
  room_means_clear,
}
import ./oval { Oval }
import ./plan { Need, Plan, Side }
import ./refit {
  cheapest_rig, equipped, equipped_pairs, is_refit_of, is_same_site, keeps_sockets, rig_is_found,
}
import ./rig { Rig, lowest_height }
import ./signal
import ./verdict { assess, works_on }

// The cheapest approved kit that has `room` to spare on every day.
pub fn cheapest_direct(plan: Plan, room: Int) -> Plan? {
  proved require plan.relay is none

  claim if result is some(found) { is_refit_of(plan, found) and leaves_every_day(found, room) }

  // It gives up only once every proposal has been turned down.
  claim if result is none {
    direct_proposals(plan, room) returns _ and every rigs in direct_proposals(plan, room) {
      not assess(with_ends(plan, rigs)).is_approved()
    }
  }

  for rigs in direct_proposals(plan, room).sorted_by(price_of_pair) {
    candidate = with_ends(plan, rigs)
    proof suiting_leaves_room(plan, rigs, room)
    if assess(candidate).is_approved() { return candidate }
  }

  none
}

fn with_ends(plan: Plan, rigs: (Rig, Rig)) -> Plan {
  proved require keeps_sockets(plan, rigs)

  claim never panics

  Plan { ..plan, office: rigs.0, bar: rigs.1 }
}

fn price_of_pair(rigs: (Rig, Rig)) -> Int { kit.price_of(rigs.0) + kit.price_of(rigs.1) }

// Their cables are long and fast enough, and their heights leave the room on that band.
spec fn suits(plan: Plan, rigs: (Rig, Rig), band: Band, room: Int) -> Bool {
  (office, bar) = (plan.foot_of(:office) + rigs.0.height, plan.foot_of(:bar) + rigs.1.height)
  keeps_sockets(plan, rigs)
    and min(rigs.0.cable.speed, rigs.1.cable.speed) >= plan.need
    and always_leaves(plan, Oval { start: 0, length: plan.length(), office, bar, band }, room)
}

fn direct_proposals(plan: Plan, room: Int) -> List<(Rig, Rig)> {
  proved require plan.relay is none

  claim every rigs in result {
    rigs.0.radio.band == rigs.1.radio.band and suits(plan, rigs, rigs.0.radio.band, room)
  }

  claim every band: Band {
    proposals_on(plan, band, room) returns _
      and every rigs in proposals_on(plan, band, room) { result.has(rigs) }
  }

  var found = List<(Rig, Rig)>()
  for band in Band.all { found += proposals_on(plan, band, room) }
  found
}

// Once the oval is clear, height makes no difference to speed. So a band's cheapest masts can be
// found first, and then tried with each choice of radios and antennas.
fn proposals_on(plan: Plan, band: Band, room: Int) -> List<(Rig, Rig)> {
  proved require plan.relay is none

  claim every rigs in result { suits(plan, rigs, band, room) }
  claim every rigs in result { rigs.0.radio.band == band and rigs.1.radio.band == band }

  (office, bar) = cheapest_masts(plan, band, room) else return []
  equipped_pairs(office, bar, band)
}

fn cheapest_masts(plan: Plan, band: Band, room: Int) -> (Rig, Rig)? {
  proved require plan.relay is none

  claim if result is some(rigs) { suits(plan, rigs, band, room) }

  pairs = heights(50).filter_map(height => {
    oval = Oval { ..plan.oval(:office), band, office: plan.foot_of(:office) + height }
    bar_height = try lowest_for(plan, oval, :bar, 50, room)
    some(
      (
        try cheapest_rig(plan.office, plan.need, height),
        try cheapest_rig(plan.bar, plan.need, bar_height),
      )
    )
  })

  pairs.min_by(price_of_pair)
}

// One of the proposals has the rival's radios and antennas, on masts that leave as much room.
pub proof fn direct_search_matches(plan: Plan, rival: Plan, room: Int) {
  require plan.relay is none
  require room >= 0 and is_refit_of(plan, rival) and leaves_every_day(rival, room)

  claim cheapest_direct(plan, room) is not none

  spec band = rival.office.radio.band
  prove works_on(rival, 0)
  room_is_left(plan, rival, room)
  both_masts_are_found(plan, rival, room)
  if cheapest_masts(plan, band, room) is some((office, bar)) {
    spec near = office.carrying(rival.office.radio, rival.office.antenna)
    spec far = bar.carrying(rival.bar.radio, rival.bar.antenna)
    spec candidate = with_ends(plan, (near, far))
    prove equipped(office, band).has(near) and equipped(bar, band).has(far)
    prove proposals_on(plan, band, room).has((near, far))
    suiting_leaves_room(plan, (near, far), room)
    works_as_well(rival, candidate, room)

    // Without this, only the longer search finds the proof.
    prove if cheapest_direct(plan, room) is none { direct_proposals(plan, room).has((near, far)) }
  }
}

proof fn suiting_leaves_room(plan: Plan, rigs: (Rig, Rig), room: Int) {
  require plan.relay is none and rigs.0.radio.band == rigs.1.radio.band
  require suits(plan, rigs, rigs.0.radio.band, room)

  claim is_same_site(plan, with_ends(plan, rigs)) and leaves_every_day(with_ends(plan, rigs), room)
}

// The same radios and antennas, on other masts and with cables that carry the speed that's needed.
spec fn is_as_fast(hop: Hop, other: Hop, need: Int) -> Bool {
  (other.start, other.length, other.takes_turns) == (hop.start, hop.length, hop.takes_turns)
    and (other.office.radio, other.office.antenna) == (hop.office.radio, hop.office.antenna)
    and (other.bar.radio, other.bar.antenna) == (hop.bar.radio, hop.bar.antenna)
    and min(other.office.cable.speed, other.bar.cable.speed) >= need
}

proof fn stays_fast(field: Field, hop: Hop, other: Hop, from: Side, day: Day, need: Need) {
  require is_as_fast(hop, other, need) and signal.speed(field, hop, from, day, 0) >= need

  claim signal.speed(field, other, from, day, 0) >= need
}

// With the same radios and antennas, other masts and cables work too, if they leave room and are
// fast enough.
proof fn works_as_well(rival: Plan, candidate: Plan, room: Int) {
  require rival.relay is none and candidate.relay is none and is_refit_of(candidate, rival)
  require is_as_fast(rival.hop(:office), candidate.hop(:office), rival.need)
  require room >= 0 and leaves_every_day(candidate, room)

  claim assess(candidate).is_approved()

  room_means_clear(candidate, room)
  prove candidate.hop(:bar) == candidate.hop(:office)
  prove every day in 0..candidate.calendar.day_count { works_on(candidate, day) } by {
    prove works_on(rival, day)
    stays_fast(rival.field, rival.hop(:office), candidate.hop(:office), :office, day, rival.need)

    // The other direction stays fast for the same reason.
    stays_fast(rival.field, rival.hop(:office), candidate.hop(:office), :bar, day, rival.need)
  }
}

// A mast and a cable that reach a height also reach the next half metre.
proof fn both_masts_are_found(plan: Plan, rival: Plan, room: Int) {
  require plan.relay is none and rival.relay is none and is_same_site(plan, rival)
  require rival.office.radio.band == rival.bar.radio.band
  require always_leaves(plan, rival.oval(:office), room)
  require rival.office.cable.speed >= plan.need and rival.bar.cable.speed >= plan.need

  claim cheapest_masts(plan, rival.office.radio.band, room) is not none

  spec height = rival.office.height.round_up(50)
  spec bar_height = rival.bar.height.round_up(50)
  spec band = rival.office.radio.band
  spec oval = Oval { ..plan.oval(:office), band, office: plan.foot_of(:office) + height }
  prove heights(50)[(height - lowest_height) / 50] == height
  lowest_is_found(plan, oval, :bar, bar_height, rival.oval(:office), room)
  rig_is_found(plan.office, plan.need, rival.office, height)
  if lowest_for(plan, oval, :bar, 50, room) is some(lowest) {
    rig_is_found(plan.bar, plan.need, rival.bar, lowest)
  }
}
