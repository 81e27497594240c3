// Why the search found no kit.
import ./catalog { Cable, Mast }
import ./mast_heights { always_leaves, leaves_every_day }
import ./plan { Plan, Station }
import ./refit { is_same_site }
import ./relay { Relay }
import ./rig { Rig }
import ./verdict { cover_on, is_covered_on }

// `covered` has the obstacle's place in the field's list.
pub type Hindrance = covered(Size) | no_masts_clear | cable_too_short | too_slow

spec fn is_ever_covered(plan: Plan) -> Bool {
  any day in 0..plan.calendar.day_count { is_covered_on(plan, day) }
}

// The first that applies, for a site where no kit works.
pub fn hindrance(plan: Plan) -> Hindrance {
  claim (result is :covered(_)) == is_ever_covered(plan)
  claim if result is :covered(index) {
    any day in 0..plan.calendar.day_count { cover_on(plan, day) == index }
  }

  claim (result == :too_slow) == (not is_ever_covered(plan) and leaves_every_day(clearest(plan), 0))
  claim if result is :no_masts_clear | :cable_too_short {
    (result == :cable_too_short) == leaves_every_day(clearest(beside_sockets(plan)), 0)
  }

  for day in 0..plan.calendar.day_count {
    if cover_on(plan, day) is some(index) { return :covered(index) }
  }

  if can_clear(plan) { return :too_slow }
  if can_clear(beside_sockets(plan)) { :cable_too_short } else { :no_masts_clear }
}

fn can_clear(plan: Plan) -> Bool {
  claim result == leaves_every_day(clearest(plan), 0)

  best = clearest(plan)
  proof mast_heights.room_is_left(plan, best, 0)
  always_leaves(plan, best.oval(:office), 0) and always_leaves(plan, best.oval(:bar), 0)
}

// The same site with the highest and thinnest ovals that the catalog allows.
fn clearest(plan: Plan) -> Plan {
  claim is_same_site(plan, result)

  Plan {
    ..plan,
    office: tallest(plan.office),
    bar: tallest(plan.bar),
    relay: plan.relay.map(relay => Relay { ..relay, rig: tallest(relay.rig), bar_radio: :swift }),
  }
}

// A socket that's far enough away leaves even the longest cable too little for the whole tower.
fn highest_climb(rig: Rig) -> Int {
  min(Mast.tower.reach, (Cable.glowworm.limit - rig.ground_run - rig.slack) * 100)
}

fn tallest(rig: Rig) -> Rig {
  height = highest_climb(rig)
  Rig.build(:swift, rig.antenna, :tower, height, :glowworm, rig.ground_run, rig.slack)
    else panic("it fits")
}

// With each socket at the foot of its mast, a cable climbs as high as one of any length would.
fn beside_sockets(plan: Plan) -> Plan {
  Plan {
    ..plan,
    office: beside_socket(plan.office),
    bar: beside_socket(plan.bar),
    relay: plan.relay.map(relay => Relay { ..relay, rig: beside_socket(relay.rig) }),
  }
}

fn beside_socket(rig: Rig) -> Rig {
  Rig.build(rig.radio, rig.antenna, rig.mast, rig.height, rig.cable, 0, rig.slack)
    else panic("it takes less cable")
}

// The masts that the longest cable can't climb to the top of the tower, from the office on.
pub fn short_of_cable(plan: Plan) -> List<Station> {
  claim every station: Station {
    result.has(station)
      == ((station != :relay or plan.relay is not none) and every cable: Cable {
        plan.rig_at(station).ground_run + 18 + plan.slack() > cable.limit
      })
  }

  stations: List<Station> = if plan.relay is none {
    [:end(:office), :end(:bar)]
  } else {
    [:end(:office), :relay, :end(:bar)]
  }

  stations.filter(station => highest_climb(plan.rig_at(station)) < Mast.tower.reach)
}

// What must never happen to the technician: they're told that no masts can clear, or that the cable
// is too short, when some kit can clear, or are told to ask for less speed, when none can.
pub proof fn masts_are_blamed_fairly(plan: Plan, rival: Plan) {
  require is_same_site(plan, rival)

  claim if hindrance(plan) is :no_masts_clear | :cable_too_short { not leaves_every_day(rival, 0) }
  claim if hindrance(plan) == :too_slow {
    is_same_site(plan, clearest(plan)) and leaves_every_day(clearest(plan), 0)
  }

  spec best = clearest(plan)
  mast_heights.room_is_left(plan, rival, 0)
  mast_heights.room_is_left(plan, best, 0)
  if leaves_every_day(rival, 0) {
    mast_heights.raising_keeps_room(plan, rival.oval(:office), best.oval(:office), 0)
    mast_heights.raising_keeps_room(plan, rival.oval(:bar), best.oval(:bar), 0)
  }
}

// The same field and days, with the masts in the same places. The sockets may be anywhere.
spec fn is_same_layout(plan: Plan, other: Plan) -> Bool {
  other.field == plan.field
    and other.calendar == plan.calendar
    and other.relay?.position == plan.relay?.position
}

// Nor may they be sent to move a stage, when some kit would clear it from nearer sockets or with
// less slack.
pub proof fn no_cable_would_help(plan: Plan, rival: Plan) {
  require is_same_layout(plan, rival)

  claim if hindrance(plan) == :no_masts_clear { not leaves_every_day(rival, 0) }

  spec best = clearest(beside_sockets(plan))
  mast_heights.room_is_left(plan, rival, 0)
  mast_heights.room_is_left(plan, best, 0)
  if leaves_every_day(rival, 0) {
    mast_heights.raising_keeps_room(plan, rival.oval(:office), best.oval(:office), 0)
    mast_heights.raising_keeps_room(plan, rival.oval(:bar), best.oval(:bar), 0)
  }
}

// Nor may they be sent to move a socket for nothing, or without being told which.
pub proof fn cable_is_blamed_fairly(plan: Plan) {
  require hindrance(plan) == :cable_too_short

  spec best = clearest(beside_sockets(plan))
  claim is_same_layout(plan, best) and leaves_every_day(best, 0)
  claim not short_of_cable(plan).is_empty()

  mast_heights.room_is_left(plan, clearest(plan), 0)
  mast_heights.room_is_left(plan, best, 0)
}
