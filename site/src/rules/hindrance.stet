// Why the search found no kit.
import ./advice { always_leaves, is_same_site, leaves_every_day }
import ./catalog { Cable, Mast }
import ./plan { Plan, Side }
import ./relay { Relay }
import ./rig { Rig }
import ./verdict { cover_on, is_covered_on }

// `covered` has the obstacle's place in the field's list.
pub type Hindrance = covered(Size) | no_masts_clear | too_slow

spec fn is_ever_covered(plan: Plan) -> Bool {
  any day in 0..plan.calendar.day_count { is_covered_on(plan, day) }
}

// The first that applies, for a site where no kit works.
pub fn hindrance(plan: Plan) -> Hindrance {
  claim (result is :covered(_)) == is_ever_covered(plan)
  claim if result is :covered(index) {
    any day in 0..plan.calendar.day_count { cover_on(plan, day) == index }
  }

  claim (result == :no_masts_clear)
    == (not is_ever_covered(plan) and not leaves_every_day(clearest(plan), 0))

  for day in 0..plan.calendar.day_count {
    if cover_on(plan, day) is some(index) { return :covered(index) }
  }

  best = clearest(plan)
  proof advice.room_is_left(plan, best, 0)
  if always_leaves(plan, best.oval(:office), 0) and always_leaves(plan, best.oval(:bar), 0) {
    :too_slow
  } else {
    :no_masts_clear
  }
}

// The same site with the highest and thinnest ovals that the catalog allows.
fn clearest(plan: Plan) -> Plan {
  claim is_same_site(plan, result)

  Plan {
    ..plan,
    office: tallest(plan.office),
    bar: tallest(plan.bar),
    relay: plan.relay.map(relay => Relay { ..relay, rig: tallest(relay.rig), bar_radio: :swift }),
  }
}

// A socket that's far enough away leaves even the longest cable too little for the whole tower.
fn tallest(rig: Rig) -> Rig {
  height = min(Mast.tower.reach, (Cable.glowworm.limit - rig.ground_run - rig.slack) * 100)
  Rig.build(:swift, rig.antenna, :tower, height, :glowworm, rig.ground_run, slack: rig.slack)
    else panic("it fits")
}

// What must never happen to the technician: they're told that no masts can clear, when some can, or
// are told to ask for less speed, when no kit clears at all.
pub proof fn masts_are_blamed_fairly(plan: Plan, rival: Plan) {
  require is_same_site(plan, rival)

  claim if hindrance(plan) == :no_masts_clear { not leaves_every_day(rival, 0) }
  claim if hindrance(plan) == :too_slow {
    is_same_site(plan, clearest(plan)) and leaves_every_day(clearest(plan), 0)
  }

  spec best = clearest(plan)
  advice.room_is_left(plan, rival, 0)
  advice.room_is_left(plan, best, 0)
  if leaves_every_day(rival, 0) {
    advice.raising_keeps_room(plan, rival.oval(:office), best.oval(:office), 0)
    advice.raising_keeps_room(plan, rival.oval(:bar), best.oval(:bar), 0)
  }
}

// The same field and days, with the masts in the same places. The sockets may be anywhere.
spec fn is_same_layout(plan: Plan, other: Plan) -> Bool {
  other.field == plan.field
    and other.calendar == plan.calendar
    and other.relay?.position == plan.relay?.position
}

// Nor may they be sent to move a stage, when some kit would clear it from nearer sockets or with
// less slack.
pub proof fn no_cable_would_help(plan: Plan, rival: Plan) {
  require is_same_layout(plan, rival)

  claim if hindrance(plan) == :no_masts_clear { not leaves_every_day(rival, 0) }
}
