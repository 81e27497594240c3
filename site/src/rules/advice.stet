// Advises how high each mast's antenna should be.
import ./mast_heights {
  agrees_with_verdict, always_leaves, heights, hop_leaves_every_day, leaves_every_day, lowest_for,
}
import ./oval { Oval }
import ./plan { Plan, Side, Station }
import ./relay { Relay }
import ./rig { MastHeight, Rig, lowest_height }
import ./verdict { headroom, is_clear_on }

// The advice is given to this many centimetres.
const step = 10

// The lowest that a mast's antenna can be for its ovals to be clear on every day, while the other
// masts stay as they are. An end has its own hop's oval, and the relay has both. It's none if no
// mast is tall enough.
pub fn lowest_clear(plan: Plan, station: Station) -> MastHeight? {
  require plan.has_mast_at(station)

  claim never panics

  lowest_leaving(plan, station, 0)
}

// The same, for its ovals to have their headroom on every day.
pub fn lowest_with_headroom(plan: Plan, station: Station) -> MastHeight? {
  require plan.has_mast_at(station)

  claim never panics

  lowest_leaving(plan, station, headroom)
}

fn lowest_leaving(plan: Plan, station: Station, room: Int) -> MastHeight? {
  require plan.has_mast_at(station)

  claim never panics

  match station {
    :end(side) => lowest_for(plan, plan.oval(side), side, step, room)
    :relay => lowest_for_both_ovals(plan, room)
  }
}

fn lowest_for_both_ovals(plan: Plan, room: Int) -> MastHeight? {
  claim never panics

  (near, far) = (plan.oval(:office), plan.oval(:bar))
  choices = heights(step)
  choices.get(choices.partition_point(height => {
    elevation = plan.field.ground.level_at(far.start) + height
    not (always_leaves(plan, Oval { ..near, bar: elevation }, room)
      and always_leaves(plan, Oval { ..far, office: elevation }, room))
  }))
}

// Whatever mast and cable take an end's antenna to an advised height, its oval is then clear, or
// has half a metre to spare, on every day. At 10 cm lower, it doesn't.
pub proof fn advice_is_just_enough(plan: Plan, side: Side, rig: Rig) {
  require rig.radio == plan.rig(side).radio and rig.slack == plan.slack()

  spec raised = if side == :office {
    Plan { ..plan, office: rig }
  } else {
    Plan { ..plan, bar: rig }
  }

  spec is_clear = every day in 0..plan.calendar.day_count {
    is_clear_on(raised.field, raised.oval(side), day)
  }

  claim if lowest_clear(plan, :end(side)) is some(advised) and rig.height == advised { is_clear }
  claim if lowest_clear(plan, :end(side)) is some(advised) and rig.height == advised - 10 {
    not is_clear
  }

  claim if lowest_with_headroom(plan, :end(side)) is some(advised) and rig.height == advised {
    hop_leaves_every_day(raised, side, 50)
  }

  claim if lowest_with_headroom(plan, :end(side)) is some(advised) and rig.height == advised - 10 {
    not hop_leaves_every_day(raised, side, 50)
  }

  agrees_with_verdict(raised, side, 0)
  agrees_with_verdict(raised, side, 50)
  verdict.clear_means_leaving_zero(raised.field, raised.oval(side))
  if lowest_clear(plan, :end(side)) is some(advised) and rig.height == advised - 10 {
    prove heights(10)[(rig.height - lowest_height) / 10] == rig.height
    prove not always_leaves(plan, raised.oval(side), 0)
  }

  if lowest_with_headroom(plan, :end(side)) is some(advised) and rig.height == advised - 10 {
    prove heights(10)[(rig.height - lowest_height) / 10] == rig.height
  }
}

// The same goes for the relay, with both ovals.
pub proof fn relay_advice_is_just_enough(plan: Plan, relay: Relay, rig: Rig, room: Int) {
  require plan.relay == relay and rig.radio == relay.rig.radio and rig.slack == plan.slack()

  spec raised = Plan { ..plan, relay: Relay { ..relay, rig } }
  claim if lowest_leaving(plan, :relay, room) is some(advised) and rig.height == advised {
    leaves_every_day(raised, room)
  }

  claim if lowest_leaving(plan, :relay, room) is some(advised) and rig.height == advised - 10 {
    not leaves_every_day(raised, room)
  }

  agrees_with_verdict(raised, :office, room)
  agrees_with_verdict(raised, :bar, room)
  if lowest_leaving(plan, :relay, room) is some(advised) and rig.height == advised - 10 {
    prove heights(10)[(rig.height - lowest_height) / 10] == rig.height
  }
}
