// Advises how high each mast's antenna should be.
import ./mast_heights {
  agrees_with_verdict, always_leaves, heights, hop_leaves_every_day, leaves_every_day, lowest_for,
}
import ./oval { Oval }
import ./plan { Plan, Side }
import ./relay { Relay }
import ./rig { MastHeight, Rig, lowest_height }
import ./verdict { headroom, is_clear_on }

// The lowest that an end's antenna can be, to 10 cm, for its own hop's oval to be clear on every
// day while the others stay where they are. It's none if no mast is tall enough.
pub fn lowest_clear(plan: Plan, side: Side) -> MastHeight? {
  lowest_for(plan, plan.oval(side), side, 10, 0)
}

// The same, for the oval to have its headroom on every day.
pub fn lowest_with_headroom(plan: Plan, side: Side) -> MastHeight? {
  lowest_for(plan, plan.oval(side), side, 10, headroom)
}

// The lowest that the relay's antennas can be, to 10 cm, for both ovals to have `room` to spare on
// every day while the ends stay as they are.
pub fn lowest_at_relay(plan: Plan, room: Int) -> MastHeight? {
  require plan.relay is not none

  (near, far) = (plan.oval(:office), plan.oval(:bar))
  choices = heights(10)
  choices.get(choices.partition_point(height => {
    elevation = plan.field.ground.level_at(far.start) + height
    not (always_leaves(plan, Oval { ..near, bar: elevation }, room)
      and always_leaves(plan, Oval { ..far, office: elevation }, room))
  }))
}

// Whatever mast and cable take an end's antenna to an advised height, its oval is then clear, or
// has half a metre to spare, on every day. At 10 cm lower, it doesn't.
pub proof fn advice_is_just_enough(plan: Plan, side: Side, rig: Rig) {
  require rig.radio == plan.rig(side).radio and rig.slack == plan.slack()

  spec raised = if side == :office {
    Plan { ..plan, office: rig }
  } else {
    Plan { ..plan, bar: rig }
  }

  spec is_clear = every day in 0..plan.calendar.day_count {
    is_clear_on(raised.field, raised.oval(side), day)
  }

  claim if lowest_clear(plan, side) is some(advised) and rig.height == advised { is_clear }
  claim if lowest_clear(plan, side) is some(advised) and rig.height == advised - 10 { not is_clear }

  claim if lowest_with_headroom(plan, side) is some(advised) and rig.height == advised {
    hop_leaves_every_day(raised, side, 50)
  }

  claim if lowest_with_headroom(plan, side) is some(advised) and rig.height == advised - 10 {
    not hop_leaves_every_day(raised, side, 50)
  }

  agrees_with_verdict(raised, side, 0)
  agrees_with_verdict(raised, side, 50)
  verdict.clear_means_leaving_zero(raised.field, raised.oval(side))
  if lowest_clear(plan, side) is some(advised) and rig.height == advised - 10 {
    prove heights(10)[(rig.height - lowest_height) / 10] == rig.height
    prove not always_leaves(plan, raised.oval(side), 0)
  }

  if lowest_with_headroom(plan, side) is some(advised) and rig.height == advised - 10 {
    prove heights(10)[(rig.height - lowest_height) / 10] == rig.height
  }
}

// The same goes for the relay, with both ovals.
pub proof fn relay_advice_is_just_enough(plan: Plan, relay: Relay, rig: Rig, room: Int) {
  require plan.relay == relay and rig.radio == relay.rig.radio and rig.slack == plan.slack()

  spec raised = Plan { ..plan, relay: Relay { ..relay, rig } }
  claim if lowest_at_relay(plan, room) is some(advised) and rig.height == advised {
    leaves_every_day(raised, room)
  }

  claim if lowest_at_relay(plan, room) is some(advised) and rig.height == advised - 10 {
    not leaves_every_day(raised, room)
  }

  agrees_with_verdict(raised, :office, room)
  agrees_with_verdict(raised, :bar, room)
  if lowest_at_relay(plan, room) is some(advised) and rig.height == advised - 10 {
    prove heights(10)[(rig.height - lowest_height) / 10] == rig.height
  }
}
