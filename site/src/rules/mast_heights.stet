// How high an antenna has to be for its oval to leave some room on every day. The advice and the
// searches are built on this, and it's proved to agree with the verdict.
import ./clearance
import ./obstacle { Position }
import ./oval { Oval }
import ./plan { Plan, Side }
import ./rig { MastHeight, highest_height, lowest_height }
import ./verdict { is_clear_on, leaves_on }

// Every height that an antenna can have, `step` centimetres apart.
pub fn heights(step: Int) -> List<MastHeight> {
  require step > 0

  claim never panics

  List.filled_by((highest_height - lowest_height) / step + 1, index => lowest_height + index * step)
}

// Raising an antenna never lowers the oval, so the heights can be searched by halves.
pub fn lowest_for(plan: Plan, oval: Oval, side: Side, step: Int, room: Int) -> MastHeight? {
  require step > 0

  claim never panics
  claim if result is some(height) { always_leaves(plan, moved(plan, oval, side, height), room) }

  choices = heights(step)
  choices.get(choices.partition_point(height => {
    not always_leaves(plan, moved(plan, oval, side, height), room)
  }))
}

// The same oval, with one end's antenna at another height.
pub fn moved(plan: Plan, oval: Oval, side: Side, height: MastHeight) -> Oval {
  elevation = plan.foot_of(side) + height
  if side == :office { Oval { ..oval, office: elevation } } else { Oval { ..oval, bar: elevation } }
}

// Whether there's this much room under the oval on every day.
pub fn always_leaves(plan: Plan, oval: Oval, room: Int) -> Bool {
  claim result
    == (clearance.leaves_over_ground(oval, plan.field.ground, room)
      and every obstacle in plan.field.obstacles {
        if obstacle.arrives < plan.calendar.day_count {
          clearance.leaves_over(oval, plan.field.ground, obstacle, room)
        }
      })

  ground = plan.field.ground
  for obstacle in plan.field.obstacles {
    if obstacle.arrives > plan.calendar.last_day() or not oval.crosses(obstacle) { continue }
    if clearance.over_obstacle(oval, ground, obstacle).room < room { return false }
  }

  clearance.over_ground(oval, ground).room >= room
}

pub spec fn hop_leaves_every_day(plan: Plan, end: Side, room: Int) -> Bool {
  every day in 0..plan.calendar.day_count { leaves_on(plan.field, plan.oval(end), day, room) }
}

pub spec fn leaves_every_day(plan: Plan, room: Int) -> Bool {
  every day in 0..plan.calendar.day_count { verdict.link_leaves_on(plan, day, room) }
}

// Both of another kit's ovals would have this much room on this site.
pub spec fn has_room(plan: Plan, other: Plan, room: Int) -> Bool {
  always_leaves(plan, other.oval(:office), room) and always_leaves(plan, other.oval(:bar), room)
}

// `always_leaves` looks at each obstacle once, and agrees with the verdict, which looks at each
// day.
pub proof fn agrees_with_verdict(plan: Plan, end: Side, room: Int) {
  claim always_leaves(plan, plan.oval(end), room) == hop_leaves_every_day(plan, end, room)

  prove every obstacle in plan.field.obstacles {
    if leaves_on(plan.field, plan.oval(end), obstacle.arrives, room) {
      clearance.leaves_over(plan.oval(end), plan.field.ground, obstacle, room)
    }
  }
}

pub proof fn room_is_left(plan: Plan, other: Plan, room: Int) {
  require other.field == plan.field and other.calendar == plan.calendar

  claim has_room(plan, other, room) == leaves_every_day(other, room)

  agrees_with_verdict(other, :office, room)
  agrees_with_verdict(other, :bar, room)
}

// Ovals that have any room at all are clear.
pub proof fn room_means_clear(plan: Plan, room: Int) {
  require room >= 0 and leaves_every_day(plan, room)

  claim every day in 0..plan.calendar.day_count {
    is_clear_on(plan.field, plan.oval(:office), day)
      and is_clear_on(plan.field, plan.oval(:bar), day)
  }

  prove every day in 0..plan.calendar.day_count {
    is_clear_on(plan.field, plan.oval(:office), day)
      and is_clear_on(plan.field, plan.oval(:bar), day)
  } by {
    prove verdict.link_leaves_on(plan, day, room)
  }
}

// Two ovals over the same stretch, where `high` is no fatter and has neither antenna lower.
pub spec fn is_above(high: Oval, low: Oval) -> Bool {
  high.start == low.start
    and high.length == low.length
    and high.band.wavelength <= low.band.wavelength
    and high.office >= low.office
    and high.bar >= low.bar
}

pub proof fn lowest_is_found(
  plan: Plan,
  oval: Oval,
  side: Side,
  height: MastHeight,
  known: Oval,
  room: Int,
) {
  require height % 50 == 0 and is_above(moved(plan, oval, side, height), known)
  require always_leaves(plan, known, room)

  claim lowest_for(plan, oval, side, 50, room) is some(lowest) and lowest <= height

  prove heights(50)[(height - lowest_height) / 50] == height
  prove every higher in height..=highest_height {
    always_leaves(plan, moved(plan, oval, side, higher), room)
  } by {
    raising_keeps_room(plan, known, moved(plan, oval, side, higher), room)
  }
}

pub proof fn raising_keeps_room(plan: Plan, low: Oval, high: Oval, room: Int) {
  require is_above(high, low) and always_leaves(plan, low, room)

  claim always_leaves(plan, high, room)

  prove every at in low.start..=low.end() { low.underside_at(at) <= high.underside_at(at) } by {
    underside_rises(low, high, at)
  }
}

proof fn underside_rises(low: Oval, high: Oval, at: Position) {
  require is_above(high, low) and low.start <= at <= low.end()

  claim low.underside_at(at) <= high.underside_at(at)

  prove low.sight_at(at) <= high.sight_at(at)
  prove high.radius_at(at) <= low.radius_at(at)
}
