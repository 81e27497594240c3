// Finds what stands where an end's mast does. It only gets a warning, and the verdict never hears
// of it, since a mast may be lashed to the bar's own tent.
import ./calendar { Day }
import ./obstacle { Obstacle }
import ./plan { Plan, Side }

// `index` is the obstacle's place in the field's list.
pub data Intruder { day: Day, index: Size }

// The kinds are written out, so that a slip in their table can't change this too.
spec fn stands_on(plan: Plan, end: Side, obstacle: Obstacle, day: Day) -> Bool {
  metre = if end == :office { 0 } else { plan.field.ground.length }
  obstacle.kind is :truck | :stage | :marquee | :wheel
    and obstacle.is_there(day)
    and obstacle.start <= metre <= obstacle.start + obstacle.width
}

spec fn is_free_before(plan: Plan, end: Side, limit: Int) -> Bool {
  every day in 0..limit {
    every obstacle in plan.field.obstacles { not stands_on(plan, end, obstacle, day) }
  }
}

// The first festival day on which anything solid covers an end's metre, and the first such thing.
pub fn first_intruder(plan: Plan, end: Side) -> Intruder? {
  spec obstacles = plan.field.obstacles
  claim (result is none) == is_free_before(plan, end, plan.calendar.day_count)
  claim if result is some(first) {
    first.day < plan.calendar.day_count
      and is_free_before(plan, end, first.day)
      and stands_on(plan, end, obstacles[first.index], first.day)
      and every earlier in 0..first.index {
        not stands_on(plan, end, obstacles[earlier], first.day)
      }
  }

  for day in 0..plan.calendar.day_count {
    found = plan.field.obstacles.find_where(it => {
      it.kind.is_rigid and it.is_there(day) and it.covers(plan.position_of(end))
    })

    if found is some(index) { return Intruder { day, index } }
  }

  none
}
