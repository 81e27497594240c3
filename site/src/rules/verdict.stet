// Tries a plan on each day of the festival, and decides whether it's approved.
import ./calendar { Day }
import ./clearance { Clearance }
import ./obstacle { Obstacle }
import ./plan { Plan, Side }
import ./signal

// `clearance` is that of the whole field on the day. `tightest` is the place in the field's list of
// the obstacle that leaves the least room, or none if that's the ground.
pub data DayReport {
  key day: Day,
  clearance: Clearance,
  tightest: Size?,
  to_bar: Int,
  to_office: Int,
  works: Bool,
}

pub fn DayReport.speed_from(self, side: Side) -> Int {
  if side == :office { @to_bar } else { @to_office }
}

// `obstacles` has the clearance over each of the field's obstacles, in their order.
pub data Verdict { days: List<DayReport>, obstacles: List<Clearance> }

pub fn Verdict.is_approved(self) -> Bool { @days.all(report => report.works) }

spec fn clears_ground(plan: Plan) -> Bool {
  every position in 0..=plan.length() {
    plan.field.ground.level_at(position) <= plan.oval().underside_at(position)
  }
}

spec fn clears(plan: Plan, obstacle: Obstacle) -> Bool {
  every position in obstacle.start..=obstacle.end() {
    plan.field.ground.top_of(obstacle, position) <= plan.oval().underside_at(position)
  }
}

// Neither the ground nor anything that's there on the day reaches into the oval, at any metre.
pub spec fn is_clear_on(plan: Plan, day: Day) -> Bool {
  clears_ground(plan) and every obstacle in plan.field.obstacles {
    if obstacle.is_there(day) { clears(plan, obstacle) }
  }
}

pub spec fn works_on(plan: Plan, day: Day) -> Bool {
  is_clear_on(plan, day)
    and signal.speed(plan, :office, day, 0) >= plan.need
    and signal.speed(plan, :bar, day, 0) >= plan.need
}

pub fn assess(plan: Plan) -> Verdict {
  claim result.days.size == plan.calendar.day_count
  claim every day, report in result.days {
    report.day == day and report.works == works_on(plan, day)
  }

  claim result.is_approved() == every day in 0..plan.calendar.day_count { works_on(plan, day) }

  (ground, oval) = (plan.field.ground, plan.oval())
  bare = clearance.over_ground(oval, ground)
  obstacles = plan.field.obstacles.map(obstacle => clearance.over_obstacle(oval, ground, obstacle))
  var days = List<DayReport>()
  for day in 0..plan.calendar.day_count { days.push(try_day(plan, day, bare, obstacles)) }

  Verdict { days, obstacles }
}

fn try_day(plan: Plan, day: Day, bare: Clearance, obstacles: [Clearance]) -> DayReport {
  proved require bare.is_clear() == clears_ground(plan)
  proved require obstacles.size == plan.field.obstacles.size
  proved require every index, over in obstacles {
    over.is_clear() == clears(plan, plan.field.obstacles[index])
  }

  claim result.day == day and result.works == works_on(plan, day)

  var least = bare, tightest: Size? = none, depth = bare.depth
  for index, over in obstacles {
    invariant if least.is_clear() { depth == 0 }

    if not plan.field.obstacles[index].is_there(day) { continue }
    depth = max(depth, over.depth)
    if over.room < least.room { (least, tightest) = (over, index) }
  }

  to_bar = signal.speed(plan, :office, day, depth)
  to_office = signal.speed(plan, :bar, day, depth)
  works = least.is_clear() and min(to_bar, to_office) >= plan.need
  DayReport { day, clearance: Clearance { ..least, depth }, tightest, to_bar, to_office, works }
}

// What must never happen to the bar, said without the rule: its approved link turns out to have
// radios that can't hear each other, or to be aimed through something that comes later in the week.
pub proof fn approval_is_safe(plan: Plan) {
  claim if assess(plan).is_approved() { plan.office.radio.band == plan.bar.radio.band }
  claim every obstacle in plan.field.obstacles {
    if assess(plan).is_approved() and obstacle.arrives < plan.calendar.day_count {
      every position in obstacle.start..=obstacle.end() {
        plan.field.ground.level_at(position) + obstacle.height <= plan.oval().sight_at(position)
      }
    }
  }

  prove every obstacle in plan.field.obstacles {
    if assess(plan).is_approved() and obstacle.arrives < plan.calendar.day_count {
      assess(plan).days[obstacle.arrives].works
        and obstacle.is_there(obstacle.arrives)
        and clears(plan, obstacle)
    }
  }
}
