// Tries a plan on each day of the festival, and decides whether it's approved.
import ./calendar { Day }
import ./clearance { Clearance }
import ./obstacle { Obstacle, Position }
import ./plan { Plan, Side }
import ./signal

// Nobody knows a truck's height to the centimetre, so a link should have this many to spare.
pub const headroom = 50

// `clearance` is that of the whole field on the day. `tightest` is the place in the field's list of
// the obstacle that leaves the least room, or none if that's the ground.
pub data DayReport {
  key day: Day,
  clearance: Clearance,
  tightest: Size?,
  to_bar: Int,
  to_office: Int,
  works: Bool,
}

pub fn DayReport.speed_from(self, side: Side) -> Int {
  // What the office sends is what goes to the bar.
  claim result == match side {
    :office => @to_bar
    :bar => @to_office
  }

  if side == :office { @to_bar } else { @to_office }
}

// `obstacles` has the clearance over each of the field's obstacles, in their order.
pub data Verdict { days: List<DayReport>, obstacles: List<Clearance> }

pub fn Verdict.is_approved(self) -> Bool { @days.all(report => report.works) }

// A tight link is still approved, but gets a warning.
pub fn Verdict.is_tight(self) -> Bool {
  @is_approved() and @days.any(report => report.clearance.room < headroom)
}

// The first of the days with the least room.
pub fn Verdict.tightest_day(self) -> DayReport {
  require not @days.is_empty()

  claim every report in @days { result.clearance.room <= report.clearance.room }
  claim any day, report in @days {
    report == result
      and every earlier in 0..day { @days[earlier].clearance.room > result.clearance.room }
  }

  @days.min_by(report => report.clearance.room) else panic("there are no days")
}

spec fn clears_ground(plan: Plan) -> Bool {
  every position in 0..=plan.length() {
    plan.field.ground.level_at(position) <= plan.oval(:office).underside_at(position)
  }
}

spec fn clears(plan: Plan, obstacle: Obstacle) -> Bool {
  every position in obstacle.start..=obstacle.end() {
    plan.field.ground.top_of(obstacle, position) <= plan.oval(:office).underside_at(position)
  }
}

// Neither the ground nor anything that's there on the day reaches into the oval, at any metre.
pub spec fn is_clear_on(plan: Plan, day: Day) -> Bool {
  clears_ground(plan) and every obstacle in plan.field.obstacles {
    if obstacle.is_there(day) { clears(plan, obstacle) }
  }
}

// The oval is at least `room` above the ground and all that's there on the day, at every metre.
pub spec fn leaves_on(plan: Plan, day: Day, room: Int) -> Bool {
  (ground, oval) = (plan.field.ground, plan.oval(:office))
  clearance.leaves_over_ground(oval, ground, room) and every obstacle in plan.field.obstacles {
    if obstacle.is_there(day) { clearance.leaves_over(oval, ground, obstacle, room) }
  }
}

pub spec fn works_on(plan: Plan, day: Day) -> Bool {
  is_clear_on(plan, day)
    and signal.speed(plan.field, plan.hop(:office), :office, day, 0) >= plan.need
    and signal.speed(plan.field, plan.hop(:office), :bar, day, 0) >= plan.need
}

spec fn ground_clearance(plan: Plan) -> Clearance {
  clearance.over_ground(plan.oval(:office), plan.field.ground)
}

spec fn obstacle_clearance(plan: Plan, index: Size) -> Clearance {
  clearance.over_obstacle(plan.oval(:office), plan.field.ground, plan.field.obstacles[index])
}

spec fn is_there(plan: Plan, index: Size, day: Day) -> Bool {
  index < plan.field.obstacles.size and plan.field.obstacles[index].is_there(day)
}

// The day's room and its place are those of the thing that it names. That thing is there on the
// day, and nothing else that's there leaves less.
spec fn shows_least_room(plan: Plan, report: DayReport) -> Bool {
  shown = report.clearance
  named = match report.tightest {
    some(index) if is_there(plan, index, report.day) => obstacle_clearance(plan, index)
    some(_) => return false
    none => ground_clearance(plan)
  }

  shown.room == named.room
    and shown.position == named.position
    and shown.room <= ground_clearance(plan).room
    and every index in 0..plan.field.obstacles.size {
      if is_there(plan, index, report.day) { shown.room <= obstacle_clearance(plan, index).room }
    }
}

// The day's depth is the greatest of anything that's there, which may not be the thing that it
// names.
spec fn shows_greatest_depth(plan: Plan, report: DayReport) -> Bool {
  depth = report.clearance.depth
  is_reached = depth == ground_clearance(plan).depth or any index in 0..plan.field.obstacles.size {
    is_there(plan, index, report.day) and depth == obstacle_clearance(plan, index).depth
  }

  is_reached
    and depth >= ground_clearance(plan).depth
    and every index in 0..plan.field.obstacles.size {
      if is_there(plan, index, report.day) { depth >= obstacle_clearance(plan, index).depth }
    }
}

// Each speed is that of its own direction, and the day works exactly when its own figures say so.
spec fn shows_its_reasons(plan: Plan, report: DayReport) -> Bool {
  report.to_bar
      == signal.speed(plan.field, plan.hop(:office), :office, report.day, report.clearance.depth)
    and report.to_office
      == signal.speed(plan.field, plan.hop(:office), :bar, report.day, report.clearance.depth)
    and report.works
      == (report.clearance.room >= 0
        and report.to_bar >= plan.need
        and report.to_office >= plan.need)
}

pub fn assess(plan: Plan) -> Verdict {
  // Every plan gets a verdict.
  claim never panics
  claim terminates

  claim result.days.size == plan.calendar.day_count
  claim every day, report in result.days {
    report.day == day and report.works == works_on(plan, day)
  }

  claim result.is_approved() == every day in 0..plan.calendar.day_count { works_on(plan, day) }

  claim every report in result.days { shows_least_room(plan, report) }
  claim every report in result.days { shows_greatest_depth(plan, report) }
  claim every report in result.days { shows_its_reasons(plan, report) }
  claim result.obstacles.size == plan.field.obstacles.size
  claim every index, over in result.obstacles { over == obstacle_clearance(plan, index) }

  (ground, oval) = (plan.field.ground, plan.oval(:office))
  bare = clearance.over_ground(oval, ground)
  obstacles = plan.field.obstacles.map(obstacle => clearance.over_obstacle(oval, ground, obstacle))
  var days = List<DayReport>()
  for day in 0..plan.calendar.day_count { days.push(try_day(plan, day, bare, obstacles)) }

  Verdict { days, obstacles }
}

fn try_day(plan: Plan, day: Day, bare: Clearance, obstacles: [Clearance]) -> DayReport {
  proved require bare == ground_clearance(plan) and bare.is_clear() == clears_ground(plan)
  proved require obstacles.size == plan.field.obstacles.size
  proved require every index, over in obstacles {
    over == obstacle_clearance(plan, index)
      and over.is_clear() == clears(plan, plan.field.obstacles[index])
  }

  claim result.day == day and result.works == works_on(plan, day)
  claim shows_least_room(plan, result)
  claim shows_greatest_depth(plan, result)
  claim shows_its_reasons(plan, result)

  var least = bare, tightest: Size? = none, depth = bare.depth
  for index, over in obstacles {
    invariant match tightest {
      some(named) => is_there(plan, named, day) and least == obstacles[named]
      none => least == bare
    }

    invariant depth == bare.depth
      or any seen in 0..index { is_there(plan, seen, day) and depth == obstacles[seen].depth }
    invariant least.room <= bare.room and depth >= bare.depth
    invariant every seen in 0..index {
      if is_there(plan, seen, day) {
        least.room <= obstacles[seen].room and depth >= obstacles[seen].depth
      }
    }

    if not plan.field.obstacles[index].is_there(day) { continue }
    depth = max(depth, over.depth)
    if over.room < least.room { (least, tightest) = (over, index) }
  }

  to_bar = signal.speed(plan.field, plan.hop(:office), :office, day, depth)
  to_office = signal.speed(plan.field, plan.hop(:office), :bar, day, depth)
  works = least.is_clear() and min(to_bar, to_office) >= plan.need
  DayReport { day, clearance: Clearance { ..least, depth }, tightest, to_bar, to_office, works }
}

// The half metre is written out, so that a slip in `headroom` can't change it too.
pub proof fn tight_means_under_half_a_metre(plan: Plan) {
  claim assess(plan).is_tight()
    == (assess(plan).is_approved()
      and any day in 0..plan.calendar.day_count { not leaves_on(plan, day, 50) })

  prove every day, report in assess(plan).days {
    (report.clearance.room >= 50) == leaves_on(plan, day, 50)
  } by {
    shown_room_is_left(plan, report, 50)
  }
}

pub proof fn clear_means_leaving_zero(plan: Plan) {
  claim every day in 0..plan.calendar.day_count {
    is_clear_on(plan, day) == leaves_on(plan, day, 0)
  }
}

proof fn shown_room_is_left(plan: Plan, report: DayReport, room: Int) {
  require shows_least_room(plan, report)

  claim (report.clearance.room >= room) == leaves_on(plan, report.day, room)

  spec (ground, oval) = (plan.field.ground, plan.oval(:office))
  prove every index, obstacle in plan.field.obstacles {
    (obstacle_clearance(plan, index).room >= room)
      == clearance.leaves_over(oval, ground, obstacle, room)
  }
}

// What must never happen to the bar, said without the rule: its approved link turns out to have
// radios that can't hear each other, or to be aimed through something that comes later in the week.
pub proof fn approval_is_safe(plan: Plan) {
  claim if assess(plan).is_approved() { plan.office.radio.band == plan.bar.radio.band }
  claim every obstacle in plan.field.obstacles {
    if assess(plan).is_approved() and obstacle.arrives < plan.calendar.day_count {
      every position in obstacle.start..=obstacle.end() {
        plan.field.ground.level_at(position) + obstacle.height
          <= plan.oval(:office).sight_at(position)
      }
    }
  }

  prove every obstacle in plan.field.obstacles {
    if assess(plan).is_approved() and obstacle.arrives < plan.calendar.day_count {
      assess(plan).days[obstacle.arrives].works
        and obstacle.is_there(obstacle.arrives)
        and clears(plan, obstacle)
    }
  }
}

// Nor may a day promise any speed through something that stands across the line of sight.
pub proof fn nothing_gets_through(plan: Plan, day: Day, index: Size, position: Position) {
  require day < plan.calendar.day_count and is_there(plan, index, day)

  spec obstacle = plan.field.obstacles[index]

  require obstacle.start <= position <= obstacle.end()
  require plan.field.ground.level_at(position) + obstacle.height
    > plan.oval(:office).sight_at(position)

  claim assess(plan).days[day].to_bar == 0 and assess(plan).days[day].to_office == 0

  prove clearance.depth_at(
    plan.oval(:office),
    position,
    plan.field.ground.top_of(obstacle, position),
  ) == 100
  prove obstacle_clearance(plan, index).depth >= 100
}
