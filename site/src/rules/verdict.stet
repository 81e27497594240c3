// Tries a plan on each day of the festival, and decides whether it's approved.
import ./calendar { Day }
import ./clearance { Clearance }
import ./field { Field }
import ./obstacle { Obstacle, Position }
import ./oval { Oval }
import ./plan { Plan, Side }
import ./signal

// Nobody knows a truck's height to the centimetre, so a link should have this many to spare.
pub const headroom = 50

// `clearance` is that of the whole hop on a day. `tightest` is the place in the field's list of the
// obstacle that leaves the least room, or none if that's the ground.
pub data HopReport { clearance: Clearance, tightest: Size?, to_bar: Int, to_office: Int }

pub fn HopReport.speed_from(self, side: Side) -> Int {
  if side == :office { @to_bar } else { @to_office }
}

// Without a relay, the office's hop and the bar's are the same one. `clearance` and `tightest` are
// those of the hop with less room. `covered_by` is the place in the list of an obstacle that covers
// the relay.
pub data DayReport {
  key day: Day,
  office_hop: HopReport,
  bar_hop: HopReport,
  covered_by: Size?,
  clearance: Clearance,
  tightest: Size?,
  to_bar: Int,
  to_office: Int,
  works: Bool,
}

pub fn DayReport.hop(self, end: Side) -> HopReport {
  if end == :office { @office_hop } else { @bar_hop }
}

// The end whose hop has less room.
pub fn DayReport.tighter_end(self) -> Side {
  if @clearance == @office_hop.clearance { :office } else { :bar }
}

pub fn DayReport.speed_from(self, side: Side) -> Int {
  // What the office sends is what goes to the bar.
  claim result == match side {
    :office => @to_bar
    :bar => @to_office
  }

  if side == :office { @to_bar } else { @to_office }
}

// `obstacles` has the least clearance over each of the field's obstacles, in their order.
pub data Verdict { days: List<DayReport>, obstacles: List<Clearance> }

pub fn Verdict.is_approved(self) -> Bool { @days.all(report => report.works) }

// A tight link is still approved, but gets a warning.
pub fn Verdict.is_tight(self) -> Bool {
  @is_approved() and @days.any(report => report.clearance.room < headroom)
}

// The first of the days with the least room.
pub fn Verdict.tightest_day(self) -> DayReport {
  require not @days.is_empty()

  claim every report in @days { result.clearance.room <= report.clearance.room }
  claim any day, report in @days {
    report == result
      and every earlier in 0..day { @days[earlier].clearance.room > result.clearance.room }
  }

  @days.min_by(report => report.clearance.room) else panic("there are no days")
}

spec fn clears_ground(field: Field, oval: Oval) -> Bool {
  every position in oval.start..=oval.end() {
    field.ground.level_at(position) <= oval.underside_at(position)
  }
}

spec fn clears(field: Field, oval: Oval, obstacle: Obstacle) -> Bool {
  every position in max(obstacle.start, oval.start)..=min(obstacle.end(), oval.end()) {
    field.ground.top_of(obstacle, position) <= oval.underside_at(position)
  }
}

// Neither the ground nor anything that's there on the day reaches into the oval, at any metre.
pub spec fn is_clear_on(field: Field, oval: Oval, day: Day) -> Bool {
  clears_ground(field, oval) and every obstacle in field.obstacles {
    if obstacle.is_there(day) { clears(field, oval, obstacle) }
  }
}

// The oval is at least `room` above the ground and all that's there on the day, at every metre.
pub spec fn leaves_on(field: Field, oval: Oval, day: Day, room: Int) -> Bool {
  clearance.leaves_over_ground(oval, field.ground, room) and every obstacle in field.obstacles {
    if obstacle.is_there(day) { clearance.leaves_over(oval, field.ground, obstacle, room) }
  }
}

pub spec fn is_covered_on(plan: Plan, day: Day) -> Bool {
  plan.relay is some(relay) and any obstacle in plan.field.obstacles {
    obstacle.is_there(day) and obstacle.start <= relay.position <= obstacle.end()
  }
}

pub spec fn hop_works_on(plan: Plan, end: Side, day: Day) -> Bool {
  is_clear_on(plan.field, plan.oval(end), day)
    and signal.speed(plan.field, plan.hop(end), :office, day, 0) >= plan.need
    and signal.speed(plan.field, plan.hop(end), :bar, day, 0) >= plan.need
}

// Nothing covers the relay, and both hops are clear and fast enough both ways.
pub spec fn works_on(plan: Plan, day: Day) -> Bool {
  not is_covered_on(plan, day)
    and hop_works_on(plan, :office, day)
    and hop_works_on(plan, :bar, day)
}

spec fn ground_clearance(field: Field, oval: Oval) -> Clearance {
  clearance.over_ground(oval, field.ground)
}

spec fn obstacle_clearance(field: Field, oval: Oval, index: Size) -> Clearance {
  clearance.over_obstacle(oval, field.ground, field.obstacles[index])
}

spec fn is_under(field: Field, oval: Oval, index: Size, day: Day) -> Bool {
  index < field.obstacles.size
    and field.obstacles[index].is_there(day)
    and oval.crosses(field.obstacles[index])
}

// The hop's room and its place are those of the thing that it names. That thing is under the oval
// on the day, and nothing else that is leaves less.
spec fn shows_least_room(field: Field, oval: Oval, day: Day, report: HopReport) -> Bool {
  shown = report.clearance
  named = match report.tightest {
    some(index) if is_under(field, oval, index, day) => obstacle_clearance(field, oval, index)
    some(_) => return false
    none => ground_clearance(field, oval)
  }

  shown.room == named.room
    and shown.position == named.position
    and shown.room <= ground_clearance(field, oval).room
    and every index in 0..field.obstacles.size {
      if is_under(field, oval, index, day) {
        shown.room <= obstacle_clearance(field, oval, index).room
      }
    }
}

// The hop's depth is the greatest of anything that's under the oval, which may not be the thing
// that it names.
spec fn shows_greatest_depth(field: Field, oval: Oval, day: Day, report: HopReport) -> Bool {
  depth = report.clearance.depth
  is_reached = depth == ground_clearance(field, oval).depth
    or any index in 0..field.obstacles.size {
      is_under(field, oval, index, day) and depth == obstacle_clearance(field, oval, index).depth
    }

  is_reached
    and depth >= ground_clearance(field, oval).depth
    and every index in 0..field.obstacles.size {
      if is_under(field, oval, index, day) { depth >= obstacle_clearance(field, oval, index).depth }
    }
}

// The room and the depth are the hop's own, and each speed is that of its own direction.
spec fn shows_hop(plan: Plan, end: Side, day: Day, report: HopReport) -> Bool {
  shows_least_room(plan.field, plan.oval(end), day, report)
    and shows_greatest_depth(plan.field, plan.oval(end), day, report)
    and report.to_bar
      == signal.speed(plan.field, plan.hop(end), :office, day, report.clearance.depth)
    and report.to_office
      == signal.speed(plan.field, plan.hop(end), :bar, day, report.clearance.depth)
}

// The day's room is that of the hop with less, and what it names for that is the same hop's.
spec fn shows_tighter_hop(report: DayReport) -> Bool {
  tighter = report.hop(report.tighter_end())
  report.clearance.room == min(report.office_hop.clearance.room, report.bar_hop.clearance.room)
    and report.clearance == tighter.clearance
    and report.tightest == tighter.tightest
}

// A direction gets the speed of its slower hop, or none while the relay is covered. The day works
// exactly when its own figures say so.
spec fn shows_its_reasons(plan: Plan, report: DayReport) -> Bool {
  (near, far) = (report.office_hop, report.bar_hop)
  speeds = if is_covered_on(plan, report.day) {
    (0, 0)
  } else {
    (min(near.to_bar, far.to_bar), min(near.to_office, far.to_office))
  }

  report.covered_by == cover_on(plan, report.day)
    and (report.to_bar, report.to_office) == speeds
    and report.works
      == (report.clearance.room >= 0
        and report.to_bar >= plan.need
        and report.to_office >= plan.need)
}

pub fn assess(plan: Plan) -> Verdict {
  // Every plan gets a verdict.
  claim never panics
  claim terminates

  claim result.days.size == plan.calendar.day_count
  claim every day, report in result.days {
    report.day == day and report.works == works_on(plan, day)
  }

  claim result.is_approved() == every day in 0..plan.calendar.day_count { works_on(plan, day) }

  claim every report in result.days { shows_hop(plan, :office, report.day, report.office_hop) }
  claim every report in result.days { shows_hop(plan, :bar, report.day, report.bar_hop) }
  claim every report in result.days { shows_tighter_hop(report) }
  claim every report in result.days { shows_its_reasons(plan, report) }
  claim result.obstacles.size == plan.field.obstacles.size
  claim every index, over in result.obstacles { is_least_over(plan, index, over) }

  near = survey(plan.field, plan.oval(:office))
  far = if plan.relay is none { copy near } else { survey(plan.field, plan.oval(:bar)) }
  var days = List<DayReport>()
  for day in 0..plan.calendar.day_count { days.push(try_day(plan, day, near, far)) }

  obstacles = List.filled_by(plan.field.obstacles.size, index => {
    match (near.obstacles[index], far.obstacles[index]) {
      (some(one), some(other)) => if other.room < one.room { other } else { one }
      (some(only), none) | (none, some(only)) => only
      (none, none) => panic("the ovals span the field")
    }
  })

  Verdict { days, obstacles }
}

// It's the clearance of an oval that crosses the obstacle, and no such oval has less room.
spec fn is_least_over(plan: Plan, index: Size, over: Clearance) -> Bool {
  (field, obstacle) = (plan.field, plan.field.obstacles[index])
  (any end: Side {
    plan.oval(end).crosses(obstacle) and over == obstacle_clearance(field, plan.oval(end), index)
  })
    and every end: Side {
      if plan.oval(end).crosses(obstacle) {
        over.room <= obstacle_clearance(field, plan.oval(end), index).room
      }
    }
}

// How one oval passes over the bare ground, and over each obstacle that it crosses on any day.
data Survey { bare: Clearance, obstacles: List<Clearance?> }

spec fn Survey.is_of(self, field: Field, oval: Oval) -> Bool {
  @bare == ground_clearance(field, oval)
    and @obstacles.size == field.obstacles.size
    and every index, over in @obstacles {
      over
        == if oval.crosses(field.obstacles[index]) {
          some(obstacle_clearance(field, oval, index))
        } else {
          none
        }
    }
}

fn survey(field: Field, oval: Oval) -> Survey {
  claim never panics
  claim result.is_of(field, oval)

  Survey {
    bare: clearance.over_ground(oval, field.ground),
    obstacles: field.obstacles.map(obstacle => {
      if not oval.crosses(obstacle) { return none }
      some(clearance.over_obstacle(oval, field.ground, obstacle))
    }),
  }
}

// The place in the field's list of the first obstacle that covers the relay on a day.
pub fn cover_on(plan: Plan, day: Day) -> Size? {
  claim (result is not none) == is_covered_on(plan, day)
  claim if result is some(index) {
    obstacle = plan.field.obstacles[index]
    plan.relay is some(relay)
      and obstacle.is_there(day)
      and obstacle.start <= relay.position <= obstacle.end()
  }

  relay = try plan.relay
  plan.field.obstacles.find_where(it => it.is_there(day) and it.covers(relay.position))
}

fn try_day(plan: Plan, day: Day, near: Survey, far: Survey) -> DayReport {
  proved require near.is_of(plan.field, plan.oval(:office))
    and far.is_of(plan.field, plan.oval(:bar))

  claim result.day == day and result.works == works_on(plan, day)
  claim shows_hop(plan, :office, day, result.office_hop)
  claim shows_hop(plan, :bar, day, result.bar_hop)
  claim shows_tighter_hop(result)
  claim shows_its_reasons(plan, result)

  (office_hop, bar_hop) = (try_hop(plan, :office, day, near), try_hop(plan, :bar, day, far))
  tighter = if bar_hop.clearance.room < office_hop.clearance.room { bar_hop } else { office_hop }
  covered_by = cover_on(plan, day)
  (to_bar, to_office) = if covered_by is none {
    (min(office_hop.to_bar, bar_hop.to_bar), min(office_hop.to_office, bar_hop.to_office))
  } else {
    (0, 0)
  }

  DayReport {
    day,
    office_hop,
    bar_hop,
    covered_by,
    clearance: tighter.clearance,
    tightest: tighter.tightest,
    to_bar,
    to_office,
    works: tighter.clearance.is_clear() and min(to_bar, to_office) >= plan.need,
  }
}

fn try_hop(plan: Plan, end: Side, day: Day, measured: Survey) -> HopReport {
  spec field = plan.field
  spec oval = plan.oval(end)
  proved require measured.is_of(field, oval)

  claim shows_hop(plan, end, day, result)
  claim result.clearance.is_clear() == is_clear_on(field, oval, day)

  bare = measured.bare
  var least = bare, tightest: Size? = none, depth = bare.depth
  for index, crossing in measured.obstacles {
    invariant match tightest {
      some(named) => is_under(field, oval, named, day) and some(least) == measured.obstacles[named]
      none => least == bare
    }

    invariant depth == bare.depth or any seen in 0..index {
      is_under(field, oval, seen, day) and depth == obstacle_clearance(field, oval, seen).depth
    }

    invariant least.room <= bare.room and depth >= bare.depth
    invariant every seen in 0..index {
      if is_under(field, oval, seen, day) {
        least.room <= obstacle_clearance(field, oval, seen).room
          and depth >= obstacle_clearance(field, oval, seen).depth
      }
    }

    over = crossing else continue
    if not plan.field.obstacles[index].is_there(day) { continue }
    depth = max(depth, over.depth)
    if over.room < least.room { (least, tightest) = (over, index) }
  }

  hop = plan.hop(end)
  HopReport {
    clearance: Clearance { ..least, depth },
    tightest,
    to_bar: signal.speed(plan.field, hop, :office, day, depth),
    to_office: signal.speed(plan.field, hop, :bar, day, depth),
  }
}

// Both hops' ovals have this much room on the day.
pub spec fn link_leaves_on(plan: Plan, day: Day, room: Int) -> Bool {
  leaves_on(plan.field, plan.oval(:office), day, room)
    and leaves_on(plan.field, plan.oval(:bar), day, room)
}

// The half metre is written out, so that a slip in `headroom` can't change it too.
pub proof fn tight_means_under_half_a_metre(plan: Plan) {
  claim assess(plan).is_tight()
    == (assess(plan).is_approved()
      and any day in 0..plan.calendar.day_count { not link_leaves_on(plan, day, 50) })

  prove every day, report in assess(plan).days {
    (report.clearance.room >= 50) == link_leaves_on(plan, day, 50)
  } by {
    shown_room_is_left(plan.field, plan.oval(:office), day, report.office_hop, 50)
    shown_room_is_left(plan.field, plan.oval(:bar), day, report.bar_hop, 50)
  }
}

pub proof fn clear_means_leaving_zero(field: Field, oval: Oval) {
  claim every day: Day {
    is_clear_on(field, oval, day) == leaves_on(field, oval, day, 0)
  }
}

proof fn shown_room_is_left(field: Field, oval: Oval, day: Day, report: HopReport, room: Int) {
  require shows_least_room(field, oval, day, report)

  claim (report.clearance.room >= room) == leaves_on(field, oval, day, room)

  prove every index, obstacle in field.obstacles {
    (not oval.crosses(obstacle) or obstacle_clearance(field, oval, index).room >= room)
      == clearance.leaves_over(oval, field.ground, obstacle, room)
  }
}

// The height of the line from antenna to antenna, by way of the relay if there is one.
spec fn sight_at(plan: Plan, position: Position) -> Int {
  is_past_relay = plan.relay is some(relay) and position > relay.position
  plan.oval(if is_past_relay { :bar } else { :office }).sight_at(position)
}

// What must never happen to the bar, said without the rule: its approved link turns out to have
// radios that can't hear each other, or to be aimed through something that comes later in the week,
// or to have its relay where that thing will stand.
pub proof fn approval_is_safe(plan: Plan) {
  claim if assess(plan).is_approved() {
    match plan.relay {
      some(relay) => plan.office.radio.band == relay.rig.radio.band
        and relay.bar_radio.band == plan.bar.radio.band
      none => plan.office.radio.band == plan.bar.radio.band
    }
  }

  claim every obstacle in plan.field.obstacles {
    if assess(plan).is_approved() and obstacle.arrives < plan.calendar.day_count {
      every position in obstacle.start..=obstacle.end() {
        plan.field.ground.level_at(position) + obstacle.height <= sight_at(plan, position)
          and plan.relay?.position != position
      }
    }
  }

  prove every obstacle in plan.field.obstacles {
    if assess(plan).is_approved() and obstacle.arrives < plan.calendar.day_count {
      assess(plan).days[obstacle.arrives].works
        and obstacle.is_there(obstacle.arrives)
        and clears(plan.field, plan.oval(:office), obstacle)
        and clears(plan.field, plan.oval(:bar), obstacle)
    }
  }
}

// Nor may a day promise any speed through something that stands across the line of sight.
pub proof fn nothing_gets_through(plan: Plan, day: Day, index: Size, position: Position) {
  require day < plan.calendar.day_count and index < plan.field.obstacles.size

  spec obstacle = plan.field.obstacles[index]

  require obstacle.is_there(day) and obstacle.start <= position <= obstacle.end()
  require plan.field.ground.level_at(position) + obstacle.height > sight_at(plan, position)

  claim assess(plan).days[day].to_bar == 0 and assess(plan).days[day].to_office == 0

  spec end: Side = if plan.relay is some(relay) and position > relay.position {
    :bar
  } else {
    :office
  }

  prove clearance.depth_at(plan.oval(end), position, plan.field.ground.top_of(obstacle, position))
    == 100
  prove obstacle_clearance(plan.field, plan.oval(end), index).depth >= 100
}

// Nor may a new slack change the stamp, or any day's speed in either direction.
pub proof fn slack_changes_no_verdict(plan: Plan, other: Plan) {
  require plan.is_same_but_slack(other)

  claim assess(other).is_approved() == assess(plan).is_approved()
  claim every day in 0..plan.calendar.day_count {
    (before, after) = (assess(plan).days[day], assess(other).days[day])
    (after.works, after.to_bar, after.to_office) == (before.works, before.to_bar, before.to_office)
  }
}
