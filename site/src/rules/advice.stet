// Searches for mast heights and kit. A search only proposes, and the verdict has the last word.
import ./catalog { Antenna, Band, Cable, Mast, Radio }
import ./clearance
import ./kit
import ./oval { Oval }
import ./plan { Plan, Side }
import ./rig { MastHeight, Rig, highest_height, lowest_height }
import ./verdict { assess, headroom, is_clear_on, leaves_on, works_on }

// The lowest that one antenna can be, to 10 cm, for the oval to be clear on every day while the
// other stays where it is. It's none if no mast is tall enough.
pub fn lowest_clear(plan: Plan, side: Side) -> MastHeight? {
  lowest_for(plan, plan.oval(), side, 10, 0)
}

// The same, for the oval to have its headroom on every day.
pub fn lowest_with_headroom(plan: Plan, side: Side) -> MastHeight? {
  lowest_for(plan, plan.oval(), side, 10, headroom)
}

// How far each socket is from its mast is a fact of the site. With less, the cable wouldn't reach.
spec fn keeps_sockets(plan: Plan, rigs: (Rig, Rig)) -> Bool {
  rigs.0.ground_run == plan.office.ground_run and rigs.1.ground_run == plan.bar.ground_run
}

// The same site with other kit, which works on every day.
spec fn is_refit_of(plan: Plan, found: Plan) -> Bool {
  found == Plan { ..plan, office: found.office, bar: found.bar }
    and keeps_sockets(plan, (found.office, found.bar))
    and every day in 0..plan.calendar.day_count { works_on(found, day) }
}

// The same site with the cheapest approved kit that isn't tight, among heights in whole half
// metres. If they're all tight, it has the cheapest of those.
pub fn cheapest(plan: Plan) -> Plan? {
  claim if result is some(found) { is_refit_of(plan, found) }

  if cheapest_leaving(plan, headroom) is some(found) { return found }
  cheapest_leaving(plan, 0)
}

fn cheapest_leaving(plan: Plan, room: Int) -> Plan? {
  claim if result is some(found) { is_refit_of(plan, found) }

  proposals = Band.all.flat_map(band => proposals_on(plan, band, room))
  for (office, bar) in proposals.sorted_by(price_of_pair) {
    candidate = Plan { ..plan, office, bar }
    if assess(candidate).is_approved() { return candidate }
  }

  none
}

// Whether a kit that the search found should replace the technician's own.
pub fn is_better(found: Plan, own: Plan) -> Bool {
  // Not tight beats tight, and after that cheaper beats dearer.
  claim match (assess(own).is_approved(), assess(own).is_tight(), assess(found).is_tight()) {
    (false, _, _) | (true, true, false) => result
    (true, false, true) => not result
    else => result == (found.price() < own.price())
  }

  mine = assess(own)
  not mine.is_approved()
    or (assess(found).is_tight(), found.price()) < (mine.is_tight(), own.price())
}

fn price_of_pair(rigs: (Rig, Rig)) -> Int { kit.price_of(rigs.0) + kit.price_of(rigs.1) }

// Once the oval is clear, height makes no difference to speed. So a band's cheapest masts can be
// found first, and then tried with each choice of radios and antennas.
fn proposals_on(plan: Plan, band: Band, room: Int) -> List<(Rig, Rig)> {
  claim every rigs in result { keeps_sockets(plan, rigs) }

  (office, bar) = cheapest_masts(plan, band, room) else return []
  equipped(office, band).flat_map(near => equipped(bar, band).map(far => (near, far)))
}

fn equipped(rig: Rig, band: Band) -> List<Rig> {
  claim every other in result { other.ground_run == rig.ground_run }

  Radio.all.filter(radio => radio.band == band).flat_map(radio => Antenna.all.map(antenna => {
    var next = rig
    (next.radio, next.antenna) = (radio, antenna)
    next
  }))
}

fn cheapest_masts(plan: Plan, band: Band, room: Int) -> (Rig, Rig)? {
  claim if result is some(rigs) { keeps_sockets(plan, rigs) }

  pairs = heights(50).filter_map(height => {
    oval = Oval { ..plan.oval(), band, office: plan.foot_of(:office) + height }
    bar_height = try lowest_for(plan, oval, :bar, 50, room)
    some((try cheapest_rig(plan, :office, height), try cheapest_rig(plan, :bar, bar_height)))
  })

  pairs.min_by(price_of_pair)
}

// The cheapest mast that reaches a height, with the cheapest cable that's long and fast enough.
fn cheapest_rig(plan: Plan, side: Side, height: MastHeight) -> Rig? {
  claim if result is some(found) { found.ground_run == plan.rig(side).ground_run }

  now = plan.rig(side)
  cables = Cable.all.filter(cable => cable.speed >= plan.need)
  rigs = Mast.all.flat_map(mast => cables.filter_map(cable => {
    Rig.build(now.radio, now.antenna, mast, height, cable, now.ground_run)
  }))

  rigs.min_by(kit.price_of)
}

fn heights(step: Int) -> List<MastHeight> {
  List.filled_by((highest_height - lowest_height) / step + 1, index => lowest_height + index * step)
}

// Raising an antenna never lowers the oval, so the heights can be searched by halves.
fn lowest_for(plan: Plan, oval: Oval, side: Side, step: Int, room: Int) -> MastHeight? {
  choices = heights(step)
  choices.get(choices.partition_point(height => {
    elevation = plan.foot_of(side) + height
    moved = if side == :office {
      Oval { ..oval, office: elevation }
    } else {
      Oval { ..oval, bar: elevation }
    }

    not always_leaves(plan, moved, room)
  }))
}

// Whether there's this much room under the oval on every day.
fn always_leaves(plan: Plan, oval: Oval, room: Int) -> Bool {
  require oval.length == plan.length()

  claim result
    == (clearance.leaves_over_ground(oval, plan.field.ground, room)
      and every obstacle in plan.field.obstacles {
        if obstacle.arrives < plan.calendar.day_count {
          clearance.leaves_over(oval, plan.field.ground, obstacle, room)
        }
      })

  ground = plan.field.ground
  for obstacle in plan.field.obstacles {
    if obstacle.arrives > plan.calendar.last_day() { continue }
    proof clearance.obstacle_room_is_left(oval, ground, obstacle, room)
    if clearance.over_obstacle(oval, ground, obstacle).room < room { return false }
  }

  proof clearance.ground_room_is_left(oval, ground, room)
  clearance.over_ground(oval, ground).room >= room
}

spec fn leaves_every_day(plan: Plan, room: Int) -> Bool {
  every day in 0..plan.calendar.day_count { leaves_on(plan, day, room) }
}

// The advice looks at each obstacle once, and agrees with the verdict, which looks at each day.
proof fn agrees_with_verdict(plan: Plan, room: Int) {
  claim always_leaves(plan, plan.oval(), room) == leaves_every_day(plan, room)

  prove every obstacle in plan.field.obstacles {
    if leaves_on(plan, obstacle.arrives, room) {
      clearance.leaves_over(plan.oval(), plan.field.ground, obstacle, room)
    }
  }

  prove if leaves_on(plan, 0, room) {
    clearance.leaves_over_ground(plan.oval(), plan.field.ground, room)
  }
}

// Whatever mast and cable take an antenna to an advised height, the oval is then clear, or has half
// a metre to spare, on every day. At 10 cm lower, it doesn't.
pub proof fn advice_is_just_enough(plan: Plan, side: Side, rig: Rig) {
  require rig.radio == plan.rig(side).radio

  spec raised = if side == :office {
    Plan { ..plan, office: rig }
  } else {
    Plan { ..plan, bar: rig }
  }

  spec is_clear = every day in 0..plan.calendar.day_count { is_clear_on(raised, day) }
  claim if lowest_clear(plan, side) is some(advised) and rig.height == advised { is_clear }
  claim if lowest_clear(plan, side) is some(advised) and rig.height == advised - 10 { not is_clear }

  claim if lowest_with_headroom(plan, side) is some(advised) and rig.height == advised {
    leaves_every_day(raised, 50)
  }

  claim if lowest_with_headroom(plan, side) is some(advised) and rig.height == advised - 10 {
    not leaves_every_day(raised, 50)
  }

  agrees_with_verdict(raised, 0)
  agrees_with_verdict(raised, 50)
  verdict.clear_means_leaving_zero(raised)
  if lowest_clear(plan, side) is some(advised) and rig.height == advised - 10 {
    prove heights(10)[(rig.height - lowest_height) / 10] == rig.height
    prove not always_leaves(plan, raised.oval(), 0)
  }

  if lowest_with_headroom(plan, side) is some(advised) and rig.height == advised - 10 {
    prove heights(10)[(rig.height - lowest_height) / 10] == rig.height
    prove not always_leaves(plan, raised.oval(), 50)
  }
}
