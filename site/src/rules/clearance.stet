// How the oval passes over the ground, and over each thing that stands on it.
import ./ground { Ground, Level }
import ./obstacle { Obstacle, Position }
import ./oval { Oval }

// How far something reaches in, from 0 at the oval's edge to 100 at the line of sight.
pub type Depth = Int where 0 <= it <= 100

// `room` is the least gap under the oval, in centimetres, and is negative where something reaches
// into it. `position` is where that is. `depth` is the furthest that anything reaches in.
pub data Clearance { room: Int, position: Position, depth: Depth } where room < 0 or depth == 0

pub fn Clearance.is_clear(self) -> Bool { @room >= 0 }

pub fn Clearance.cuts_sight(self) -> Bool { @depth >= 100 }

// How far the oval's underside is above something whose top is at `top`.
pub spec fn room_at(oval: Oval, position: Position, top: Int) -> Int {
  oval.underside_at(position) - top
}

// How far that top reaches from the underside towards the line of sight, in whole percent.
pub spec fn depth_at(oval: Oval, position: Position, top: Int) -> Int {
  (underside, sight) = (oval.underside_at(position), oval.sight_at(position))
  if top <= underside { return 0 }
  if top >= sight { return 100 }
  (top - underside) * 100 / (sight - underside)
}

// Whether it has the least room over the bare ground, a place with that room, and the greatest
// depth.
pub spec fn Clearance.is_of_ground(self, oval: Oval, ground: Ground) -> Bool {
  oval.start <= @position <= oval.end()
    and @room == room_at(oval, @position, ground.level_at(@position))
    and (any at in oval.start..=oval.end() { @depth == depth_at(oval, at, ground.level_at(at)) })
    and every at in oval.start..=oval.end() {
      @room <= room_at(oval, at, ground.level_at(at))
        and @depth >= depth_at(oval, at, ground.level_at(at))
    }
}

// The first and last metres of an obstacle that are under the oval.
pub spec fn first_under(oval: Oval, obstacle: Obstacle) -> Int { max(obstacle.start, oval.start) }

pub spec fn last_under(oval: Oval, obstacle: Obstacle) -> Int { min(obstacle.end(), oval.end()) }

// The same as `is_of_ground`, over all of an obstacle that's under the oval.
pub spec fn Clearance.is_of(self, oval: Oval, ground: Ground, obstacle: Obstacle) -> Bool {
  first_under(oval, obstacle) <= @position <= last_under(oval, obstacle)
    and @room == room_at(oval, @position, ground.top_of(obstacle, @position))
    and (any at in first_under(oval, obstacle)..=last_under(oval, obstacle) {
      @depth == depth_at(oval, at, ground.top_of(obstacle, at))
    })
    and every at in first_under(oval, obstacle)..=last_under(oval, obstacle) {
      @room <= room_at(oval, at, ground.top_of(obstacle, at))
        and @depth >= depth_at(oval, at, ground.top_of(obstacle, at))
    }
}

pub fn over_ground(oval: Oval, ground: Ground) -> Clearance {
  claim result.is_of_ground(oval, ground)
  claim result.is_clear() == every position in oval.start..=oval.end() {
    ground.level_at(position) <= oval.underside_at(position)
  }

  measure(oval, ground, oval.start, oval.end(), 0, 0)
}

pub fn over_obstacle(oval: Oval, ground: Ground, obstacle: Obstacle) -> Clearance {
  require oval.crosses(obstacle)

  claim result.is_of(oval, ground, obstacle)
  claim result.is_clear()
    == every position in first_under(oval, obstacle)..=last_under(oval, obstacle) {
      ground.top_of(obstacle, position) <= oval.underside_at(position)
    }

  (from, to) = (max(obstacle.start, oval.start), min(obstacle.end(), oval.end()))
  measure(oval, ground, from, to, ground.floor_of(obstacle), obstacle.height)
}

// Whether the oval is at least `room` above the bare ground, at every metre.
pub spec fn leaves_over_ground(oval: Oval, ground: Ground, room: Int) -> Bool {
  every at in oval.start..=oval.end() { room_at(oval, at, ground.level_at(at)) >= room }
}

// The same, over all of an obstacle that's under the oval.
pub spec fn leaves_over(oval: Oval, ground: Ground, obstacle: Obstacle, room: Int) -> Bool {
  every at in first_under(oval, obstacle)..=last_under(oval, obstacle) {
    room_at(oval, at, ground.top_of(obstacle, at)) >= room
  }
}

// Measures each metre of something that rises `height` from the ground, or from `floor` where
// that's higher.
fn measure(
  oval: Oval,
  ground: Ground,
  from: Position,
  to: Position,
  floor: Level,
  height: Int,
) -> Clearance {
  require oval.start <= from <= to <= oval.end()

  claim from <= result.position <= to
  claim result.room
    == oval.underside_at(result.position) - max(ground.level_at(result.position), floor) - height
  claim every position in from..=to {
    result.room <= oval.underside_at(position) - max(ground.level_at(position), floor) - height
  }

  claim every position in from..=to {
    result.depth >= depth_at(oval, position, max(ground.level_at(position), floor) + height)
  }

  claim any position in from..=to {
    result.depth == depth_at(oval, position, max(ground.level_at(position), floor) + height)
  }

  var tightest = at_point(oval, from, max(ground.level_at(from), floor) + height), depth = 0
  for position in from..=to {
    // The prover can find this one by itself, but slowly.
    invariant every at in from..position {
      top = max(ground.level_at(at), floor) + height
      tightest.room <= room_at(oval, at, top) and depth >= depth_at(oval, at, top)
    }

    invariant depth == 0 or any at in from..position {
      depth == depth_at(oval, at, max(ground.level_at(at), floor) + height)
    }

    here = at_point(oval, position, max(ground.level_at(position), floor) + height)
    depth = max(depth, here.depth)
    if here.room < tightest.room { tightest = here }
  }

  Clearance { ..tightest, depth }
}

fn at_point(oval: Oval, position: Position, top: Int) -> Clearance {
  proved require oval.start <= position <= oval.end()

  claim result.position == position and result.room == room_at(oval, position, top)
  claim result.depth == depth_at(oval, position, top)

  radius = oval.radius_at(position)
  room = oval.sight_at(position) - radius - top
  depth = if room >= 0 { 0 } else if -room >= radius { 100 } else { -room * 100 / radius }
  Clearance { room, position, depth }
}
