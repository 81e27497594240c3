// The ground, and all that stands on it at any time in the festival.
import json { Json }
import ./calendar { Day }
import ./ground { Ground, Length, Level, Peg, Spot }
import ./obstacle { Kind, Obstacle }

// More than this couldn't be told apart in the drawing.
pub const most_obstacles = 40

pub type Field { pub readonly ground: Ground, pub readonly obstacles: List<Obstacle> }
  where obstacles.size <= most_obstacles
  // Every obstacle stands between the two masts.
  claim every obstacle in @obstacles { obstacle.end() <= @ground.length }

pub Field is Json

pub fn Field.new(ground: Ground) -> Field { Field { ground, obstacles: [] } }

// An edit that lost an obstacle, or shrank it, or changed its days, could get a blocked link
// approved. So adding one, or changing the length, may move it and nothing more.
spec fn is_kept(kept: Obstacle, given: Obstacle) -> Bool {
  kept == Obstacle { ..given, start: kept.start }
}

spec fn is_placed(placed: Obstacle, given: Obstacle, length: Int) -> Bool {
  is_kept(placed, given) and placed.end() == min(given.end(), length)
}

// Slides an obstacle inside a field.
fn fitted(obstacle: Obstacle, start: Int, length: Length) -> Obstacle {
  require obstacle.width <= length

  claim result.end() <= length

  Obstacle { ..obstacle, start: start.clamp(0, length - obstacle.width) }
}

pub fn Field.is_full(self) -> Bool { @obstacles.size >= most_obstacles }

pub fn Field.add(edit self, obstacle: Obstacle) {
  require not @is_full() and obstacle.width <= @ground.length

  claim @ground == old @ground and @obstacles.size == old @obstacles.size + 1
  claim @obstacles[..@obstacles.size - 1] == old @obstacles
  claim is_placed(@obstacles[@obstacles.size - 1], obstacle, @ground.length)

  @obstacles.push(fitted(obstacle, obstacle.start, @ground.length))
}

pub fn Field.put(edit self, index: Size, obstacle: Obstacle) {
  require obstacle.end() <= @ground.length

  claim @ground == old @ground and @obstacles.size == old @obstacles.size
  claim every at, now in @obstacles {
    now == if at == index { obstacle } else { (old @obstacles)[at] }
  }

  @obstacles[index] = obstacle
}

pub fn Field.remove(edit self, index: Size) {
  claim @ground == old @ground
  claim @obstacles == (old @obstacles)[..index] + (old @obstacles)[index + 1..]

  _ = @obstacles.remove(index)
}

pub fn Field.sketch(edit self, from: (Peg, Level), to: (Peg, Level)) {
  claim @obstacles == old @obstacles and @ground.length == old @ground.length

  @ground.sketch(from, to)
}

pub fn Field.follow(edit self, stroke: [Spot]) {
  require not stroke.is_empty()

  claim @obstacles == old @obstacles and @ground.length == old @ground.length

  @ground.follow(stroke)
}

// An obstacle's middle is within half a metre of its old share of the way along, unless a mast
// stopped it getting there. The distances are doubled, so that a middle is a whole number.
spec fn keeps_its_place(now: Obstacle, length: Int, before: Obstacle, length_before: Int) -> Bool {
  ahead = (now.start + now.end()) * length_before - (before.start + before.end()) * length
  (ahead <= length_before or now.start == 0) and (ahead >= -length_before or now.end() == length)
}

pub fn Field.fits_in(self, length: Int) -> Bool { @obstacles.all(it => it.width <= length) }

// The obstacle that limits how short the field can be. A tie goes to the first in the list.
pub fn Field.widest(self) -> Obstacle? {
  claim every length: Length {
    @fits_in(length) == (result is not some(it) or it.width <= length)
  }

  claim if result is some(widest) {
    (every other in @obstacles { other.width <= widest.width }) and any index, it in @obstacles {
      it == widest and every earlier in 0..index { @obstacles[earlier].width < widest.width }
    }
  }

  @obstacles.max_by(it => it.width)
}

// The sketch stretches. Each obstacle keeps its size, and stays over the same part of the sketch.
pub fn Field.set_length(edit self, length: Length) {
  require @fits_in(length)

  claim @ground == Ground { ..old @ground, length } and @obstacles.size == old @obstacles.size
  claim every index, now in @obstacles { is_kept(now, (old @obstacles)[index]) }
  claim every index, now in @obstacles {
    keeps_its_place(now, length, (old @obstacles)[index], old @ground.length)
  }

  obstacles = @obstacles.map(obstacle => carried(obstacle, @ground.length, length))
  self = Field { ground: Ground { ..@ground, length }, obstacles }
}

// Moves an obstacle to the whole metre that's nearest to its place in a field of another length.
fn carried(obstacle: Obstacle, from: Length, to: Length) -> Obstacle {
  require obstacle.width <= to

  claim is_kept(result, obstacle) and keeps_its_place(result, to, obstacle, from)

  scaled_start = (obstacle.start + obstacle.end()) * to - obstacle.width * from
  fitted(obstacle, (scaled_start + from).floor_div(2 * from), to)
}

pub fn Field.stretched(self, length: Length) -> Field {
  require @fits_in(length)

  var field = self
  field.set_length(length)
  field
}

// A new obstacle, with a name of its own, in the middle of the widest open stretch.
pub fn Field.newcomer(self, kind: Kind, arrives: Day) -> Obstacle {
  (from, to) = @widest_gap()
  start = max(0, (from + to - kind.width) / 2)
  Obstacle {
    kind,
    name: @unused_name(kind),
    start,
    width: kind.width,
    height: kind.height,
    arrives,
  }
}

fn Field.widest_gap(self) -> (Int, Int) {
  var gaps = List<(Int, Int)>(), reached = 0
  for obstacle in @obstacles.sorted_by(it => it.start) {
    if obstacle.start > reached { gaps.push((reached, obstacle.start)) }
    reached = max(reached, obstacle.end())
  }

  if reached < @ground.length { gaps.push((reached, @ground.length)) }
  gaps.max_by(gap => gap.1 - gap.0) else (0, @ground.length)
}

fn Field.unused_name(self, kind: Kind) -> Text {
  var name: Text = kind.label, number = 1
  while @obstacles.any(obstacle => obstacle.title() == name) {
    number += 1
    name = "{kind.label} {number}"
  }

  name
}
