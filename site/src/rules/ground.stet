// The lie of the land between the two masts. It's kept as the heights of evenly spaced survey pegs,
// and runs straight from each peg to the next.
import json { Json }
import ./obstacle { Obstacle, Position, longest_field }

pub const last_peg = 40
pub const shortest_field = 50
pub const highest_ground = 2000

pub type Peg = Int where 0 <= it <= last_peg
pub type Length = Int where shortest_field <= it <= longest_field

// Centimetres above the drawing's zero.
pub type Level = Int where 0 <= it <= highest_ground

pub data Ground { length: Length, levels: [Level; 41] }
pub Ground is Json

pub fn Ground.flat(length: Length, level: Level) -> Ground {
  Ground { length, levels: [level; 41] }
}

// Pegs stand on whole metres, so that a check of every metre can't step over a peak.
pub fn Ground.position_of(self, peg: Peg) -> Position {
  // It's less than a metre short of its even share of the field.
  claim result * last_peg <= peg * @length < (result + 1) * last_peg

  peg * @length / last_peg
}

pub fn Ground.nearest_peg(self, metres: F64) -> Peg {
  var nearest: Peg = 0
  for peg in 1..=last_peg {
    if metres > F64(@position_of(peg - 1) + @position_of(peg)) / 2.0 { nearest = peg }
  }

  nearest
}

// Whether a level is on the straight line from a peg to the next, or less than a centimetre above.
spec fn Ground.is_on_slope(self, peg: Peg, position: Int, level: Int) -> Bool {
  require peg < last_peg

  run = @position_of(peg + 1) - @position_of(peg)
  rise = @levels[peg + 1] - @levels[peg]
  climbed = level - @levels[peg]
  (climbed - 1) * run < rise * (position - @position_of(peg)) <= climbed * run
}

// The level between two pegs is rounded up, which errs towards less room for the signal.
pub fn Ground.level_at(self, position: Position) -> Level {
  claim every peg in 0..=last_peg {
    if position == @position_of(peg) { result == @levels[peg] }
  }

  claim every peg in 0..last_peg {
    if @position_of(peg) <= position < @position_of(peg + 1) { @is_on_slope(peg, position, result) }
  }

  if position >= @length { return @levels[last_peg] }

  // This is the last peg at or before the position.
  peg = ((position + 1) * last_peg - 1) / @length
  (from, to) = (@position_of(peg), @position_of(peg + 1))
  (@levels[peg] * (to - position) + @levels[peg + 1] * (position - from)).ceil_div(to - from)
}

spec fn Ground.is_highest_under(self, obstacle: Obstacle, level: Int) -> Bool {
  (every under in obstacle.start..=obstacle.end() { @level_at(under) <= level })
    and any under in obstacle.start..=obstacle.end() { @level_at(under) == level }
}

// The height of an obstacle's top, above the drawing's zero.
pub fn Ground.top_of(self, obstacle: Obstacle, position: Position) -> Int {
  claim result >= @level_at(position) + obstacle.height

  // Crowds and trees follow the ground, and the rest stand level with the highest ground under
  // them.
  claim if obstacle.kind is :crowd | :trees {
    result == @level_at(position) + obstacle.height
  } else if obstacle.start <= position <= obstacle.end() <= @length {
    @is_highest_under(obstacle, result - obstacle.height)
  }

  max(@level_at(position), @floor_of(obstacle)) + obstacle.height
}

// The level that a rigid obstacle is propped up to. The others aren't propped up at all.
pub fn Ground.floor_of(self, obstacle: Obstacle) -> Level {
  claim if not obstacle.kind.is_rigid {
    result == 0
  } else if obstacle.end() <= @length {
    @is_highest_under(obstacle, result)
  }

  if not obstacle.kind.is_rigid { return 0 }

  var highest: Level = 0
  for position in obstacle.start..=min(obstacle.end(), @length) {
    highest = max(highest, @level_at(position))
  }

  highest
}

// Sets a straight slope from one peg to another.
pub fn Ground.sketch(edit self, from: (Peg, Level), to: (Peg, Level)) {
  claim @length == old @length and @levels[to.0] == to.1
  claim every peg in 0..=last_peg {
    if peg < min(from.0, to.0) or peg > max(from.0, to.0) { @levels[peg] == (old @levels)[peg] }
  }

  steps = (to.0 - from.0).abs()
  for step in 0..steps {
    @levels[from.0 + step * (to.0 - from.0).sign()] = from.1 + (to.1 - from.1) * step / steps
  }

  @levels[to.0] = to.1
}

// A place that the pointer passed through. It may be beyond either mast.
pub data Spot { metres: F64, level: Level }

// Each peg takes the level at which a stroke last passed it. A peg that the stroke nearly reaches
// takes the level at the stroke's edge, and a stroke that stays by one peg pulls it up or down.
pub fn Ground.follow(edit self, stroke: [Spot]) {
  require not stroke.is_empty()

  claim @length == old @length

  var near = stroke[0], far = stroke[0]
  for spot in stroke {
    if spot.metres <= near.metres { near = spot }
    if spot.metres >= far.metres { far = spot }
  }

  (near_peg, far_peg) = (@nearest_peg(near.metres), @nearest_peg(far.metres))
  if near_peg == far_peg {
    @levels[near_peg] = stroke[stroke.size - 1].level
    return
  }

  @levels[near_peg] = near.level
  @levels[far_peg] = far.level
  for index in 1..stroke.size {
    (from, to) = (stroke[index - 1], stroke[index])
    if from.metres == to.metres { continue }
    for peg in 0..=last_peg {
      share = (F64(@position_of(peg)) - from.metres) / (to.metres - from.metres)
      if 0.0 <= share <= 1.0 {
        level = F64(from.level) + F64(to.level - from.level) * share
        @levels[peg] = level.round().to_int_clamped(0, highest_ground)
      }
    }
  }
}
