// The oval space that the signal needs kept clear, which is the inner 60% of the first Fresnel
// zone. It's worked out in whole centimetres, and every rounding makes its underside lower.
import ./catalog { Band }
import ./obstacle { Obstacle, Position, longest_field }

// Centimetres above the drawing's zero, up to the highest mast on the highest ground.
pub type Elevation = Int where 0 <= it <= 3800

// No two masts stand closer than this many metres.
pub const shortest_span = 20

pub type Span = Int where shortest_span <= it <= longest_field

// It runs for `length` metres from `start`. `office` and `bar` are where the antennas are, on the
// office's side and on the bar's. Its positions are the field's own.
pub data Oval { start: Position, length: Span, office: Elevation, bar: Elevation, band: Band }
  where start + length <= longest_field

pub fn Oval.end(self) -> Position {
  claim result - @start == @length

  @start + @length
}

// Whether it passes over any part of an obstacle, even just an edge.
pub fn Oval.crosses(self, obstacle: Obstacle) -> Bool {
  obstacle.start <= @end() and @start <= obstacle.end()
}

// The height of the straight line between the antennas.
pub fn Oval.sight_at(self, position: Position) -> Int {
  require 0 <= position - @start <= @length

  spec scaled = @office * (@end() - position) + @bar * (position - @start)
  claim result * @length <= scaled < (result + 1) * @length

  along = position - @start
  (@office * (@length - along) + @bar * along) / @length
}

// At d1 and d2 from the two ends, the zone's radius is the root of wavelength × d1 × d2 / length.
pub fn Oval.radius_at(self, position: Position) -> Int {
  require 0 <= position - @start <= @length

  // It's never less than 60% of the zone's. The 10 is what's left of the change of units.
  spec scaled = 6 * 6 * @band.wavelength * (position - @start) * (@end() - position)
  claim result >= 0
  claim result * result * 10 * @length >= scaled

  // Nor is it a whole centimetre more, which would fail a link that works.
  claim result == 0 or (result - 1) * (result - 1) * 10 * @length < scaled

  along = position - @start
  root_rounded_up((36 * @band.wavelength * along * (@length - along)).ceil_div(10 * @length))
}

fn root_rounded_up(square: Int) -> Int {
  require square >= 0

  claim result >= 0 and result * result >= square
  claim result == 0 or (result - 1) * (result - 1) < square

  root = square.isqrt()
  if root * root < square { root + 1 } else { root }
}

pub fn Oval.underside_at(self, position: Position) -> Int {
  require 0 <= position - @start <= @length

  claim result + @radius_at(position) == @sight_at(position)

  @sight_at(position) - @radius_at(position)
}
