// The oval space that the signal needs kept clear, which is the inner 60% of the first Fresnel
// zone. It's worked out in whole centimetres, and every rounding makes its underside lower.
import ./catalog { Band }
import ./ground { Length }
import ./obstacle { Position }

// Centimetres above the drawing's zero, up to the highest mast on the highest ground.
pub type Elevation = Int where 0 <= it <= 3800

// `office` and `bar` are where the two antennas are.
pub data Oval { length: Length, office: Elevation, bar: Elevation, band: Band }

// The height of the straight line between the antennas.
pub fn Oval.sight_at(self, position: Position) -> Int {
  require position <= @length

  spec scaled = @office * (@length - position) + @bar * position
  claim result * @length <= scaled < (result + 1) * @length

  (@office * (@length - position) + @bar * position) / @length
}

// At d1 and d2 from the two ends, the zone's radius is the root of wavelength × d1 × d2 / length.
pub fn Oval.radius_at(self, position: Position) -> Int {
  require position <= @length

  // It's never less than 60% of the zone's. The 10 is what's left of the change of units.
  claim result >= 0
  claim result * result * 10 * @length >= 6 * 6 * @band.wavelength * position * (@length - position)

  // Nor is it a whole centimetre more, which would fail a link that works.
  claim result == 0
    or (result - 1) * (result - 1) * 10 * @length
      < 6 * 6 * @band.wavelength * position * (@length - position)

  root_rounded_up((36 * @band.wavelength * position * (@length - position)).ceil_div(10 * @length))
}

fn root_rounded_up(square: Int) -> Int {
  require square >= 0

  claim result >= 0 and result * result >= square
  claim result == 0 or (result - 1) * (result - 1) < square

  root = square.isqrt()
  if root * root < square { root + 1 } else { root }
}

pub fn Oval.underside_at(self, position: Position) -> Int {
  require position <= @length

  claim result + @radius_at(position) == @sight_at(position)

  @sight_at(position) - @radius_at(position)
}
