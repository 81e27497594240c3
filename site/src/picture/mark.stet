// Where the mark at the tightest point is drawn, so that the captions can keep off it.
import ../rules/clearance { Clearance }
import ../rules/oval { Oval }
import ./frame { Frame }

// A caption keeps this far from the mark's upright, which clears its crossbars too.
const berth = 8.0

// The mark runs from `top` down to its reading in the ground.
pub data Mark { x: F64, top: F64 }

// Which part of a caption is at its place.
pub type Anchor = start | middle | end

pub fn Mark.new(frame: Frame, oval: Oval, clearance: Clearance) -> Mark {
  underside = oval.underside_at(clearance.position)
  Mark { x: frame.x(clearance.position), top: frame.y(max(underside, underside - clearance.room)) }
}

// A caption is centred on `x`, and reaches down to `bottom`. If the mark would cross it, it goes
// beside the mark: on its own side, unless it would run off the drawing there.
pub fn Mark.place(self, frame: Frame, x: F64, bottom: F64, lines: [Text]) -> (F64, Anchor) {
  width = F64(lines.map(line => width_of(line)).max() else 0)
  if bottom < @top or (x - @x).abs() >= width / 2.0 + berth { return (x, :middle) }
  goes_right = if x >= @x { @x + berth + width <= frame.width } else { @x - berth < width }
  if goes_right { (@x + berth, :start) } else { (@x - berth, :end) }
}

// A generous guess, since the font is the reader's own.
fn width_of(line: Str) -> Int {
  var width = 0
  for letter in line.chars {
    width += match letter {
      'm' | 'w' | 'M' | 'W' | '@' | '%' => 13
      'A'..='Z' | '&' => 10
      ' '..='~' => 8
      else => 16
    }
  }

  width
}
