// Where the captions go, so that they keep off the mark at the tightest point, and off the relay.
import ../rules/clearance { Clearance }
import ../rules/oval { Oval }
import ../rules/plan { Plan, Side }
import ../rules/relay { Relay }
import ../words
import ./frame { Frame }

// A caption keeps this far from the mark's upright, which clears its crossbars too.
const berth = 8.0

// A height's caption has its baseline this far above the antenna.
pub const height_lift = 35.0

// The relay's tag hangs under the foot of its mast.
pub const tag_width = 72.0
const tag_depth = 26.0

// Something for captions to keep off, which runs from `top` down into the ground.
pub data Upright { left: F64, right: F64, top: F64 }

// Which part of a caption is at its place.
pub type Anchor = start | middle | end

// The mark at the tightest point.
pub fn mark(frame: Frame, oval: Oval, clearance: Clearance) -> Upright {
  underside = oval.underside_at(clearance.position)
  x = frame.x(clearance.position)
  top = frame.y(max(underside, underside - clearance.room))
  Upright { left: x - berth, right: x + berth, top }
}

// A caption is centred on `x`, and reaches down to `bottom`. If an upright would cross it, it goes
// beside that: on the nearer side, unless it would run off the drawing there.
pub fn place(
  frame: Frame,
  uprights: [Upright],
  x: F64,
  bottom: F64,
  lines: [Text],
) -> (F64, Anchor) {
  width = F64(lines.map(line => width_of(line)).max() else 0)
  middle = clear_of(frame, uprights.filter(it => it.top <= bottom), x, width)
  if middle == x { return (x, :middle) }
  if middle > x { (middle - width / 2.0, :start) } else { (middle + width / 2.0, :end) }
}

// Where the middle of something goes, by the same rule.
fn clear_of(frame: Frame, uprights: [Upright], x: F64, width: F64) -> F64 {
  half = width / 2.0
  var right = x, left = x
  for upright in uprights.sorted_by(it => it.left) {
    if upright.left < right + half and right - half < upright.right { right = upright.right + half }
  }

  for upright in uprights.sorted_by(it => -it.right) {
    if upright.left < left + half and left - half < upright.right { left = upright.left - half }
  }

  goes_right = if right - x <= x - left { right + half <= frame.width } else { left < half }
  if goes_right { right } else { left }
}

// All that's beyond either end's mast, and `reach` inside it.
fn ends(frame: Frame, reach: F64) -> List<Upright> {
  [
    Upright { left: 0.0, right: frame.margin + reach, top: 0.0 },
    Upright { left: frame.width - frame.margin - reach, right: frame.width, top: 0.0 },
  ]
}

// Where the relay is drawn. `x` and `foot` are its mast's, and `height_x` and `tag_x` are the
// middles of its two captions. `upright` takes in all of it.
pub data RelaySpot { x: F64, foot: F64, height_x: F64, tag_x: F64, upright: Upright }

pub fn RelaySpot.new(frame: Frame, plan: Plan, relay: Relay, tightest: Upright) -> RelaySpot {
  (x, foot) = (frame.x(relay.position), frame.y(plan.field.ground.level_at(relay.position)))
  baseline = foot - frame.rise(relay.rig.height) - height_lift
  width = F64(width_of(words.metres(relay.rig.height)))
  in_the_way = (ends(frame, 32.0) + [tightest]).filter(it => it.top <= baseline + 4.0)
  height_x = clear_of(frame, in_the_way, x, width)
  tag_x = clear_of(frame, ends(frame, -4.0), x, tag_width)

  // The ropes and the ring around the antennas reach this far from the mast.
  reach = 24.0
  upright = Upright {
    left: min(x - reach, min(height_x - width / 2.0, tag_x - tag_width / 2.0)) - 2.0,
    right: max(x + reach, max(height_x + width / 2.0, tag_x + tag_width / 2.0)) + 2.0,
    top: baseline - 16.0,
  }

  RelaySpot { x, foot, height_x, tag_x, upright }
}

// How far an end's height moves outwards from its mast, to make way for a relay that's close by.
pub fn RelaySpot.nudge(self, frame: Frame, side: Side, baseline: F64, height: Str) -> F64 {
  if baseline + 4.0 < @upright.top { return 0.0 }
  half = F64(width_of(height)) / 2.0
  gap = match side {
    :office => @upright.left - frame.margin
    :bar => frame.width - frame.margin - @upright.right
  }

  (half - gap).clamp(0.0, frame.margin - half)
}

// The mark's reading is centred on `x` with its top at `top`, unless the relay's tag is there.
pub fn RelaySpot.place_reading(self, frame: Frame, x: F64, top: F64, width: F64) -> F64 {
  if @foot + tag_depth < top { return x }
  clear_of(frame, ends(frame, -4.0) + [@upright], x, width)
}

// A generous guess, since the font is the reader's own.
fn width_of(line: Str) -> Int {
  var width = 0
  for letter in line.chars {
    width += match letter {
      'm' | 'w' | 'M' | 'W' | '@' | '%' => 13
      'A'..='Z' | '&' => 10
      ' '..='~' => 8
      else => 16
    }
  }

  width
}
