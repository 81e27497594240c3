// A hop is the stretch of air from one mast to the next. A link is one hop, or two with a relay.
import ./ground { Ground }
import ./obstacle { Position, longest_field }
import ./oval { Elevation, Oval, Span }
import ./plan { Side }
import ./rig { Rig }

// `office` and `bar` are the rigs on the office's side of it and on the bar's, and either may be
// the relay's. It `takes_turns` if it shares the air with another hop.
pub data Hop { start: Position, length: Span, office: Rig, bar: Rig, takes_turns: Bool }
  where start + length <= longest_field

pub fn Hop.rig(self, side: Side) -> edit Rig {
  if side == :office { @office } else { @bar }
}

pub fn Hop.position_of(self, side: Side) -> Position {
  if side == :office { @start } else { @start + @length }
}

pub fn Hop.shares_band(self) -> Bool { @office.radio.band == @bar.radio.band }

pub fn Hop.elevation_of(self, ground: Ground, side: Side) -> Elevation {
  ground.level_at(@position_of(side)) + @rig(side).height
}

// While the two radios are on different bands, this is the fatter of their ovals.
pub fn Hop.oval(self, ground: Ground) -> Oval {
  claim result.start == @start and result.length == @length
  claim result.office == ground.level_at(@start) + @office.height
  claim result.bar == ground.level_at(@start + @length) + @bar.height
  claim result.band.wavelength == max(@office.radio.band.wavelength, @bar.radio.band.wavelength)

  (near, far) = (@office.radio.band, @bar.radio.band)
  Oval {
    start: @start,
    length: @length,
    office: @elevation_of(ground, :office),
    bar: @elevation_of(ground, :bar),
    band: if near.wavelength > far.wavelength { near } else { far },
  }
}
