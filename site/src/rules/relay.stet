// A relay is a third mast between the two ends, with a radio and an antenna facing each of them.
import json { Json }
import ./calendar { Calendar }
import ./catalog { Antenna, Radio }
import ./field { Field }
import ./ground { Ground, Length }
import ./obstacle { Position }
import ./oval { shortest_span }
import ./plan { Side }
import ./rig { Rig }

// `rig` faces the office. The side that faces the bar has only a radio and an antenna to choose, so
// the two can't disagree about the mast, the height, the kind of cable, the socket or the slack.
pub data Relay { position: Position, rig: Rig, bar_radio: Radio, bar_antenna: Antenna }

pub Relay is Json

// The radio, antenna and cable that serve one end, on the mast that they share.
pub fn Relay.facing(self, end: Side) -> Rig {
  claim (result.mast, result.height, result.cable, result.ground_run, result.slack)
    == (@rig.mast, @rig.height, @rig.cable, @rig.ground_run, @rig.slack)
  claim (result.radio, result.antenna) == match end {
    :office => (@rig.radio, @rig.antenna)
    :bar => (@bar_radio, @bar_antenna)
  }

  if end == :office { @rig } else { @rig.carrying(@bar_radio, @bar_antenna) }
}

pub fn Relay.fit(edit self, end: Side, radio: Radio, antenna: Antenna) {
  claim @facing(end) == (old self).facing(end).carrying(radio, antenna)
  claim @facing(end.other()) == (old self).facing(end.other()) and @position == old @position

  match end {
    :office => @rig = @rig.carrying(radio, antenna)
    :bar => (@bar_radio, @bar_antenna) = (radio, antenna)
  }
}

// The nearest metre to a position at which a relay may stand.
pub fn nearest_allowed(position: Int, length: Length) -> Position {
  claim 20 <= result <= length - 20
  claim every other in 20..=length - 20 { (result - position).abs() <= (other - position).abs() }

  position.clamp(shortest_span, length - shortest_span)
}

// Where a relay goes when the sketch is stretched to another length.
pub fn carried(position: Position, from: Length, to: Length) -> Position {
  // It's within half a metre of its old share of the way along, unless an end is in the way.
  spec ahead = 2 * (result * from - position * to)
  claim 20 <= result <= to - 20
  claim (ahead <= from or result == 20) and (ahead >= -from or result == to - 20)

  nearest_allowed((2 * position * to + from) / (2 * from), to)
}

// No obstacle covers this metre on any day of the festival.
pub spec fn is_free(field: Field, calendar: Calendar, position: Int) -> Bool {
  every obstacle in field.obstacles {
    obstacle.arrives >= calendar.day_count or position < obstacle.start or position > obstacle.end()
  }
}

// Higher ground wins, then the metre nearer to the middle, and then the one nearer to the office.
spec fn is_as_good(field: Field, position: Position, other: Position) -> Bool {
  ground = field.ground
  (level, other_level) = (ground.level_at(position), ground.level_at(other))
  (off, other_off) = ((2 * position - ground.length).abs(), (2 * other - ground.length).abs())
  level > other_level
    or (level == other_level and (off < other_off or (off == other_off and position <= other)))
}

// Where a new relay stands.
pub fn best_position(field: Field, calendar: Calendar) -> Position {
  spec last = field.ground.length - 20
  claim 20 <= result <= last
  claim every other in 20..=last {
    if is_free(field, calendar, other) {
      is_free(field, calendar, result) and is_as_good(field, result, other)
    }
  }

  claim if every other in 20..=last { not is_free(field, calendar, other) } {
    result == field.ground.length / 2
  }

  ground = field.ground
  var best: Position? = none
  for position in shortest_span..=ground.length - shortest_span {
    invariant if best is some(found) { 20 <= found < position and is_free(field, calendar, found) }
    invariant every seen in 20..position {
      if is_free(field, calendar, seen) { best is some(found) and is_as_good(field, found, seen) }
    }

    if field.obstacles.any(it => it.arrives <= calendar.last_day() and it.covers(position)) {
      continue
    }

    if best is some(rival) and merit(ground, rival) >= merit(ground, position) { continue }
    best = position
  }

  best else (ground.length / 2)
}

fn merit(ground: Ground, position: Position) -> (Int, Int) {
  (ground.level_at(position), -(2 * position - ground.length).abs())
}
