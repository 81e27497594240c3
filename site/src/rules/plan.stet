// All that the technician has entered. Everything else on the page is worked out from this.
import json { Json }
import ./calendar { Calendar }
import ./field { Field }
import ./ground { Length, Level, last_peg }
import ./hop { Hop }
import ./kit
import ./obstacle { Obstacle, Position }
import ./oval { Elevation, Oval, shortest_span }
import ./relay { Relay, best_position, carried, nearest_allowed }
import ./rig { Refusal, Rig, Slack }

pub table Side | label: Str {
  office       | "Office"
  bar          | "Bar"
}

pub fn Side.other(self) -> Side {
  claim result != self

  if self == :office { :bar } else { :office }
}

// The direction in which this side sends.
pub fn Side.direction(self) -> Text { "{@label} → {@other().name}" }

// Where a mast stands.
pub type Station = end(Side) | relay

pub fn Station.name(self) -> Str {
  if self is :end(side) { side.name } else { "relay" }
}

pub fn Station.label(self) -> Str {
  if self is :end(side) { side.label } else { "Relay" }
}

// Degrees clockwise from north.
pub type Bearing = Int where 0 <= it < 360

// In Mbit/s.
pub type Need = Int where 1 <= it <= 1000

// `bearing` is the bar's, seen from the office. `need` is the speed that each direction must reach.
pub data Plan {
  name: Text,
  field: Field,
  calendar: Calendar,
  bearing: Bearing,
  need: Need,
  office: Rig,
  bar: Rig,
  relay: Relay? = none,
}
  where relay is not some(placed)
      or shortest_span <= placed.position <= field.ground.length - shortest_span,
    // Each rig keeps a copy of the slack, as rig.stet explains, and the copies agree.
    bar.slack == office.slack,
    relay is not some(placed) or placed.rig.slack == office.slack

pub Plan is Json

pub fn Plan.title(self) -> Text {
  "Office to {if @name.is_blank() { "the bar" } else { @name.trim() }}"
}

pub fn Plan.length(self) -> Position { @field.ground.length }

pub fn Plan.rig(self, side: Side) -> edit Rig {
  if side == :office { @office } else { @bar }
}

pub fn Plan.has_mast_at(self, station: Station) -> Bool { station != :relay or @relay is not none }

// The relay's two sides share this rig's mast, height, kind of cable and socket.
pub fn Plan.rig_at(self, station: Station) -> edit Rig {
  match station {
    :end(side) => @rig(side)
    :relay => (@relay else panic("there's no relay")).rig
  }
}

pub fn Plan.slack(self) -> Slack { @office.slack }

// Why one mast's cable can't take more slack.
pub data SlackRefusal { station: Station, reason: Refusal }

fn with_slack(rig: Rig, slack: Slack, station: Station) -> Rig {
  var changed = rig
  changed.set_slack(slack) catch reason { fail SlackRefusal { station, reason } }
  changed
}

spec fn has_room_for(rig: Rig, slack: Slack) -> Bool {
  rig.ground_run * 100 + rig.height + slack * 100 <= rig.cable.limit * 100
}

// Nothing differs, unless it's the slack.
pub spec fn Plan.is_same_but_slack(self, other: Plan) -> Bool {
  other == Plan { ..self, office: other.office, bar: other.bar, relay: other.relay }
    and other.relay?.position == @relay?.position
    and every end: Side {
      every side: Side {
        @hop(end).rig(side).is_same_but_slack(other.hop(end).rig(side))
      }
    }
}

// Every cable gets it, or none does.
pub fn Plan.set_slack(edit self, slack: Slack) {
  claim never panics
  claim succeeds == every end: Side {
    every side: Side { has_room_for((old self).hop(end).rig(side), slack) }
  }

  claim if succeeds {
    @slack() == slack and (old self).is_same_but_slack(self)
  } else {
    self == old self
  }

  office = with_slack(@office, slack, :end(:office))
  relay = @relay.map(placed => Relay { ..placed, rig: with_slack(placed.rig, slack, :relay) })
  bar = with_slack(@bar, slack, :end(:bar))
  self = Plan { ..self, office, bar, relay }
}

pub fn Plan.position_of(self, side: Side) -> Position {
  if side == :office { 0 } else { @length() }
}

// The level of the ground at the foot of a mast.
pub fn Plan.foot_of(self, side: Side) -> Level { @field.ground.level_at(@position_of(side)) }

pub fn Plan.elevation_of(self, side: Side) -> Elevation {
  // The office's mast stands on the first peg, and the bar's on the last.
  claim result == match side {
    :office => @field.ground.levels[0] + @office.height
    :bar => @field.ground.levels[last_peg] + @bar.height
  }

  @foot_of(side) + @rig(side).height
}

pub fn Plan.add_relay(edit self) {
  claim self == Plan { ..old self, relay: @relay }
  claim @relay is some(relay)
    and relay.position == best_position(@field, @calendar)
    and every end: Side {
      some(relay.facing(end))
        == Rig.build(@rig(end).radio, @rig(end).antenna, :pole, 600, :mudlark, 10, @slack())
    }

  @relay = Relay {
    position: best_position(@field, @calendar),
    rig: Rig.build(@office.radio, @office.antenna, :pole, 600, :mudlark, 10, @slack())
      else panic("it fits"),
    bar_radio: @bar.radio,
    bar_antenna: @bar.antenna,
  }
}

// It stops 20 m short of either end.
pub fn Plan.move_relay(edit self, wanted: Int) {
  claim self == Plan { ..old self, relay: @relay }
  claim @relay
    == (old @relay).map(relay => Relay { ..relay, position: nearest_allowed(wanted, @length()) })

  position = nearest_allowed(wanted, @length())
  @relay = @relay.map(relay => Relay { ..relay, position })
}

// Where everything stands, which is all that a new length changes.
pub data Layout { field: Field, relay: Position? }

pub fn Plan.layout(self) -> Layout { Layout { field: @field, relay: @relay?.position } }

pub fn Layout.stretched(self, length: Length) -> Layout {
  require @field.fits_in(length)

  Layout {
    field: @field.stretched(length),
    relay: @relay.map(position => carried(position, @field.ground.length, length)),
  }
}

// Whether another layout is just this one at another length.
pub fn Layout.stretches_to(self, other: Layout) -> Bool {
  length = other.field.ground.length
  @field.fits_in(length) and @stretched(length) == other
}

pub fn Plan.set_layout(edit self, layout: Layout) {
  require (layout.relay is none) == (@relay is none)

  claim @layout() == layout

  relay = layout.relay.map(position => Relay { ..@relay else panic("it has one"), position })
  self = Plan { ..self, field: layout.field, relay }
}

spec fn Plan.never_has(self, obstacle: Obstacle) -> Bool {
  every day in 0..@calendar.day_count { not obstacle.is_there(day) }
}

// The obstacles that arrive after the last day, in the field's order.
pub fn Plan.latecomers(self) -> List<Obstacle> {
  // They're just those that no day's verdict looks at.
  claim result == @field.obstacles.filter(obstacle => @never_has(obstacle))

  prove every obstacle in @field.obstacles {
    @never_has(obstacle) == (obstacle.arrives > @calendar.last_day())
  } by {
    prove obstacle.is_there(obstacle.arrives)
  }

  @field.obstacles.filter(obstacle => obstacle.arrives > @calendar.last_day())
}

pub fn Plan.price(self) -> Int {
  kit.price_of(@office) + (@relay.map(kit.price_of_relay) else 0) + kit.price_of(@bar)
}

// The hop that one end is on. Without a relay, both ends are on the same one.
pub fn Plan.hop(self, end: Side) -> Hop {
  claim (result.start, result.length, result.office, result.bar) == match (@relay, end) {
    (none, _) => (0, @field.ground.length, @office, @bar)
    (some(relay), :office) => (0, relay.position, @office, relay.facing(:office))
    (some(relay), :bar) =>
      (relay.position, @field.ground.length - relay.position, relay.facing(:bar), @bar)
  }

  // The hops take turns just when all four radios are on one band.
  claim result.takes_turns
    == (@relay is some(relay)
      and @office.radio.band == relay.rig.radio.band == relay.bar_radio.band == @bar.radio.band)

  relay = @relay
    else return Hop { start: 0, length: @length(), office: @office, bar: @bar, takes_turns: false }
  radios = [relay.rig.radio, relay.bar_radio, @bar.radio]
  takes_turns = radios.all(radio => radio.band == @office.radio.band)
  (at, facing) = (relay.position, relay.facing(end))
  match end {
    :office => Hop { start: 0, length: at, office: @office, bar: facing, takes_turns }
    :bar => Hop { start: at, length: @length() - at, office: facing, bar: @bar, takes_turns }
  }
}

// The mast that stands at one side of an end's hop.
pub fn Plan.station_on(self, end: Side, side: Side) -> Station {
  if side != end and @relay is not none { :relay } else { :end(side) }
}

// One end of each hop.
pub fn Plan.hop_ends(self) -> List<Side> {
  if @relay is none { [:office] } else { [:office, :bar] }
}

// The oval of the hop that one end is on.
pub fn Plan.oval(self, end: Side) -> Oval {
  spec hop = @hop(end)
  claim result.start == hop.start and result.length == hop.length
  claim result.band.wavelength
    == max(hop.office.radio.band.wavelength, hop.bar.radio.band.wavelength)
  claim result.end() <= @field.ground.length
  claim match end {
    :office => result.start == 0 and result.office == @elevation_of(:office)
    :bar => result.end() == @field.ground.length and result.bar == @elevation_of(:bar)
  }

  @hop(end).oval(@field.ground)
}
