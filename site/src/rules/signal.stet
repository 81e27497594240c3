// How strong the signal is in one direction over one hop on one day, and what speed that gives.
import ./calendar { Day }
import ./catalog { Band, gain }
import ./clearance { Depth }
import ./field { Field }
import ./hop { Hop }
import ./obstacle { Obstacle, Position }
import ./plan { Side }

// This many dB are held back for rain, sway and imperfect aim.
pub const reserve = 10

// What's lost by the time that something in the oval has reached the line of sight.
const grazing_loss = 20

// A crowd's noise falls by 1 dB over this many metres.
const metres_per_db = 10

// The sum behind a speed, in whole dB. Losses are rounded up.
pub data Budget { power: Int, gain: Int, distance_loss: Int, obstacle_loss: Int, noise: Int }

pub fn Budget.received(self) -> Int { @power + @gain - @distance_loss - @obstacle_loss }

pub fn Budget.margin(self) -> Int { @received() - @noise - reserve }

// The margin in each direction, with the ends named outright and README.md's figures written out,
// so that a slip in the code's helpers or constants can't change it too.
spec fn margin_from(field: Field, hop: Hop, from: Side, day: Day, depth: Depth) -> Int {
  band = hop.office.radio.band
  path = gain(hop.office.antenna, band)
    + gain(hop.bar.antenna, band)
    - free_space_loss(hop.length, band)
    - (20 * depth).ceil_div(100)
    - 10

  (near, far) = (hop.office.radio, hop.bar.radio)
  match from {
    :office => near.power + path - far.noise - crowd_noise(field, hop.start + hop.length, band, day)
    :bar => far.power + path - near.noise - crowd_noise(field, hop.start, band, day)
  }
}

// `depth` is how far anything reaches into the oval, as in a Clearance.
pub fn budget(field: Field, hop: Hop, from: Side, day: Day, depth: Depth) -> Budget {
  claim never panics
  claim terminates
  claim if hop.shares_band() { result.margin() == margin_from(field, hop, from, day, depth) }

  (sender, listener) = (hop.rig(from), hop.rig(from.other()))
  band = sender.radio.band
  phones = crowd_noise(field, hop.position_of(from.other()), listener.radio.band, day)
  Budget {
    power: sender.radio.power,
    gain: gain(sender.antenna, band) + gain(listener.antenna, band),
    distance_loss: free_space_loss(hop.length, band),
    obstacle_loss: (depth * grazing_loss).ceil_div(100),
    noise: listener.radio.noise + phones,
  }
}

fn free_space_loss(metres: Int, band: Band) -> Int {
  (20.0 * F64(metres * band.megahertz).log10() - 27.55).ceil().to_int_clamped(0, 200)
}

// What one obstacle alone would add to the noise at a mast, on whichever side of it that stands.
spec fn noise_of(obstacle: Obstacle, mast: Position, band: Band, day: Day) -> Int {
  if obstacle.kind != :crowd or not obstacle.is_there(day) { return 0 }
  if mast < obstacle.start { return band.crowd_noise - (obstacle.start - mast) / 10 }
  if mast > obstacle.end() { return band.crowd_noise - (mast - obstacle.end()) / 10 }
  band.crowd_noise
}

// The nearest crowd's phones deafen a radio. That's one reason why the two directions differ.
pub fn crowd_noise(field: Field, mast: Position, band: Band, day: Day) -> Int {
  claim result >= 0
  claim every obstacle in field.obstacles { result >= noise_of(obstacle, mast, band, day) }
  claim result == 0
    or any obstacle in field.obstacles { result == noise_of(obstacle, mast, band, day) }

  var loudest = 0
  for obstacle in field.obstacles {
    if obstacle.kind != :crowd or not obstacle.is_there(day) { continue }
    distance = max(0, max(obstacle.start - mast, mast - obstacle.end()))
    loudest = max(loudest, band.crowd_noise - distance / metres_per_db)
  }

  loudest
}

// Radios step down to slower, sturdier signalling as their margin shrinks.
pub table percent_of_top_speed(margin: Int) -> Int {
  ..=4    => 0
  5..=9   => 5
  10..=14 => 15
  15..=19 => 30
  20..=24 => 50
  25..=29 => 75
  else    => 100
}

// The expected speed from one side of a hop to the other, in Mbit/s.
pub fn speed(field: Field, hop: Hop, from: Side, day: Day, depth: Depth) -> Int {
  claim never panics
  claim terminates

  // It never promises more than either radio or either cable can carry.
  claim every side: Side {
    0 <= result <= min(hop.rig(side).radio.speed, hop.rig(side).cable.speed)
  }

  claim if hop.office.radio.band != hop.bar.radio.band or depth >= 100 { result == 0 }

  // Otherwise it's the margin's share of the slower radio's speed, and half of that if the hops
  // take turns, or else all that a cable can carry.
  spec share = percent_of_top_speed(budget(field, hop, from, day, depth).margin())
  spec alone = share * min(hop.office.radio.speed, hop.bar.radio.speed) / 100
  claim if hop.office.radio.band == hop.bar.radio.band and depth < 100 {
    result == min(
      if hop.takes_turns { alone / 2 } else { alone },
      min(hop.office.cable.speed, hop.bar.cable.speed),
    )
  }

  if not hop.shares_band() or depth >= 100 { return 0 }
  percent = percent_of_top_speed(budget(field, hop, from, day, depth).margin())
  var in_air = min(hop.office.radio.speed, hop.bar.radio.speed) * percent / 100
  if hop.takes_turns { in_air /= 2 }
  min(in_air, min(hop.office.cable.speed, hop.bar.cable.speed))
}

// What must never happen, said without the sum: more in the oval is shown as making a link faster.
pub proof fn blocking_never_helps(
  field: Field,
  hop: Hop,
  from: Side,
  day: Day,
  less: Depth,
  more: Depth,
) {
  require less <= more

  claim speed(field, hop, from, day, more) <= speed(field, hop, from, day, less)
}
