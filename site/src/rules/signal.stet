// How strong the signal is in one direction on one day, and what speed that gives.
import ./calendar { Day }
import ./catalog { Band, gain }
import ./clearance { Depth }
import ./obstacle { Obstacle }
import ./plan { Plan, Side }

// This many dB are held back for rain, sway and imperfect aim.
pub const reserve = 10

// What's lost by the time that something in the oval has reached the line of sight.
const grazing_loss = 20

// A crowd's noise falls by 1 dB over this many metres.
const metres_per_db = 10

// The sum behind a speed, in whole dB. Losses are rounded up.
pub data Budget { power: Int, gain: Int, distance_loss: Int, obstacle_loss: Int, noise: Int }

pub fn Budget.received(self) -> Int { @power + @gain - @distance_loss - @obstacle_loss }

pub fn Budget.margin(self) -> Int { @received() - @noise - reserve }

// The margin in each direction, with the ends named outright and README.md's figures written out,
// so that a slip in the code's helpers or constants can't change it too.
spec fn margin_from(plan: Plan, from: Side, day: Day, depth: Depth) -> Int {
  band = plan.office.radio.band
  path = gain(plan.office.antenna, band)
    + gain(plan.bar.antenna, band)
    - free_space_loss(plan.field.ground.length, band)
    - (20 * depth).ceil_div(100)
    - 10

  match from {
    :office => plan.office.radio.power + path - plan.bar.radio.noise - crowd_noise(plan, :bar, day)
    :bar => plan.bar.radio.power + path - plan.office.radio.noise - crowd_noise(plan, :office, day)
  }
}

// `depth` is how far anything reaches into the oval, as in a Clearance.
pub fn budget(plan: Plan, from: Side, day: Day, depth: Depth) -> Budget {
  claim never panics
  claim terminates
  claim if plan.shares_band() { result.margin() == margin_from(plan, from, day, depth) }

  (sender, listener) = (plan.rig(from), plan.rig(from.other()))
  band = sender.radio.band
  Budget {
    power: sender.radio.power,
    gain: gain(sender.antenna, band) + gain(listener.antenna, band),
    distance_loss: free_space_loss(plan.length(), band),
    obstacle_loss: (depth * grazing_loss).ceil_div(100),
    noise: listener.radio.noise + crowd_noise(plan, from.other(), day),
  }
}

fn free_space_loss(metres: Int, band: Band) -> Int {
  (20.0 * F64(metres * band.megahertz).log10() - 27.55).ceil().to_int_clamped(0, 200)
}

// What one obstacle alone would add to the noise at one end.
spec fn noise_of(plan: Plan, obstacle: Obstacle, side: Side, day: Day) -> Int {
  if obstacle.kind != :crowd or not obstacle.is_there(day) { return 0 }
  match side {
    :office => plan.office.radio.band.crowd_noise - obstacle.start / 10
    :bar => plan.bar.radio.band.crowd_noise - (plan.field.ground.length - obstacle.end()) / 10
  }
}

// The nearest crowd's phones deafen a radio. That's one reason why the two directions differ.
pub fn crowd_noise(plan: Plan, side: Side, day: Day) -> Int {
  claim result >= 0
  claim every obstacle in plan.field.obstacles { result >= noise_of(plan, obstacle, side, day) }
  claim result == 0
    or any obstacle in plan.field.obstacles { result == noise_of(plan, obstacle, side, day) }

  var loudest = 0
  for obstacle in plan.field.obstacles {
    if obstacle.kind != :crowd or not obstacle.is_there(day) { continue }
    distance = if side == :office { obstacle.start } else { plan.length() - obstacle.end() }
    loudest = max(loudest, plan.rig(side).radio.band.crowd_noise - distance / metres_per_db)
  }

  loudest
}

// Radios step down to slower, sturdier signalling as their margin shrinks.
pub table percent_of_top_speed(margin: Int) -> Int {
  ..=4    => 0
  5..=9   => 5
  10..=14 => 15
  15..=19 => 30
  20..=24 => 50
  25..=29 => 75
  else    => 100
}

// The expected speed from one side to the other, in Mbit/s.
pub fn speed(plan: Plan, from: Side, day: Day, depth: Depth) -> Int {
  claim never panics
  claim terminates

  // It never promises more than either radio or either cable can carry.
  claim every side: Side {
    0 <= result <= min(plan.rig(side).radio.speed, plan.rig(side).cable.speed)
  }

  claim if plan.office.radio.band != plan.bar.radio.band or depth >= 100 { result == 0 }

  // Otherwise it's the margin's share of the slower radio's speed, or all that a cable can carry.
  spec share = percent_of_top_speed(budget(plan, from, day, depth).margin())
  claim if plan.office.radio.band == plan.bar.radio.band and depth < 100 {
    result == min(
      share * min(plan.office.radio.speed, plan.bar.radio.speed) / 100,
      min(plan.office.cable.speed, plan.bar.cable.speed),
    )
  }

  if not plan.shares_band() or depth >= 100 { return 0 }
  percent = percent_of_top_speed(budget(plan, from, day, depth).margin())
  in_air = min(plan.office.radio.speed, plan.bar.radio.speed) * percent / 100
  min(in_air, min(plan.office.cable.speed, plan.bar.cable.speed))
}

// What must never happen, said without the sum: more in the oval is shown as making a link faster.
pub proof fn blocking_never_helps(plan: Plan, from: Side, day: Day, less: Depth, more: Depth) {
  require less <= more

  claim speed(plan, from, day, more) <= speed(plan, from, day, less)
}
