// A rig is a radio and its antenna up a mast, and the cable that runs to them from a socket. Each
// end has one, and the relay has one facing each end.
import json { Json }
import ./catalog { Antenna, Cable, Mast, Radio }

pub const least_slack = 1
pub const most_slack = 15

// The metres that a run has over, for a drip loop at the top and a coil at the socket.
pub type Slack = Int where least_slack <= it <= most_slack

// The examples have this much, and so does a saved plan that gives none.
pub const usual_slack = 2

pub const lowest_height = 200
pub const highest_height = 1800

// Centimetres from the foot of the mast to the antenna.
pub type MastHeight = Int where lowest_height <= it <= highest_height

pub const farthest_socket = 250

// Metres along the ground, from the indoor socket to the foot of the mast.
pub type GroundRun = Int where 0 <= it <= farthest_socket

// A plan has one slack, but each rig keeps a copy, so that the cable's limit can be a claim on this
// type, which no change and no file can break. Plan's `where` keeps the copies equal. The default
// is only for reading a saved rig that has no slack.
pub type Rig {
  pub radio: Radio,
  pub antenna: Antenna,
  pub readonly mast: Mast,
  pub readonly height: MastHeight,
  pub readonly cable: Cable,
  pub readonly ground_run: GroundRun,
  pub readonly slack: Slack = usual_slack,
}
  claim @height <= @mast.reach
  // The ground run, the climb and the slack together never exceed the cable's limit.
  claim @ground_run * 100 + @height + @slack * 100 <= @cable.limit * 100

pub Rig is Json

// Why a change was turned down. `run` is how many metres of cable it would have taken.
pub type Refusal = mast_too_short(mast: Mast) | cable_too_long(cable: Cable, run: Int)

// Cable is cut by the whole metre.
pub fn run_for(ground_run: GroundRun, height: MastHeight, slack: Slack) -> Int {
  ground_run + height.ceil_div(100) + slack
}

// Returns none if the mast or the cable is too short.
pub fn Rig.build(
  radio: Radio,
  antenna: Antenna,
  mast: Mast,
  height: MastHeight,
  cable: Cable,
  ground_run: GroundRun,
  slack: Slack,
) -> Rig? {
  spec fits = height <= mast.reach and ground_run * 100 + height + slack * 100 <= cable.limit * 100
  claim (result is not none) == fits
  claim if result is some(rig) {
    (rig.radio, rig.antenna, rig.mast, rig.height, rig.cable, rig.ground_run, rig.slack)
      == (radio, antenna, mast, height, cable, ground_run, slack)
  }

  if height > mast.reach or run_for(ground_run, height, slack) > cable.limit { return none }
  Rig { radio, antenna, mast, height, cable, ground_run, slack }
}

// The same mast and cable, with another radio and antenna.
pub fn Rig.carrying(self, radio: Radio, antenna: Antenna) -> Rig { Rig { ..self, radio, antenna } }

pub spec fn Rig.is_same_but_slack(self, other: Rig) -> Bool {
  (@radio, @antenna, @mast, @height, @cable, @ground_run)
    == (other.radio, other.antenna, other.mast, other.height, other.cable, other.ground_run)
}

// The metres of cable to cut for this rig.
pub fn Rig.cable_run(self) -> Int {
  spec needed = @ground_run * 100 + @height + @slack * 100

  // The cable reaches the antenna, with less than a metre wasted, and is within its limit.
  claim needed <= result * 100 < needed + 100
  claim result <= @cable.limit

  run_for(@ground_run, @height, @slack)
}

// The highest that the antenna can go before the mast or the cable runs out.
pub fn Rig.highest(self) -> MastHeight {
  claim every height: MastHeight {
    (height <= result)
      == (height <= @mast.reach and run_for(@ground_run, height, @slack) <= @cable.limit)
  }

  min(@mast.reach, (@cable.limit - @ground_run - @slack) * 100)
}

// What would have to be changed for an antenna to go higher.
pub type Shortfall = mast | cable | both

pub fn Rig.shortfall(self, height: MastHeight) -> Shortfall? {
  // Nothing is short just when `set_height` would accept it.
  claim (result is none) == (height <= @highest())
  claim (result is some(:mast | :both)) == (height > @mast.reach)
  claim (result is some(:cable | :both))
    == (@ground_run * 100 + height + @slack * 100 > @cable.limit * 100)

  match (height > @mast.reach, run_for(@ground_run, height, @slack) > @cable.limit) {
    (true, true) => :both
    (true, false) => :mast
    (false, true) => :cable
    (false, false) => none
  }
}

fn check_run(cable: Cable, ground_run: GroundRun, height: MastHeight, slack: Slack) {
  run = run_for(ground_run, height, slack)
  if run > cable.limit { fail Refusal.cable_too_long(cable, run) }
}

pub fn Rig.set_height(edit self, height: MastHeight) {
  claim succeeds == (height <= (old self).highest())
  claim self == if succeeds { Rig { ..old self, height } } else { old self }

  if height > @mast.reach { fail Refusal.mast_too_short(@mast) }
  check_run(@cable, @ground_run, height, @slack)
  @height = height
}

// Slides the antenna as near to a height as its mast and its cable allow.
pub fn Rig.slide_to(edit self, height: Int) {
  claim self == Rig { ..old self, height: @height }
  claim every other in lowest_height..=@highest() {
    (@height - height).abs() <= (other - height).abs()
  }

  @height = height.clamp(lowest_height, @highest())
}

pub fn Rig.set_ground_run(edit self, ground_run: GroundRun) {
  claim succeeds == (run_for(ground_run, @height, @slack) <= @cable.limit)
  claim self == if succeeds { Rig { ..old self, ground_run } } else { old self }

  check_run(@cable, ground_run, @height, @slack)
  @ground_run = ground_run
}

pub fn Rig.set_slack(edit self, slack: Slack) {
  claim succeeds == (run_for(@ground_run, @height, slack) <= @cable.limit)
  claim self == if succeeds { Rig { ..old self, slack } } else { old self }

  check_run(@cable, @ground_run, @height, slack)
  @slack = slack
}

pub fn Rig.set_cable(edit self, cable: Cable) {
  claim succeeds == (@cable_run() <= cable.limit)
  claim self == if succeeds { Rig { ..old self, cable } } else { old self }

  check_run(cable, @ground_run, @height, @slack)
  @cable = cable
}

// On a mast that's too short for its present height, the antenna comes down to the top.
pub fn Rig.set_mast(edit self, mast: Mast) {
  claim self == Rig { ..old self, mast, height: min(old @height, mast.reach) }

  @height = min(@height, mast.reach)
  @mast = mast
}
