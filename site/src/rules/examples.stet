// Sites to start from. The first three work on setup day, and each goes wrong in its own way.
import ./calendar { Calendar, Day }
import ./catalog { Antenna, Mast, Radio }
import ./field { Field }
import ./ground { Ground, Length, Level, last_peg }
import ./obstacle { Kind, Obstacle, ObstacleHeight, Position }
import ./plan { Plan }
import ./rig { GroundRun, MastHeight, Rig, usual_slack }

pub table Example | label: Str {
  meadow          | "The stage gets in the way"
  valley          | "The crowd drowns one direction"
  ridge           | "One truck, for one day"
  beacon          | "Behind a hill, so it needs a relay"
  blank           | "An empty field"
}

pub fn Example.plan(self) -> Plan {
  match self {
    :meadow => meadow()
    :valley => valley()
    :ridge => ridge()
    :beacon => beacon()
    :blank => site("New bar", rolling(200, [100, 100]))
  }
}

fn meadow() -> Plan {
  var plan = site("Cider Barn", rolling(200, [260, 120, 200, 90, 60, 170]))
  plan.office = rig(:kestrel, :tea_tray, :pole, 600, 12)
  plan.bar = rig(:wren, :tea_tray, :pole, 550, 25)
  plan.field.add(thing(:trees, "Orchard", 10, 44, 420, 0))
  plan.field.add(thing(:truck, "Sound truck", 52, 80, 400, 1))
  plan.field.add(thing(:stage, "Main stage", 88, 122, 680, 2))
  plan.field.add(thing(:crowd, "Crowd", 126, 190, 250, 3))
  plan
}

fn valley() -> Plan {
  var plan = site("Rum Shack", rolling(360, [620, 300, 60, 80, 330, 460]))
  plan.bearing = 215
  plan.office = rig(:sparrow, :coaster, :pole, 500, 8)
  plan.bar = rig(:rook, :tea_tray, :pole, 600, 18)
  plan.field.add(thing(:trees, "Willows", 60, 100, 450, 0))
  plan.field.add(thing(:marquee, "Folk tent", 125, 165, 600, 1))
  plan.field.add(thing(:stage, "Valley stage", 180, 224, 680, 1))
  plan.field.add(thing(:crowd, "Crowd", 230, 352, 250, 2))
  plan
}

fn ridge() -> Plan {
  var plan = site("Hilltop Arms", rolling(260, [200, 260, 480, 300, 340]))
  plan.bearing = 320
  plan.office = rig(:wren, :tea_tray, :pole, 600, 30)
  plan.bar = rig(:wren, :cymbal, :pole, 650, 10)
  plan.field.add(thing(:marquee, "Tea tent", 22, 52, 420, 1))
  plan.field.add(thing(:truck, "Ice delivery", 120, 144, 420, 3).leaving(3))
  plan.field.add(thing(:crowd, "Crowd", 170, 236, 250, 2))
  plan
}

// No masts can see over this hill, but with a relay added it works as it stands.
fn beacon() -> Plan {
  var plan = site("Far Side Tap", rolling(420, [100, 700, 1950, 900, 200]))
  plan.bearing = 145
  plan.office = rig(:kestrel, :tea_tray, :pole, 600, 15)
  plan.bar = rig(:kestrel, :tea_tray, :pole, 700, 20)
  plan.field.add(thing(:trees, "Copse", 70, 110, 400, 0))
  plan.field.add(thing(:marquee, "Yurt", 310, 345, 400, 1))
  plan.field.add(thing(:crowd, "Crowd", 355, 405, 250, 2))
  plan
}

fn site(name: Str, ground: Ground) -> Plan {
  Plan {
    name,
    field: Field(ground),
    calendar: Calendar { setup_day: :wednesday, day_count: 5 },
    bearing: 70,
    need: 25,
    office: rig(:wren, :tea_tray, :tripod, 400, 10),
    bar: rig(:wren, :tea_tray, :tripod, 400, 10),
  }
}

// Smooth hills through evenly spaced levels.
fn rolling(length: Length, levels: [Level]) -> Ground {
  var ground = Ground.flat(length, levels[levels.size - 1])
  for peg in 0..last_peg {
    along = peg * (levels.size - 1)
    (from, to) = (levels[along / last_peg], levels[along / last_peg + 1])
    part = along % last_peg
    ground.levels[peg] =
      from + (to - from) * part * part * (3 * last_peg - 2 * part) / last_peg.pow(3)
  }

  ground
}

fn rig(radio: Radio, antenna: Antenna, mast: Mast, height: MastHeight, run: GroundRun) -> Rig {
  Rig.build(radio, antenna, mast, height, :mudlark, run, usual_slack)
    else panic("an example's rig doesn't fit")
}

fn thing(
  kind: Kind,
  name: Str,
  from: Position,
  to: Position,
  height: ObstacleHeight,
  arrives: Day,
) -> Obstacle {
  Obstacle { kind, name, start: from, width: to - from, height, arrives }
}
