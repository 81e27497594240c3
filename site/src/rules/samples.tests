// Plans for the tests, and ways to read them. All but `awkward_site` can be worked out by hand.
import random
import ./calendar { Calendar, Day }
import ./catalog { Antenna, Cable, Mast, Radio }
import ./field { Field }
import ./ground { Ground }
import ./obstacle { Kind, Obstacle, ObstacleHeight }
import ./plan { Plan, Side }
import ./rig { GroundRun, MastHeight, Rig, Slack }
import ./verdict { assess }

// It has 2 m of slack.
pub fn rig_of(
  radio: Radio,
  antenna: Antenna,
  mast: Mast,
  height: MastHeight,
  cable: Cable,
  ground_run: GroundRun,
) -> Rig {
  Rig.build(radio, antenna, mast, height, cable, ground_run, 2) else panic("it doesn't fit")
}

// Two Wrens on 6 m poles, 200 m apart on flat ground, from Wednesday to Sunday. Each hears
// 8 + 15 + 15 - 94 = -56 dBm, which is a margin of 24 dB, so they run at half of 200 Mbit/s.
pub fn flat_plan() -> Plan {
  rig = rig_of(:wren, :tea_tray, :pole, 600, :mudlark, 10)
  Plan {
    name: "Test bar",
    field: Field(Ground.flat(200, 0)),
    calendar: Calendar { setup_day: :wednesday, day_count: 5 },
    bearing: 70,
    need: 50,
    office: rig,
    bar: rig,
  }
}

// The flat plan, needing 25 Mbit/s as the examples do.
pub fn modest_plan() -> Plan { Plan { ..flat_plan(), need: 25 } }

// It stays to the end.
pub fn thing(
  kind: Kind,
  start: Int,
  height: Int,
  arrives: Day,
  width: Int = 20,
  name: Str = "",
) -> Obstacle {
  Obstacle { kind, name, start, width, height, arrives }
}

// The modest plan, with a stage across its middle from Friday. The oval's
// underside is 5.03 m up there.
pub fn staged_plan(height: ObstacleHeight) -> Plan {
  var plan = modest_plan()
  plan.field.add(thing(:stage, 90, height, 2, name: "Main stage"))
  plan
}

// Its two ends differ in every way, so that a figure from the wrong one shows. The bar's ground is
// 5 m higher, and it has a crowd 20 m from its mast from Saturday.
pub fn lopsided_plan() -> Plan {
  var plan = Plan { ..flat_plan(), bearing: 200, need: 100 }
  plan.office = rig_of(:kestrel, :tea_tray, :pole, 610, :mudlark, 10)
  plan.bar = rig_of(:wren, :coaster, :tripod, 400, :glowworm, 100)
  plan.field.sketch((40, 500), (40, 500))
  plan.field.add(thing(:crowd, 160, 400, 3))
  plan
}

// The flat plan's kit, needing 25 Mbit/s, on 400 m of ground that climbs evenly to 18 m halfway.
pub fn hill() -> Plan {
  var plan = Plan { ..flat_plan(), field: Field(Ground.flat(400, 0)), need: 25 }
  plan.field.sketch((0, 0), (20, 1800))
  plan.field.sketch((20, 1800), (40, 0))
  plan
}

// The relay stands on the top, so each hop is 200 m long, like the flat plan's link.
pub fn relayed_hill() -> Plan {
  var plan = hill()
  plan.add_relay()
  plan
}

// The hill with its relay, and one more thing from `from` to `to`.
pub fn hill_with(kind: Kind, from: Int, to: Int, height: Int, days: (Day, Day?)) -> Plan {
  var plan = relayed_hill()
  plan.field.add(thing(kind, from, height, days.0, width: to - from).leaving(days.1))
  plan
}

// Its sockets are often so far off that the climb decides which cable will reach.
pub fn awkward_site(seed: u8, slack: Slack = 2) -> Plan {
  var rng = random.new(seed), plan = flat_plan()
  plan.set_slack(slack)
  plan.need = [1, 25, 100, 101, 300, 900][rng.below(6)]
  for side in Side.all {
    plan.rig(side).slide_to(200)
    plan.rig(side).set_cable(:glowworm)
    plan.rig(side).set_ground_run([20, 38, 88, 248][rng.below(4)] - min(slack + rng.below(15), 20))
  }

  plan.field.sketch((0, rng.below(500)), (40, rng.below(500)))
  plan.field.add(thing(:stage, rng.below(180), 50 + rng.below(1800), rng.below(6)))
  plan.field.add(thing(:crowd, rng.below(180), 250, 4))
  plan.field.set_length(50 + rng.below(150))
  plan
}

// The least room under any oval, on any day.
pub fn least_room(plan: Plan) -> Int {
  assess(plan).days.map(report => report.clearance.room).min() else panic("there are no days")
}

// Whether the link works, on each day in turn.
pub fn working_days(plan: Plan) -> List<Bool> { assess(plan).days.map(it => it.works) }
