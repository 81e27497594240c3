import json
import ./plan { Plan }
import ./samples { flat_plan, hill, lopsided_plan, relayed_hill, rig_of, thing }

fn start_of(plan: Plan) -> Int { best_position(plan.field, plan.calendar) }

test "a new relay gets a Maypole, and copies of what each side faces" {
  var plan = lopsided_plan()
  plan.add_relay()
  relay = plan.relay else panic("it was added")
  expect relay.facing(:office) == rig_of(:kestrel, :tea_tray, :pole, 600, :mudlark, 10)
  expect relay.facing(:bar) == rig_of(:wren, :coaster, :pole, 600, :mudlark, 10)
  expect Plan { ..plan, relay: none } == lopsided_plan()
}

test "a new relay starts on the highest ground that's 20 m from each end" {
  expect start_of(hill()) == 200
  var plan = flat_plan()
  plan.field.sketch((0, 0), (40, 2000))
  expect start_of(plan) == 180
  plan.field.sketch((0, 2000), (40, 0))
  expect start_of(plan) == 20
}

test "a tie goes to the metre nearest the middle, and then to the one nearer the office" {
  var plan = flat_plan()
  expect start_of(plan) == 100
  plan.field.add(thing(:crowd, 90, 200, 4))
  expect start_of(plan) == 89
  plan.field.put(0, thing(:crowd, 89, 200, 4))
  expect start_of(plan) == 110
  expect best_position(flat_plan().field.stretched(201), plan.calendar) == 100
}

test "a new relay keeps off what's there on any one day, and not off what comes after the last" {
  day = each(0..6)
  var plan = hill()
  plan.field.add(thing(:truck, 180, 300, day).leaving(day))
  expect start_of(plan) == if day < 5 { 201 } else { 200 }
}

test "with no metre free, a new relay starts in the middle, rounded down" {
  var plan = hill()
  plan.field.set_length(333)
  plan.field.sketch((5, 2000), (5, 2000))
  plan.field.add(thing(:crowd, 20, 200, 4, width: 293))
  expect start_of(plan) == 166
}

test "a new length carries the relay to the nearest metre, and keeps it 20 m from each end" {
  expect [800, 200, 333, 350, 50].map(length => carried(30, 400, length)) == [60, 20, 25, 26, 20]
  expect carried(380, 400, 200) == 180 and carried(380, 400, 1000) == 950
}

test "a plan's JSON names a relay only if it has one, which is read back" {
  expect not json.encode(hill()).contains("relay")
  expect json.try_decode<Plan>(json.encode(relayed_hill())) == relayed_hill()
}
