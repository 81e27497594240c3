import ./samples { flat_plan, hill, relayed_hill, staged_plan, thing, working_days }

fn speeds(plan: Plan) -> List<(Int, Int)> { assess(plan).days.map(it => (it.to_bar, it.to_office)) }

test "an empty field is approved at just the speed that's needed, and no more" {
  expect speeds(flat_plan()) == List.filled(5, (100, 100))
  expect assess(Plan { ..flat_plan(), need: 100 }).is_approved()
  expect not assess(Plan { ..flat_plan(), need: 101 }).is_approved()
}

test "a truck that stays for any one day spoils the approval" {
  day = each(0..5)
  var plan = flat_plan()
  plan.field.add(thing(:truck, 90, 700, day).leaving(day))
  expect working_days(plan) == List.filled_by(5, other => other != day)
  expect speeds(plan)[day] == (0, 0) and not assess(plan).is_approved()
}

test "something that comes after the festival doesn't count" {
  var plan = flat_plan()
  plan.field.add(thing(:stage, 90, 900, 5))
  expect assess(plan).is_approved()
  plan.calendar.day_count = 6
  expect not assess(plan).is_approved()
}

test "a pinched oval fails even when it's fast enough" {
  var plan = flat_plan()
  plan.field.add(thing(:truck, 90, 530, 1))

  // It reaches 27 of the 97 cm to the line of sight, which costs 6 dB.
  expect speeds(plan)[1] == (60, 60)
  expect working_days(plan) == [true, false, false, false, false]
}

test "a crowd at one end slows only what's sent to that end" {
  var plan = flat_plan()
  plan.field.add(thing(:crowd, 175, 200, 4))
  expect speeds(plan)[3..] == [(100, 100), (10, 100)]
  expect not assess(plan).is_approved()
  plan.field.put(0, thing(:crowd, 20, 200, 4))
  expect speeds(plan)[4] == (100, 30)
  expect not assess(plan).is_approved()
}

test "the louder radio sends faster, until a cable holds it back" {
  var plan = flat_plan()
  plan.office.radio = :kestrel
  expect speeds(plan)[0] == (200, 150)
  plan.bar.set_cable(:bootlace)
  expect speeds(plan)[0] == (100, 100)
}

test "radios on different bands hear nothing" {
  var plan = flat_plan()
  plan.bar.radio = :rook
  expect speeds(plan)[0] == (0, 0) and plan.oval(:office).band == :low
}

test "the line of sight can be cut by something other than what leaves the least room" {
  var plan = flat_plan()
  plan.field.add(thing(:truck, 90, 590, 0))
  plan.field.add(thing(:truck, 0, 600, 0))
  report = assess(plan).days[0]
  expect report.tightest == 0 and report.clearance.cuts_sight()
}

test "each end hears the crowd that's nearest to it" {
  var plan = flat_plan()
  plan.field.add(thing(:crowd, 175, 200, 0))
  plan.field.add(thing(:crowd, 20, 200, 0))
  expect speeds(plan)[0] == (10, 30)
}

test "a truck that stays for any one day makes the link tight, with under 0.5 m over it" {
  (day, height) = (each(0..5), each(453, 454))
  var plan = flat_plan()
  plan.field.add(thing(:truck, 90, height, day).leaving(day))
  expect assess(plan).is_approved() and assess(plan).is_tight() == (height == 454)
  expect assess(plan).tightest_day().day == day
}

test "a link that's too slow isn't called tight, however little room it has" {
  expect assess(staged_plan(500)).is_tight()
  expect not assess(Plan { ..staged_plan(500), need: 101 }).is_tight()
}

test "a relay gets a link over a hill" {
  expect speeds(hill()) == List.filled(5, (0, 0))
  expect speeds(relayed_hill()) == List.filled(5, (50, 50))
  expect assess(relayed_hill()).tightest_day().clearance.room == 503
  expect assess(Plan { ..relayed_hill(), need: 50 }).is_approved()
  expect not assess(Plan { ..relayed_hill(), need: 51 }).is_approved()
}

test "even a low obstacle takes the link away on any day that it covers the relay" {
  (day, start) = (each(0..5), each(179, 180, 190, 200, 201))
  var plan = relayed_hill()
  plan.field.add(thing(:trees, start, 50, day).leaving(day))
  is_covered = 180 <= start <= 200
  expect working_days(plan) == List.filled_by(5, other => other != day or not is_covered)
  expect speeds(plan)[day] == if is_covered { (0, 0) } else { (50, 50) }
  expect assess(plan).days[day].covered_by == if is_covered { some(0) } else { none }
}

test "each direction gets its own slower hop's speed" {
  var plan = relayed_hill()
  plan.field.add(thing(:crowd, 0, 200, 0))
  plan.field.add(thing(:crowd, 290, 200, 0))

  // The office hears 16 dB from phones, and the relay and the bar each hear 7.
  report = assess(plan).days[0]
  expect (report.office_hop.to_bar, report.office_hop.to_office) == (30, 5)
  expect (report.bar_hop.to_bar, report.bar_hop.to_office) == (30, 30)
  expect speeds(plan)[0] == (30, 5)
}

test "a day's room is that of whichever hop has less, and only that hop is slowed" {
  (start, end) = each((90, Side.office), (290, Side.bar))
  var plan = relayed_hill()
  plan.field.add(thing(:trees, start, 454, 1))
  plan.field.add(thing(:trees, start, 530, 3))
  verdict = assess(plan)
  expect verdict.days.map(it => it.clearance.room) == [503, 49, 49, -27, -27]
  expect verdict.obstacles.map(it => it.room) == [49, -27]
  blocked = verdict.days[3]
  expect blocked.tighter_end() == end and blocked.tightest == 1
  expect (blocked.hop(end).to_bar, blocked.hop(end.other()).to_bar) == (30, 50)
  plan.field.remove(1)
  expect assess(plan).is_tight()
}
