import test_tabs { css, role }
import ../pages { open_plan }
import ../rules/samples { flat_plan, hill_with, relayed_hill, thing }

with test_tabs

fn findings(plan: Plan) -> List<Text> { open_plan(plan).texts(css(".findings p")) }

test "an approval quotes the worst direction on the worst day" {
  var plan = Plan { ..flat_plan(), need: 20 }
  plan.field.add(thing(:crowd, 20, 200, 2).leaving(2))
  expect open_plan(plan).texts(css(".banner p")) == [
    "It works both ways on all 5 days, at 30 Mbit/s or more, with 3.22 m to spare under the oval.",
  ]
}

test "a link that fails in one direction isn't approved" {
  var plan = flat_plan()
  plan.field.add(thing(:crowd, 0, 200, 4))
  tab = open_plan(plan)
  expect tab.texts(css(".stamp")) == ["Not approved"]
  expect tab.texts(css(".banner p")) == [
    "It fails on Sunday. Bar → office gets 10 of the 50 Mbit/s needed, because it's too weak beside the crowd's phones.",
  ]
  expect tab.texts(css(".speed.blocked")) == ["To office: 10 Mbit/s"]
    and tab.texts(css(".day .slow")) == ["← 10"]
}

test "a slow cable is blamed, and the oval isn't" {
  var plan = Plan { ..flat_plan(), need: 120 }
  plan.office.radio = :kestrel
  plan.bar.set_cable(:bootlace)
  tab = open_plan(plan)
  expect tab.has_text(
    css(".banner"),
    "gets 100 of the 120 Mbit/s needed, because the bar's cable is too slow.",
  )
  expect tab.count(css(".day.failing")) == 5
    and tab.count(css(".small-oval.blocked, .beam.blocked")) == 0
}

test "the crowd isn't blamed for a link that's too slow without it" {
  // With no crowd at all, it would still get just 100 Mbit/s.
  var plan = Plan { ..flat_plan(), need: 150 }
  plan.field.add(thing(:crowd, 30, 200, 0))
  expect open_plan(plan).texts(css(".banner p")) == [
    "It fails on 5 of 5 days, first on Wednesday. Bar → office gets 30 of the 150 Mbit/s needed, because the signal is too weak.",
  ]
}

test "the banner names what covers the relay, even if an earlier day fails for another reason" {
  var plan = hill_with(:truck, 184, 200, 300, (3, 3))
  tab = open_plan(plan)
  expect tab.texts(css(".findings p"))
    == ["It fails on Saturday. Truck covers the relay, so there's no link either way."]
  tab.click(role(:tab, "Obstacles"))
  expect tab.texts(css(".heading")) == ["Truck Sat only Covers the relay"]
  plan.field.add(thing(:trees, 290, 530, 1).leaving(1))
  expect findings(plan) == [
    "It fails on 2 of 5 days, first on Thursday. Trees is 0.27 m too high for the oval to clear on the bar's hop. Truck covers the relay on Saturday.",
  ]
}

test "a truck that stops a metre short of the relay leaves the link approved" {
  expect findings(hill_with(:truck, 183, 199, 300, (3, 3))) == [
    "It works both ways on all 5 days, at 50 Mbit/s or more, with 1.02 m to spare under the ovals.",
  ]
}

test "a slow hop is named, and so is taking turns where that's the cause" {
  (need, crowd, reason) = each(
    (
      51,
      none,
      "50 of the 51 Mbit/s needed on the office's hop, because the hops take turns on one band.",
    ),
    (
      100,
      none,
      "50 of the 100 Mbit/s needed on the office's hop, because the hops take turns on one band.",
    ),
    (101, none, "50 of the 101 Mbit/s needed on the office's hop, because the signal is too weak."),
    (
      201,
      none,
      "50 of the 201 Mbit/s needed on the office's hop, because the office's radio is too slow.",
    ),
    (
      25,
      some(380),
      "5 of the 25 Mbit/s needed on the bar's hop, because it's too weak beside the crowd's phones.",
    ),
    (
      60,
      some(380),
      "5 of the 60 Mbit/s needed on the bar's hop, because it's too weak beside the crowd's phones, and the hops take turns.",
    ),
  )
  var plan = Plan { ..relayed_hill(), need }
  if crowd is some(start) { plan.field.add(thing(:crowd, start, 200, 0)) }
  expect findings(plan)
    == ["It fails on 5 of 5 days, first on Wednesday. Office → bar gets {reason}"]
}

test "the relay's own cable is blamed when it's too slow" {
  var plan = Plan { ..relayed_hill(), need: 101 }
  plan.rig_at(:relay).set_cable(:bootlace)
  expect findings(plan)[0].ends_with("on the office's hop, because the relay's cable is too slow.")
}
