import test_tabs { css, role }
import ../pages { enter, open_plan, pick, saved_plan }
import ../rules/catalog { Mast }
import ../rules/plan { Side }
import ../rules/samples { flat_plan, staged_plan, thing }

with test_tabs

type Metres = Decimal(2)

test "the advised height is just enough" {
  var plan = flat_plan()
  plan.field.add(thing(:stage, 80, 560, 4))
  tab = open_plan(plan)

  // Halfway along, the line has to be at 5.6 + 0.97 m, so the office needs 7.14 m. For half a metre
  // more there, it needs 8.14 m.
  expect tab.texts(css(".advice b")) == ["7.2 m", "8.2 m"]
  pick(tab, "Mast", "Beanstalk pump-up")
  tab.click("Use that height")
  expect tab.texts(css(".stamp")) == ["Approved"] and tab.count(css(".tight")) == 0
  expect not tab.is_visible("Use that height")
  enter(tab, "Antenna height", "8.1")
  expect tab.count(css(".tight")) == 1
  enter(tab, "Antenna height", "7.2")
  expect tab.texts(css(".stamp")) == ["Approved"]
  enter(tab, "Antenna height", "7.1")
  expect tab.texts(css(".stamp")) == ["Not approved"]
  enter(tab, "Antenna height", "2")
  tab.click(role(:tab, "Bar"))
  expect tab.has_text(
    css(".advice"),
    "from 13.4 m up, and has 0.5 m to spare from 14.7 m up. That takes a taller mast.",
  )
}

test "a height that the cable can't reach isn't offered until a longer one is picked" {
  var plan = staged_plan(520)
  plan.office.set_cable(:bootlace)
  plan.office.set_ground_run(32)
  tab = open_plan(plan)
  expect tab.texts(css(".advice")) == [
    "With the bar as it is, the oval is clear every day from 6.4 m up, and has 0.5 m to spare from 7.5 m up. That takes a longer cable.",
  ]
  expect not tab.is_visible("Use that height")

  pick(tab, "Cable", "Mudlark armoured cable")
  tab.click("Use that height")
  expect saved_plan(tab).office.height == 750 and tab.texts(css(".stamp")) == ["Approved"]
  expect tab.texts(css("[data-rigging=office] dd"))[3] == "42 m"
  expect tab.has_text(css(".banner"), "with 0.5 m to spare") and tab.count(css(".tight")) == 0
}

test "where no height leaves the headroom, the one that clears is offered" {
  var plan = staged_plan(1030)
  plan.office.set_mast(:tower)
  tab = open_plan(plan)
  expect tab.texts(css(".advice")) == [
    "With the bar as it is, no height at this end leaves 0.5 m to spare, but the oval is clear every day from 17.8 m up. Use that height",
  ]
  tab.click("Use that height")
  expect saved_plan(tab).office.height == 1780 and tab.count(css(".tight")) == 1
}

test "where no height clears, none is offered" {
  expect open_plan(staged_plan(1100)).texts(css(".advice"))
    == ["No height at this end clears the oval, with the bar as it is."]
}

test "an advised height is offered just when it can be had, and otherwise what's short is named" {
  set_time_limit(2m)
  (side, mast) = (each(Side.office, Side.bar), each(Mast.tripod, Mast.pole, Mast.tower))
  (stage, climb_left) = (each(350, 400, 520, 780), each(4, 7, 18))
  var plan = staged_plan(stage)
  plan.rig(side).set_mast(mast)
  plan.rig(side).set_height(200)
  plan.rig(side).set_ground_run(90 - 2 - climb_left)
  tab = open_plan(plan)
  tab.click(role(:tab, side.label))

  advised = tab.texts(css(".advice b")).last() else panic("no height is advised")
  height = (Metres.read(advised.cut(' ').0) else panic("{advised} isn't a height")).units
  (is_mast_short, is_cable_short) = (height > mast.reach, height > climb_left * 100)
  expect tab.has_text(css(".advice"), "a taller mast") == is_mast_short
  expect tab.has_text(css(".advice"), "a longer cable") == is_cable_short
  expect tab.is_visible("Use that height") == not (is_mast_short or is_cable_short)
  if tab.is_visible("Use that height") {
    tab.click("Use that height")
    expect saved_plan(tab).rig(side).height == height and tab.count(css(".fields .alert")) == 0
  }
}
