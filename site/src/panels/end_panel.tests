import test_tabs { css, role }
import ../pages { enter, open_empty_field, open_plan, pick, saved_plan, total_price }
import ../rules/catalog { Mast }
import ../rules/samples { flat_plan, staged_plan, thing }

with test_tabs

type Metres = Decimal(2)

test "each end's kit changes that end alone" {
  tab = open_plan(flat_plan())
  pick(tab, "Radio", "Kestrel 5 radio")
  expect tab.texts(css(".speed")) == ["To bar: 200 Mbit/s", "To office: 150 Mbit/s"]
  tab.click(role(:tab, "Bar"))
  pick(tab, "Antenna", "Coaster patch")
  pick(tab, "Mast", "Toadstool tripod")
  expect tab.texts(css(".speed")) == ["To bar: 200 Mbit/s", "To office: 100 Mbit/s"]
  expect tab.texts(css("[data-end] .height")) == ["6.0 m", "4.0 m"]
  expect saved_plan(tab).office.antenna == :tea_tray
}

test "each part that's picked shows its own limits" {
  expect open_plan(flat_plan()).texts(css(".picker small")) == [
    "5.8 GHz · 8 dBm · up to 200 Mbit/s",
    "Gains 15 dB at 5.8 GHz",
    "Reaches 8.0 m",
    "Runs of up to 90 m · 1000 Mbit/s",
  ]
}

test "a climb that would take the cable past its limit is refused, with the reason" {
  tab = open_plan(flat_plan())
  pick(tab, "Cable", "Bootlace light cable")
  enter(tab, "Socket to mast", "32")
  expect tab.texts(css(".cable-run p"))
    == ["Cable run: 40 m of 40 m allowed", "32 m ground 6 m climb 2 m slack"]
  enter(tab, "Antenna height", "6.1")
  expect tab.texts(css(".fields .alert")) == [
    "With the climb, that takes 41 m of cable, and Bootlace light is limited to 40 m. Mudlark armoured can go that far.",
  ]
  expect tab.value("Antenna height") == "6.00"

  pick(tab, "Cable", "Mudlark armoured cable")
  enter(tab, "Antenna height", "6.15")
  expect tab.count(css(".fields .alert")) == 0 and saved_plan(tab).office.height == 615
  expect tab.texts(css(".legend")) == ["32 m ground 7 m climb 2 m slack"]
  pick(tab, "Cable", "Bootlace light cable")
  expect tab.count(css(".fields .alert")) == 1 and saved_plan(tab).office.cable == :mudlark
}

test "a height that can't be had changes nothing" {
  tab = open_plan(flat_plan())
  enter(tab, "Antenna height", "9")
  expect tab.is_visible("The Maypole guyed mast stops at 8.0 m. Pick a taller mast to go higher.")
  enter(tab, "Antenna height", "-3")
  expect tab.is_visible("Enter 2.00 to 18.00.")
  enter(tab, "Antenna height", "")
  enter(tab, "Socket to mast", "251")
  expect tab.is_visible("Enter 0 to 250.")
  expect saved_plan(tab) == flat_plan() and tab.is_disabled("Undo")
  expect tab.value("Antenna height") == "6.00" and tab.value("Socket to mast") == "10"
}

test "a socket can be as far off as the longest cable reaches, and no further" {
  tab = open_empty_field()
  pick(tab, "Cable", "Glowworm fibre cable")
  enter(tab, "Socket to mast", "245")
  expect tab.texts(css(".fields .alert")) == [
    "With the climb, that takes 251 m of cable, and Glowworm fibre is limited to 250 m. No cable can go that far.",
  ]
  enter(tab, "Socket to mast", "244")
  expect tab.texts(css("[data-rigging=office] dd"))[3] == "250 m" and total_price(tab) == "£1,097"
}

test "an antenna can be at the top of the tallest mast, and no higher" {
  tab = open_empty_field()
  pick(tab, "Mast", "Giraffe trailer tower")
  enter(tab, "Antenna height", "18.01")
  expect tab.texts(css(".fields [role=alert]")) == ["Enter 2.00 to 18.00."]
  enter(tab, "Antenna height", "18")
  expect tab.texts(css("[data-rigging=office] dd"))[..4]
    == ["18.0 m", "070° E", "4.0° down", "30 m"]
  expect total_price(tab) == "£784"
}

test "radios on different bands aren't approved" {
  tab = open_plan(flat_plan())
  expect tab.texts(css(".banner p")) == [
    "It works both ways on all 5 days, at 100 Mbit/s or more, with 5.03 m to spare under the oval.",
  ]
  pick(tab, "Radio", "Rook 2 radio")
  expect tab.texts(css(".stamp")) == ["Not approved"]
  expect tab.has_text(css(".banner"), "The office is on 2.4 GHz and the bar is on 5.8 GHz")
}

test "the advised height is just enough" {
  var plan = flat_plan()
  plan.field.add(thing(:stage, 80, 560, 4))
  tab = open_plan(plan)

  // Halfway along, the line has to be at 5.6 + 0.97 m, so the office needs 7.14 m. For half a metre
  // more there, it needs 8.14 m.
  expect tab.texts(css(".advice b")) == ["7.2 m", "8.2 m"]
  pick(tab, "Mast", "Beanstalk pump-up")
  tab.click("Use that height")
  expect tab.texts(css(".stamp")) == ["Approved"] and tab.count(css(".tight")) == 0
  expect not tab.is_visible("Use that height")
  enter(tab, "Antenna height", "8.1")
  expect tab.count(css(".tight")) == 1
  enter(tab, "Antenna height", "7.2")
  expect tab.texts(css(".stamp")) == ["Approved"]
  enter(tab, "Antenna height", "7.1")
  expect tab.texts(css(".stamp")) == ["Not approved"]
  enter(tab, "Antenna height", "2")
  tab.click(role(:tab, "Bar"))
  expect tab.has_text(
    css(".advice"),
    "from 13.4 m up, and has 0.5 m to spare from 14.7 m up. That takes a taller mast.",
  )
}

test "a height that the cable can't reach isn't offered until a longer one is picked" {
  var plan = staged_plan(520)
  plan.office.set_cable(:bootlace)
  plan.office.set_ground_run(32)
  tab = open_plan(plan)
  expect tab.texts(css(".advice")) == [
    "With the bar as it is, the oval is clear every day from 6.4 m up, and has 0.5 m to spare from 7.5 m up. That takes a longer cable.",
  ]
  expect not tab.is_visible("Use that height")

  pick(tab, "Cable", "Mudlark armoured cable")
  tab.click("Use that height")
  expect saved_plan(tab).office.height == 750 and tab.texts(css(".stamp")) == ["Approved"]
  expect tab.texts(css("[data-rigging=office] dd"))[3] == "42 m"
  expect tab.has_text(css(".banner"), "with 0.5 m to spare") and tab.count(css(".tight")) == 0
}

test "where no height leaves the headroom, the one that clears is offered" {
  var plan = staged_plan(1030)
  plan.office.set_mast(:tower)
  tab = open_plan(plan)
  expect tab.texts(css(".advice")) == [
    "With the bar as it is, no height at this end leaves 0.5 m to spare, but the oval is clear every day from 17.8 m up. Use that height",
  ]
  tab.click("Use that height")
  expect saved_plan(tab).office.height == 1780 and tab.count(css(".tight")) == 1
}

test "where no height clears, none is offered" {
  expect open_plan(staged_plan(1100)).texts(css(".advice"))
    == ["No height at this end clears the oval, with the bar as it is."]
}

test "an advised height is offered just when it can be had, and otherwise what's short is named" {
  set_time_limit(2m)
  (side, mast) = (each(Side.office, Side.bar), each(Mast.tripod, Mast.pole, Mast.tower))
  (stage, climb_left) = (each(350, 400, 520, 780), each(4, 7, 18))
  var plan = staged_plan(stage)
  plan.rig(side).set_mast(mast)
  plan.rig(side).set_height(200)
  plan.rig(side).set_ground_run(90 - 2 - climb_left)
  tab = open_plan(plan)
  tab.click(role(:tab, side.label))

  advised = tab.texts(css(".advice b")).last() else panic("no height is advised")
  height = (Metres.read(advised.cut(' ').0) else panic("{advised} isn't a height")).units
  (is_mast_short, is_cable_short) = (height > mast.reach, height > climb_left * 100)
  expect tab.has_text(css(".advice"), "a taller mast") == is_mast_short
  expect tab.has_text(css(".advice"), "a longer cable") == is_cable_short
  expect tab.is_visible("Use that height") == not (is_mast_short or is_cable_short)
  if tab.is_visible("Use that height") {
    tab.click("Use that height")
    expect saved_plan(tab).rig(side).height == height and tab.count(css(".fields .alert")) == 0
  }
}
