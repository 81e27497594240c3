import test_tabs { css, role }
import ../pages { enter, enter_slack, open_empty_field, open_plan, pick, saved_plan, total_price }
import ../rules/samples { flat_plan, modest_plan, staged_plan }

with test_tabs

test "each part that's picked shows its own limits" {
  expect open_plan(flat_plan()).texts(css(".picker small")) == [
    "5.8 GHz · 8 dBm · up to 200 Mbit/s",
    "Gains 15 dB at 5.8 GHz",
    "Reaches 8.0 m",
    "Runs of up to 90 m · 1000 Mbit/s",
  ]
}

test "a climb that would take the cable past its limit is refused, with the reason" {
  tab = open_plan(flat_plan())
  pick(tab, "Cable", "Bootlace light cable")
  enter(tab, "Socket to mast", "32")
  expect tab.texts(css(".cable-run p"))
    == ["Cable run: 40 m of 40 m allowed", "32 m ground 6 m climb 2 m slack"]
  enter(tab, "Antenna height", "6.1")
  expect tab.texts(css(".fields .alert")) == [
    "With the climb, that takes 41 m of cable, and Bootlace light is limited to 40 m. Mudlark armoured can go that far.",
  ]
  expect tab.value("Antenna height") == "6.00"

  pick(tab, "Cable", "Mudlark armoured cable")
  enter(tab, "Antenna height", "6.15")
  expect tab.count(css(".fields .alert")) == 0 and saved_plan(tab).office.height == 615
  expect tab.texts(css(".legend")) == ["32 m ground 7 m climb 2 m slack"]
  pick(tab, "Cable", "Bootlace light cable")
  expect tab.count(css(".fields .alert")) == 1 and saved_plan(tab).office.cable == :mudlark
}

test "a height that can't be had changes nothing" {
  tab = open_plan(flat_plan())
  enter(tab, "Antenna height", "9")
  expect tab.is_visible("The Maypole guyed mast stops at 8.0 m. Pick a taller mast to go higher.")
  enter(tab, "Antenna height", "-3")
  expect tab.is_visible("Enter 2.00 to 18.00.")
  enter(tab, "Antenna height", "")
  enter(tab, "Socket to mast", "251")
  expect tab.is_visible("Enter 0 to 250.")
  expect saved_plan(tab) == flat_plan() and tab.is_disabled("Undo")
  expect tab.value("Antenna height") == "6.00" and tab.value("Socket to mast") == "10"
}

test "a socket can be as far off as the longest cable reaches, and no further" {
  tab = open_empty_field()
  pick(tab, "Cable", "Glowworm fibre cable")
  enter(tab, "Socket to mast", "245")
  expect tab.texts(css(".fields .alert")) == [
    "With the climb, that takes 251 m of cable, and Glowworm fibre is limited to 250 m. No cable can go that far.",
  ]
  enter(tab, "Socket to mast", "244")
  expect tab.texts(css("[data-rigging=office] dd"))[3] == "250 m" and total_price(tab) == "£1,097"
}

test "an antenna can be at the top of the tallest mast, and no higher" {
  tab = open_empty_field()
  pick(tab, "Mast", "Giraffe trailer tower")
  enter(tab, "Antenna height", "18.01")
  expect tab.texts(css(".fields [role=alert]")) == ["Enter 2.00 to 18.00."]
  enter(tab, "Antenna height", "18")
  expect tab.texts(css("[data-rigging=office] dd"))[..4]
    == ["18.0 m", "070° E", "4.0° down", "30 m"]
  expect total_price(tab) == "£784"
}

test "each run's breakdown has the slack" {
  tab = open_plan(modest_plan())
  enter_slack(tab, 5)
  tab.click(role(:tab, "Office"))
  enter(tab, "Antenna height", "6.1")
  expect tab.texts(css(".cable-run p"))
    == ["Cable run: 22 m of 90 m allowed", "10 m ground 7 m climb 5 m slack"]
  tab.click(role(:tab, "Bar"))
  expect tab.texts(css(".cable-run p"))
    == ["Cable run: 21 m of 90 m allowed", "10 m ground 6 m climb 5 m slack"]
  expect total_price(tab) == "£465"
}

test "the slack counts towards the limit when the antenna is raised, or a height is advised" {
  var plan = staged_plan(600)
  plan.office.set_mast(:tower)
  plan.office.set_ground_run(78)
  tab = open_plan(plan)
  expect tab.is_visible("Use that height")
  enter_slack(tab, 5)
  tab.click(role(:tab, "Office"))
  expect tab.has_text(css(".advice"), "That takes a longer cable.")
  enter(tab, "Antenna height", "7.1")
  expect tab.has_text(css(".fields .alert"), "that takes 91 m of cable")
}
