import test_tabs { BrowserTab, css, role }
import ../pages { enter, enter_slack, kit_row, open_plan, pick, saved_plan, total_price }
import ../rules/plan { Plan }
import ../rules/samples { hill, hill_with, relayed_hill, thing }

with test_tabs

fn open_relay(plan: Plan) -> BrowserTab {
  tab = open_plan(plan)
  tab.click(role(:tab, "Relay"))
  tab
}

test "a relay is added on the hilltop, and removing it leaves the plan as it was" {
  tab = open_relay(hill())
  tab.click("Add a relay")
  expect tab.value("From office") == "200" and tab.texts(css(".stamp")) == ["Approved"]
  expect tab.texts(css(".findings p")) == [
    "It works both ways on all 5 days, at 50 Mbit/s or more, with 5.03 m to spare under the ovals.",
  ]
  expect tab.texts(css(".speed")) == ["To bar: 50 Mbit/s", "To office: 50 Mbit/s"]
  expect tab.texts(css("#kit header p")) == ["Office £221 + relay £365 + bar £221 = £807"]
  expect tab.texts(css("[data-rigging] dd")) == [
    "6.0 m", "070° E", "5.1° up", "18 m", "2 m", "50 Mbit/s",
    "6.0 m", "250° W", "5.1° up", "18 m", "2 m", "50 Mbit/s",
    "6.0 m", "2 × 18 m", "2 m each", "250° W", "5.1° down", "070° E", "5.1° down",
  ]
  tab.click("Remove the relay")
  expect saved_plan(tab) == hill()
  expect tab.texts(css("#kit header p")) == ["Office £221 + bar £221 = £442"]
  tab.press("ctrl+z")
  expect saved_plan(tab) == relayed_hill()
  tab.press("ctrl+z")
  expect saved_plan(tab) == hill() and tab.is_visible("Add a relay")
}

test "a relay that's added after the slack is changed gets that slack" {
  tab = open_plan(hill())
  enter_slack(tab, 5)
  tab.click(role(:tab, "Relay"))
  tab.click("Add a relay")
  expect tab.texts(css(".cable-run p"))
    == ["Each cable run: 21 m of 90 m allowed", "10 m ground 6 m climb 5 m slack"]
  expect kit_row(tab, "Mudlark") == "Mudlark armoured cable 21 m 42 m 21 m 84 m £168"
  expect tab.texts(css("#kit header p")) == ["Office £227 + relay £377 + bar £227 = £831"]
  added_later = saved_plan(tab)
  other = open_plan(relayed_hill())
  enter_slack(other, 5)
  expect saved_plan(other) == added_later
}

test "a hop needs one band, and hops on different bands don't take turns" {
  tab = open_relay(relayed_hill())
  pick(tab, "Radio facing the bar", "Rook 2 radio")
  expect tab.texts(css(".speed")) == ["To bar: No link", "To office: No link"]
  expect tab.texts(css(".findings p")) == [
    "It fails on 5 of 5 days, first on Wednesday. The relay is on 2.4 GHz and the bar is on 5.8 GHz, so they can't hear each other on the bar's hop.",
  ]
  tab.click(role(:tab, "Bar"))
  pick(tab, "Radio", "Rook 2 radio")
  expect tab.texts(css(".speed")) == ["To bar: 100 Mbit/s", "To office: 100 Mbit/s"]
  expect tab.has_text(css(".approved"), "with 4.5 m to spare")
  expect total_price(tab) == "£827"
}

test "each side's picker changes that side alone" {
  tab = open_relay(relayed_hill())
  pick(tab, "Antenna facing the office", "Cymbal dish")
  pick(tab, "Antenna facing the bar", "Coaster patch")
  pick(tab, "Radio facing the office", "Kestrel 5 radio")
  expect tab.texts(css("[data-facing] p")) == ["Kestrel 5, Cymbal dish", "Wren 5, Coaster patch"]
}

test "the relay's cables include the climb, and are held to their limit" {
  tab = open_relay(relayed_hill())
  enter(tab, "Antenna height", "6.1")
  pick(tab, "Cable", "Bootlace light cable")
  enter(tab, "Socket to mast", "31")
  expect tab.texts(css("[data-rigging=relay] dd"))[..2] == ["6.1 m", "2 × 40 m"]
  expect tab.has_text(css("#kit header"), "relay £383")
  expect tab.texts(css(".cable-run p"))[0] == "Each cable run: 40 m of 40 m allowed"
  before = saved_plan(tab)
  for (field, text) in [("Socket to mast", "32"), ("Antenna height", "7.1")] {
    enter(tab, field, text)
    expect tab.has_text(css(".fields .alert"), "takes 41 m of cable") and saved_plan(tab) == before
  }

  enter(tab, "Antenna height", "8.1")
  expect tab.has_text(css(".fields .alert"), "stops at 8.0 m") and saved_plan(tab) == before
}

test "a relay that's added again keeps off the truck that covered it" {
  tab = open_relay(hill_with(:truck, 184, 200, 300, (3, 3)))
  expect tab.texts(css(".day.failing .day-name")) == ["Saturday fails"]
  tab.click("Remove the relay")
  tab.click("Add a relay")
  expect tab.value("From office") == "201"
}

test "the relay's place can be typed, 20 m or more from each end" {
  tab = open_relay(relayed_hill())
  for (typed, position) in [(20, 20), (19, 20), (380, 380), (381, 380)] {
    enter(tab, "From office", "{typed}")
    expect saved_plan(tab).relay?.position == position
    expect tab.is_visible("Enter 20 to 380.") == (typed != position)
  }
}

test "changing the length back restores the relay's place, and keeps the kit that it was given meanwhile" {
  tab = open_relay(relayed_hill())
  enter(tab, "From office", "30")
  tab.click(role(:tab, "Site"))
  enter(tab, "Mast to mast", "200")
  tab.click(role(:tab, "Relay"))
  enter(tab, "Antenna height", "7")
  tab.click(role(:tab, "Site"))
  enter(tab, "Mast to mast", "400")
  tab.reload()
  tab.click(role(:tab, "Relay"))
  expect (tab.value("From office"), tab.value("Antenna height")) == ("30", "7.00")
}

test "each mast gets its own advice for a marquee on the bar's hop" {
  tab = open_relay(hill_with(:marquee, 250, 270, 300, (1, none)))
  expect tab.texts(css(".stamp")) == ["Approved"]
  expect tab.texts(css(".tight")) == ["Tight: Marquee leaves only 0.27 m on Thursday."]
  advice = ["Office", "Bar", "Relay"].flat_map(panel => {
    tab.click(role(:tab, panel))
    tab.texts(css(".advice"))
  })

  expect advice == [
    "With the relay as it is, the oval is clear every day from 2.0 m up, and has 0.5 m to spare from 2.0 m up. Use that height",
    "With the relay as it is, the oval is clear every day from 5.3 m up, and has 0.5 m to spare from 6.7 m up. Use that height",
    "With the ends as they are, each oval is clear every day from 5.6 m up, and has 0.5 m to spare from 6.4 m up. Use that height",
  ]
  tab.click("Use that height")
  expect tab.value("Antenna height") == "6.40" and tab.count(css(".tight")) == 0
}

test "the relay's advice says when no height will do" {
  var plan = relayed_hill()
  plan.field.add(thing(:trees, 20, 1200, 0))
  expect open_relay(plan).texts(css(".advice"))
    == ["No height at the relay clears both ovals, with the ends as they are."]
}

test "another tab can take the relay away while its panel is open" {
  tab = open_relay(relayed_hill())
  tab.type("Antenna height", "7")
  other = open_plan(hill())
  expect tab.is_visible("Add a relay") and saved_plan(other) == hill()
}
