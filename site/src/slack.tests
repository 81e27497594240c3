import test_tabs { BrowserTab, css, role }
import ./pages { enter, open_plan, saved_plan }
import ./rules/plan { Plan, Station }
import ./rules/samples { flat_plan, hill, relayed_hill, staged_plan }

with test_tabs

const slack_field = "Slack on each cable"

fn flat_site() -> Plan { Plan { ..flat_plan(), need: 25 } }

fn set_slack(tab: BrowserTab, metres: Int) {
  tab.click(role(:tab, "Site"))
  enter(tab, slack_field, "{metres}")
}

fn total(tab: BrowserTab) -> Text { tab.texts(css("#kit header b"))[0] }

fn kit_row(tab: BrowserTab, part: Str) -> Text {
  tab.texts(css("#kit tbody tr")).first_where(row => row.starts_with(part)) else panic("no {part}")
}

test "more slack is more cable and nothing else, and is one step for Undo" {
  tab = open_plan(flat_site())
  tab.click(role(:tab, "Site"))
  expect tab.value(slack_field) == "2" and total(tab) == "£442"
  set_slack(tab, 5)
  expect kit_row(tab, "Mudlark") == "Mudlark armoured cable 21 m 21 m 42 m £84"
  expect kit_row(tab, "Cable strap") == "Cable strap One for each metre of climb 6 6 12 £12"
  expect total(tab) == "£454" and tab.texts(css(".stamp")) == ["Approved"]
  expect tab.texts(css(".speed")) == ["To bar: 100 Mbit/s", "To office: 100 Mbit/s"]
  expect tab.has_text(css(".banner"), "with 5.03 m to spare")
  tab.click("Undo")
  expect tab.value(slack_field) == "2" and total(tab) == "£442" and tab.is_disabled("Undo")
}

test "the slack can be from 1 to 15 m, and the field gives that range for any other" {
  (slack, run, price, outside) = each((1, 17, "£438", 0), (15, 31, "£494", 16))
  tab = open_plan(flat_site())
  set_slack(tab, slack)
  expect kit_row(tab, "Mudlark").contains("cable {run} m {run} m") and total(tab) == price
  before = saved_plan(tab)
  set_slack(tab, outside)
  expect tab.is_visible("Enter 1 to 15.") and tab.value(slack_field) == "{slack}"
  expect saved_plan(tab) == before
}

test "each card says how much of a cable is slack, on screen and in print" {
  plan = each(flat_site(), relayed_hill())
  tab = open_plan(plan)
  set_slack(tab, 5)
  tab.set_printing(each(false, true))
  for side in ["office", "bar"] {
    expect card(tab, side)[6..10] == ["Cable to cut", "21 m", "Of which slack", "5 m"]
  }

  if plan.relay is not none {
    expect card(tab, "relay")[2..6] == ["Cables to cut", "2 × 21 m", "Of which slack", "5 m each"]
  }
}

// Each label on a rigging card, and then its figure.
fn card(tab: BrowserTab, station: Str) -> List<Text> {
  tab.texts(css("[data-rigging={station}] dl > *"))
}

test "each run's breakdown has the slack" {
  tab = open_plan(flat_site())
  set_slack(tab, 5)
  tab.click(role(:tab, "Office"))
  enter(tab, "Antenna height", "6.1")
  expect tab.texts(css(".cable-run p"))
    == ["Cable run: 22 m of 90 m allowed", "10 m ground 7 m climb 5 m slack"]
  tab.click(role(:tab, "Bar"))
  expect tab.texts(css(".cable-run p"))
    == ["Cable run: 21 m of 90 m allowed", "10 m ground 6 m climb 5 m slack"]
  expect total(tab) == "£465"
}

test "a relay that's added later gets the slack too" {
  tab = open_plan(hill())
  set_slack(tab, 5)
  tab.click(role(:tab, "Relay"))
  tab.click("Add a relay")
  expect tab.texts(css(".cable-run p"))
    == ["Each cable run: 21 m of 90 m allowed", "10 m ground 6 m climb 5 m slack"]
  expect kit_row(tab, "Mudlark") == "Mudlark armoured cable 21 m 42 m 21 m 84 m £168"
  expect tab.texts(css("#kit header p")) == ["Office £227 + relay £377 + bar £227 = £831"]
  added_later = saved_plan(tab)
  other = open_plan(relayed_hill())
  set_slack(other, 5)
  expect saved_plan(other) == added_later
}

test "the search prices its kit with the slack, and keeps it" {
  (plan, slack, price) = each(
    (flat_site(), 5, "£234"),
    (flat_site(), 2, "£228"),
    (relayed_hill(), 5, "£462"),
    (relayed_hill(), 2, "£450"),
  )
  tab = open_plan(plan)
  set_slack(tab, slack)
  tab.click("Find the cheapest kit")
  expect total(tab) == price and tab.value(slack_field) == "{slack}"
}

test "a slack that would take a cable past its limit is refused, and the reason names the mast" {
  (station, place) =
    each((Station.end(:office), "office"), (Station.relay, "relay"), (Station.end(:bar), "bar"))
  var plan = relayed_hill()
  plan.rig_at(station).set_cable(:bootlace)
  plan.rig_at(station).set_ground_run(30)
  tab = open_plan(plan)
  set_slack(tab, 5)
  expect tab.texts(css(".fields .alert")) == [
    "That's too much slack at the {place}. With the climb, that takes 41 m of cable, and Bootlace light is limited to 40 m. Mudlark armoured can go that far.",
  ]
  expect tab.value(slack_field) == "2" and saved_plan(tab) == plan and tab.is_disabled("Undo")
  set_slack(tab, 4)
  expect tab.count(css(".fields .alert")) == 0 and saved_plan(tab).slack() == 4

  // The reason goes once the plan that it's about has changed.
  set_slack(tab, 5)
  tab.click("Undo")
  expect tab.count(css(".fields .alert")) == 0
}

test "the slack counts towards the limit when the antenna is raised, or a height is advised" {
  var plan = staged_plan(600)
  plan.office.set_mast(:tower)
  plan.office.set_ground_run(78)
  tab = open_plan(plan)
  expect tab.is_visible("Use that height")
  set_slack(tab, 5)
  tab.click(role(:tab, "Office"))
  expect tab.has_text(css(".advice"), "That takes a longer cable.")
  enter(tab, "Antenna height", "7.1")
  expect tab.has_text(css(".fields .alert"), "that takes 91 m of cable")
}
