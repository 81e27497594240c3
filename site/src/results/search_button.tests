import test_tabs { BrowserTab, css, open_tab }
import ../pages {
  enter, enter_slack, find_kit, open_empty_field, open_plan, pick, saved_plan, total_price,
}
import ../rules/examples { Example }
import ../rules/plan { Station }
import ../rules/samples {
  flat_plan, hill, hill_with, modest_plan, relayed_hill, rig_of, staged_plan, thing,
}

with test_tabs

test "the cheapest kit mends the example, and asking twice changes nothing more" {
  tab = open_tab("/")
  expect find_kit(tab) == "Both ends are refitted, for £565 in all."
  expect tab.texts(css(".stamp")) == ["Approved"]
  expect tab.texts(css("[data-end] .height")) == ["6.0 m", "12.0 m"]
  expect find_kit(tab)
    == "Nothing cheaper was found with 0.5 m to spare, so your kit stays as it is."
  tab.click("Undo")
  expect tab.texts(css(".stamp")) == ["Not approved"]
}

test "a kit that works only on the day that's showing is replaced, even by a dearer one" {
  var plan = flat_plan()
  plan.field.add(thing(:wheel, 90, 1300, 2).leaving(2))
  tab = open_plan(plan)
  tab.click("Find the cheapest kit")
  expect tab.texts(css(".stamp")) == ["Approved"] and saved_plan(tab).price() > plan.price()
  expect tab.has_text(css(".toast"), "refitted") and not tab.has_text(css(".toast"), "headroom")
}

test "the search leaves the headroom over a truck that's there for one day" {
  tab = open_plan(Example.ridge.plan())
  expect find_kit(tab) == "Both ends are refitted, for £495 in all."
  fitted = saved_plan(tab)
  expect assess(fitted).days.all(report => report.works and report.clearance.room >= 50)
  expect find_kit(tab)
    == "Nothing cheaper was found with 0.5 m to spare, so your kit stays as it is."
  expect saved_plan(tab) == fitted
}

test "a tight kit gives way to a dearer one, which is said to be for the headroom" {
  var plan = staged_plan(450)
  plan.office = rig_of(:wren, :coaster, :tripod, 350, :bootlace, 10)
  plan.bar = rig_of(:wren, :coaster, :pole, 800, :bootlace, 10)
  tab = open_plan(plan)
  warning = "Tight: Main stage leaves only 0.05 m on Friday."
  expect total_price(tab) == "£323" and tab.texts(css(".tight")) == [warning]
  expect find_kit(tab)
    == "Both ends are refitted, for £358 in all. The extra £35 is for the headroom, to leave 0.5 m to spare."
  expect total_price(tab) == "£358" and tab.count(css(".tight")) == 0
  tab.click("Undo")
  expect saved_plan(tab) == plan and tab.texts(css(".tight")) == [warning]
}

test "a refit that's cheaper than an approved kit has no extra to explain" {
  tab = open_plan(staged_plan(each(450, 454)))
  said = find_kit(tab)
  expect said == "Both ends are refitted, for £{saved_plan(tab).price()} in all."
  expect saved_plan(tab).price() < flat_plan().price() and tab.count(css(".tight")) == 0
}

test "where every kit is tight, the cheapest is fitted, and the page says so each time" {
  tab = open_plan(staged_plan(1750))
  expect find_kit(tab)
    == "Both ends are refitted, for £1,710 in all. No kit leaves 0.5 m to spare here."
  expect tab.texts(css(".stamp")) == ["Approved"] and tab.count(css(".tight")) == 1
  fitted = saved_plan(tab)
  expect find_kit(tab)
    == "No kit leaves 0.5 m to spare, and nothing cheaper was found, so your kit stays as it is."

  // Between two tight kits, the cheaper wins.
  pick(tab, "Cable", "Glowworm fibre cable")
  expect find_kit(tab)
    == "Both ends are refitted, for £1,710 in all. No kit leaves 0.5 m to spare here."
  expect saved_plan(tab) == fitted
}

test "no kit is found for a stage that's 10 cm taller than a tight kit clears" {
  tab = open_plan(staged_plan(1760))
  expect find_kit(tab).starts_with("No kit in the catalog works here.")
  expect saved_plan(tab) == staged_plan(1760)
}

test "the search refits all three masts around a crowd that both of the relay's radios hear" {
  tab = open_plan(hill_with(:crowd, 210, 250, 250, (2, none)))
  expect tab.texts(css(".speeds"))
    == List<Text>.filled(2, "→ 50 ← 50 Mbit/s") + List<Text>.filled(3, "→ 5 ← 5 Mbit/s")
  expect tab.texts(css(".day.failing .day-name"))
    == ["Friday fails", "Saturday fails", "Sunday fails"]
  expect find_kit(tab) == "All three masts are refitted, for £607 in all."
  expect tab.texts(css(".stamp")) == ["Approved"] and tab.count(css(".tight")) == 0
  expect saved_plan(tab).relay?.position == 200
  expect find_kit(tab)
    == "Nothing cheaper was found with 0.5 m to spare, so your kit stays as it is."
}

test "the search prices its kit with the slack, and keeps it" {
  (plan, slack, price) = each(
    (modest_plan(), 5, "£234"),
    (modest_plan(), 2, "£228"),
    (relayed_hill(), 5, "£462"),
    (relayed_hill(), 2, "£450"),
  )
  tab = open_plan(plan)
  enter_slack(tab, slack)
  tab.click("Find the cheapest kit")
  expect total_price(tab) == price and tab.value("Slack on each cable") == "{slack}"
}

test "the page says when no kit can work" {
  var plan = flat_plan()
  plan.field.add(thing(:wheel, 90, 2500, 2))
  tab = open_plan(plan)
  tab.click("Find the cheapest kit")
  expect tab.has_text(css(".toast"), "No kit in the catalog works here.")
    and saved_plan(tab) == plan
}

test "when no kit works, the search gives the first reason, and changes nothing" {
  (plan, reason) = each(
    (hill_with(:truck, 184, 200, 300, (3, 3)), "Truck covers the relay. Move one or the other."),
    (hill(), "No masts can clear what's in the way. Move it, or add a relay."),
    (
      hill_with(:trees, 290, 310, 3000, (4, none)),
      "No masts can clear what's in the way. Move it, or try moving the relay.",
    ),
    (
      Plan { ..relayed_hill(), need: 451 },
      "No kit that clears is fast enough. Ask for less speed.",
    ),
    (Plan { ..flat_plan(), need: 901 }, "No kit that clears is fast enough. Ask for less speed."),
  )
  tab = open_plan(plan)
  expect find_kit(tab) == "No kit in the catalog works here. {reason}"
  expect saved_plan(tab) == plan and tab.is_disabled("Undo")
}

// The office's socket is 232 m away, with 14 m of slack, and there's a stage 10 m from its mast.
fn open_far_socket() -> BrowserTab {
  tab = open_empty_field()
  pick(tab, "Cable", "Glowworm fibre cable")
  enter(tab, "Socket to mast", "232")
  enter_slack(tab, 14)
  tab.click("Add Stage")
  enter(tab, "From office", "10")
  tab
}

test "the search blames the cable where less slack would do" {
  tab = open_far_socket()
  before = saved_plan(tab)
  expect find_kit(tab)
    == "No kit in the catalog works here. The cable is too short. With 14 m of slack, even the longest can't climb to 18 m at the office (socket 232 m away). Try less slack or a nearer socket."
  expect saved_plan(tab) == before
  enter_slack(tab, 2)
  expect find_kit(tab).starts_with("Both ends are refitted, for £1,174 in all.")
}

test "the search blames the masts, and not a far socket, where no cable would help" {
  tab = open_far_socket()
  enter(tab, "Height", "30")
  expect find_kit(tab)
    == "No kit in the catalog works here. No masts can clear what's in the way. Move it, or add a relay."
}

test "each mast that the longest cable can't climb to the top is named, and no other" {
  (office, bar, named) = each(
    (230, 230, "the relay (socket 240 m away)"),
    (
      231,
      235,
      "the office (socket 231 m away) or the relay (socket 240 m away) or the bar (socket 235 m away)",
    ),
  )
  var plan = hill_with(:trees, 201, 205, 1200, (0, none))
  for (station, metres) in [
    (Station.end(:office), office),
    (Station.relay, 240),
    (Station.end(:bar), bar),
  ] {
    plan.rig_at(station).set_cable(:glowworm)
    plan.rig_at(station).set_ground_run(metres)
  }

  expect find_kit(open_plan(plan))
    == "No kit in the catalog works here. The cable is too short. With 2 m of slack, even the longest can't climb to 18 m at {named}. Try less slack or a nearer socket."
}
