import test_tabs { BrowserTab, css, open_tab, role }
import ./pages { enter, open_empty_field, open_plan, saved_plan }
import ./rules/kit
import ./rules/obstacle { Kind }
import ./rules/plan { Plan, Station }
import ./rules/samples { awkward_site, flat_plan, relayed_hill, rig_of, thing }
import ./rules/search
import ./rules/verdict { assess }

with test_tabs

test "the first visit draws an example" {
  tab = open_tab("/")
  expect tab.texts(css("[data-end] .height")) == ["6.0 m", "5.5 m"]
}

test "the full field has every obstacle, and the tightest point is marked" {
  tab = open_tab("/")
  expect tab.texts(css(".caption:not(.absent) .name"))
    == ["Orchard", "Sound truck", "Main stage", "Crowd"]

  // The stage's roof is at 1.89 + 6.8 m. At its far end, the line of sight is at 7.74 m, and the
  // oval's radius is 0.95 m.
  expect tab.texts(css(".tightest text")) == ["1.9 m too high"]
}

test "the link works on setup day, and fails once the stage is up" {
  tab = open_tab("/")
  expect tab.texts(css(".stamp")) == ["Not approved"]
  expect tab.texts(css(".banner p")) == [
    "It fails on 3 of 5 days, first on Friday. Main stage is 1.9 m too high for the oval to clear.",
  ]
  expect tab.texts(css(".day-name"))
    == ["Wednesday works", "Thursday works", "Friday fails", "Saturday fails", "Sunday fails"]

  // The Kestrel's signal has a margin of 36 dB at the Wren, and the Wren's has 26 dB coming back.
  expect tab.texts(css(".speeds"))[1..3] == ["→ 200 ← 150 Mbit/s", "→ 0 ← 0 Mbit/s"]
  expect tab.texts(css(".speed")) == ["To bar: No link", "To office: No link"]
  expect tab.count(css(".beam.blocked")) == 1 and tab.count(css(".small-oval.blocked")) == 3
}

test "each day's picture has just what's there on that day" {
  tab = open_tab("/")
  expect List.filled_by(5, day => tab.count(css("[data-day='{day}'] [data-kind]")))
    == [1, 2, 3, 4, 4]
  tab.click(css("[data-day='0']"))
  expect tab.texts(css(".caption:not(.absent) .name")) == ["Orchard"]
  expect tab.texts(css(".caption .when")) == ["from Thu", "from Fri", "from Sat"]
  expect tab.texts(css(".speed")) == ["To bar: 200 Mbit/s", "To office: 150 Mbit/s"]
  expect tab.count(css(".beam.blocked")) == 0
}

test "a change can be undone and redone, and outlasts a reload" {
  tab = open_tab("/")
  enter(tab, "Antenna height", "7")
  tab.click("Undo")
  expect tab.value("Antenna height") == "6.00" and tab.is_disabled("Undo")
  tab.press("ctrl+shift+z")
  tab.reload()
  expect tab.value("Antenna height") == "7.00"
}

test "Undo keeps the last 200 steps" {
  set_time_limit(3m)
  tab = open_empty_field()
  tab.click(role(:tab, "Site"))
  for length in 201..=405 { enter(tab, "Mast to mast", "{length}") }
  var steps = 0
  while not tab.is_disabled("Undo") {
    tab.click("Undo")
    steps += 1
  }

  expect steps == 200 and tab.value("Mast to mast") == "205"
}

test "two tabs share the plan, and neither undoes the other's work" {
  (first, second) = (open_tab("/"), open_tab("/"))
  enter(first, "Antenna height", "7")
  first.type("Antenna height", "7.5")
  enter(second, "Socket to mast", "30")
  expect first.value("Socket to mast") == "30" and first.is_disabled("Undo")
  first.press("enter")
  expect (saved_plan(second).office.height, saved_plan(second).office.ground_run) == (750, 30)
}

test "the page goes on working when its storage is full" {
  tab = open_tab("/")
  tab.set_storage_full(true)
  enter(tab, "Antenna height", "7")
  expect tab.texts(css("[data-end] .height")) == ["7.0 m", "5.5 m"]
}

test "every panel fits a phone" {
  tab = open_tab("/")
  tab.resize(360, 740)
  for panel in ["Site", "Obstacles", "Office"] {
    tab.click(role(:tab, panel))
    expect not tab.overflows_horizontally(css("html"))
  }

  expect tab.attribute(css("#side-view"), "viewBox") == "0 0 520 420"
}

test "a relay's panel, card and column fit a phone, even with the longest figures" {
  var plan = relayed_hill()
  for station in [Station.end(:office), :relay, :end(:bar)] {
    plan.rig_at(station) = rig_of(:swift, :cymbal, :tower, 1800, :glowworm, 230)
  }

  tab = open_plan(plan)
  tab.resize(360, 740)
  tab.click(role(:tab, "Relay"))
  expect not tab.overflows_horizontally(css("html"))
  expect not tab.overflows_horizontally(css(".sidebar [role=tablist]"))
  (card, table) = (tab.bounding_box(css("#kit")), tab.bounding_box(css("#kit table")))
  expect table.x + table.width <= card.x + card.width
}

test "any plan can be shown, and is stamped as the rules judge it" (plan: Plan) {
  set_time_limit(5m)
  tab = open_plan(plan)
  for panel in ["Site", "Obstacles", "Relay", "Bar"] { tab.click(role(:tab, panel)) }
  expect (tab.texts(css(".stamp")) == ["Approved"]) == assess(plan).is_approved()
  expect tab.count(css("#speeds tbody tr")) == plan.calendar.day_count
  expect tab.count(css(".thing")) == plan.field.obstacles.size
}

// A generated plan is seldom approved, so these are tried both before and after a refit.
test "the page shows the rules' own figures, for each day and each end" {
  set_time_limit(2m)
  plan = awkward_site(u8(each(0..16)))
  tab = open_plan(plan)
  expect_figures(tab, plan)
  tab.click("Find the cheapest kit")
  expect saved_plan(tab) == (search.cheapest(plan) else plan)
  expect_figures(tab, saved_plan(tab))
}

fn expect_figures(tab: BrowserTab, plan: Plan) {
  days = assess(plan).days
  expect tab.texts(css(".stamp"))
    == [if days.all(day => day.works) { "Approved" } else { "Not approved" }]
  expect tab.texts(css("#speeds .badge")).map(text => text == "Works") == days.map(day => day.works)
  expect numbers(tab, "#speeds", 3) == days.map(day => day.to_bar)
  expect numbers(tab, "#speeds", 4) == days.map(day => day.to_office)

  lines = kit.kit_list(plan.office, plan.bar, plan.relay)
  expect numbers(tab, "#kit", 2) == lines.map(line => line.office)
  expect numbers(tab, "#kit", 3) == lines.map(line => line.bar)
  expect numbers(tab, "#kit", 4) == lines.map(line => line.office + line.bar)
}

// The numbers down one column of a table, without their units.
fn numbers(tab: BrowserTab, section: Str, column: Int) -> List<Int> {
  tab.texts(css("{section} tbody tr > :nth-child({column})")).map(text => {
    if text is "No link" | "–" { return 0 }
    text.cut(' ').0.to_int() else panic("{text} isn't a number")
  })
}

test "the largest plan can be shown and refitted" {
  set_time_limit(2m)
  var plan = flat_plan()
  plan.field.set_length(1000)
  plan.calendar.day_count = 14
  for index in 0..40 {
    plan.field.add(thing(Kind.all[index % 6], index, 300 + index * 10, index % 14, width: 900))
  }

  // The obstacles reach to 939 m, so that a relay has to stand beyond them.
  if each(false, true) { plan.add_relay() }
  tab = open_plan(plan)
  tab.click("Find the cheapest kit")
  expect tab.texts(css(".stamp")) == ["Approved"]
}

test "random use never breaks the page" {
  set_time_limit(2m)
  open_tab("/").run_random_steps(60)
}

test "random use of a plan with a relay never breaks the page" {
  set_time_limit(2m)
  tab = open_plan(relayed_hill())
  tab.click(role(:tab, "Relay"))
  tab.run_random_steps(60)
}
