import test_tabs { BrowserTab, css, open_blank_tab, open_tab, role }
import ./pages {
  enter, enter_slack, open_empty_field, open_plan, saved_plan, start_from, toast_texts,
}
import ./rules/examples { Example }
import ./rules/plan { Station }
import ./rules/samples { flat_plan, lopsided_plan, relayed_hill }

with test_tabs

fn open_file(tab: BrowserTab, text: [u8]) {
  tab.add_file("plan.json", "application/json", text)
  tab.type(css("input[type=file]"), "plan.json")
}

// The page says that it can't use the file, and keeps the plan that it had.
fn expect_turned_away(tab: BrowserTab, text: Str) {
  before = saved_plan(tab)
  open_file(tab, text.bytes)
  expect tab.has_text(css(".toast"), "nothing has changed") and saved_plan(tab) == before
}

test "a saved file opens as the same plan in another browser" {
  tab = open_plan(lopsided_plan())
  tab.click("Save to a file")
  file = tab.downloads()[0]
  expect file.name == "Office to Test bar.json"
  other = open_tab("/", browser: "laptop")
  open_file(other, file.body)
  expect saved_plan(other) == lopsided_plan()
}

test "a plan whose bar has a blank name is called Office to the bar, and so is its file" {
  tab = open_empty_field()
  tab.click(role(:tab, "Site"))
  enter(tab, "Name of the bar", "  ")
  tab.click("Save to a file")
  expect tab.is_visible("Office to the bar") and tab.downloads()[0].name == "Office to the bar.json"
}

test "a file of 1,000,000 bytes opens, and one that's a byte longer is turned away" {
  text = json.encode(lopsided_plan())
  tab = open_empty_field()
  open_file(tab, text.pad_end(1_000_001).bytes)
  expect toast_texts(tab)
    == ["That file isn't a plan that this page can use, so nothing has changed."]
  expect saved_plan(tab) == Example.blank.plan()
  open_file(tab, text.pad_end(1_000_000).bytes)
  expect saved_plan(tab) == lopsided_plan()
}

test "a file that's damaged, or whose cable is too long, is turned away" {
  good = json.encode(flat_plan())
  text = each(
    "",
    good[..90],
    good.replace(`"ground_run":10`, `"ground_run":83`),
    good.replace(`"day_count":5`, `"day_count":0`),
  )
  tab = open_plan(lopsided_plan())
  expect_turned_away(tab, text)
}

// A plan's text with one figure changed by hand: first right to a limit, and then just past it.
// `change` has the text before the figure, the figure, and those two new ones.
fn at_and_past(plan: Plan, change: (Str, Int, Int, Int)) -> (Text, Text) {
  (before, figure, at_limit, past_limit) = change
  (good, original) = (json.encode(plan), "{before}{figure}")
  (good.replace(original, "{before}{at_limit}"), good.replace(original, "{before}{past_limit}"))
}

fn at_and_past_a_limit() -> (Text, Text) {
  if each(false, true) { at_and_past_a_relays_limit() } else { at_and_past_a_direct_limit() }
}

fn at_and_past_a_direct_limit() -> (Text, Text) {
  var plan = lopsided_plan()
  plan.field.put(0, plan.field.obstacles[0].leaving(4))
  change = each(
    // An antenna above its mast, at each end, or lower than any can go.
    (`"pole","height":`, 610, 800, 801),
    (`"tripod","height":`, 400, 400, 401),
    (`"tripod","height":`, 400, 200, 199),
    // A cable past its limit, at each end.
    (`"mudlark","ground_run":`, 10, 81, 82),
    (`"glowworm","ground_run":`, 100, 244, 245),
    // An obstacle past the far mast, in three ways, or behind the near one.
    (`"start":`, 160, 180, 181),
    (`"width":`, 20, 40, 41),
    (`"length":`, 200, 180, 179),
    (`"start":`, 160, 0, -1),
    // A last day before the arrival, which would keep the obstacle out of every day's check.
    (`"last_day":`, 4, 3, 2),
    (`"arrives":`, 3, 4, 5),
    // No speed needed, which would approve radios that can't hear each other.
    (`"need":`, 100, 1, 0),
    (`"day_count":`, 5, 14, 15),
  )

  at_and_past(plan, change)
}

fn at_and_past_a_relays_limit() -> (Text, Text) {
  var plan = relayed_hill()
  plan.office = lopsided_plan().bar
  plan.bar = lopsided_plan().bar
  change = each(
    (`"position":`, 200, 380, 381),
    (`"position":`, 200, 20, 19),
    (`"length":`, 400, 220, 219),
    (`"pole","height":`, 600, 800, 801),
    (`"mudlark","ground_run":`, 10, 82, 83),
  )

  at_and_past(plan, change)
}

test "a file that's just past a limit is turned away, and one that's right at it opens" {
  set_time_limit(2m)
  (allowed, broken) = at_and_past_a_limit()
  tab = open_plan(flat_plan())
  expect_turned_away(tab, broken)
  open_file(tab, allowed.bytes)
  expect json.encode(saved_plan(tab)) == allowed
}

test "the plan that's kept in the browser is held to the same limits" {
  set_time_limit(2m)
  (allowed, broken) = at_and_past_a_limit()
  tab = open_blank_tab()
  tab.store(:local, "plan", broken)
  tab.visit("/")
  expect tab.has_text(css(".notice"), "couldn't be read") and tab.is_visible("Office to Cider Barn")
  tab.store(:local, "plan", allowed)
  tab.reload()
  expect tab.count(css(".notice")) == 0 and tab.is_visible("Office to Test bar")
}

test "a file that says nothing of a relay or of slack opens with no relay" {
  rig = `{"radio":"wren","antenna":"tea_tray","mast":"pole","height":600,"cable":"mudlark","ground_run":10}`
  file = concat([
    `{"name":"Test bar","field":{"ground":{"length":200,"levels":[0`,
    ",0".repeat(40),
    `]},"obstacles":[]},"calendar":{"setup_day":"wednesday","day_count":5},"bearing":70,"need":50,`,
    "\"office\":{rig},\"bar\":{rig}\}",
  ])

  tab = open_plan(relayed_hill())
  open_file(tab, file)
  expect saved_plan(tab) == flat_plan() and saved_plan(tab).relay is none
}

test "the slack outlasts a reload and a file, an example has 2 m, and Undo brings it back" {
  tab = open_plan(each(flat_plan(), relayed_hill()))
  enter_slack(tab, 5)
  tab.reload()
  tab.click("Save to a file")
  other = open_tab("/", browser: "laptop")
  open_file(other, tab.downloads()[0].body)
  other.click(role(:tab, "Site"))
  expect other.value("Slack on each cable") == "5" and saved_plan(other) == saved_plan(tab)
  start_from(other, "An empty field")
  expect other.value("Slack on each cable") == "2"
  other.click("Undo")
  expect other.value("Slack on each cable") == "5"
}

test "a saved plan that gives no slack has 2 m, with or without a relay" {
  plan = each(flat_plan(), relayed_hill())
  older = json.encode(plan).replace(`,"slack":2`, "")
  expect not older.contains("slack")
  var open = lopsided_plan()
  open.set_slack(5)
  tab = open_plan(open)
  open_file(tab, older.bytes)
  expect saved_plan(tab) == plan and saved_plan(tab).slack() == 2
  tab.store(:local, "plan", older)
  tab.reload()
  expect tab.count(css(".notice")) == 0 and tab.has_text(css(".legend"), "2 m slack")
}

test "a file is turned away if its slack is out of range, or takes a cable past its limit" {
  (ground_run, at_limit, past_limit) = each((10, 1, 0), (10, 15, 16), (79, 5, 6), (83, 1, 2))
  good = json.encode(flat_plan()).replace(`"ground_run":10`, "\"ground_run\":{ground_run}")
  tab = open_plan(lopsided_plan())
  expect_turned_away(tab, good.replace(`"slack":2`, "\"slack\":{past_limit}"))
  open_file(tab, good.replace(`"slack":2`, "\"slack\":{at_limit}").bytes)
  expect saved_plan(tab).slack() == at_limit
}

test "a file in which one mast has a slack of its own is turned away" {
  station = each(Station.end(:office), Station.relay, Station.end(:bar))
  var plan = relayed_hill()
  plan.rig_at(station).set_ground_run(11)
  tab = open_plan(flat_plan())
  expect_turned_away(tab, json.encode(plan).replace(`11,"slack":2`, `11,"slack":3`))
}

test "an example opens on the day that fails, and Undo brings the old plan back" {
  tab = open_plan(flat_plan())
  start_from(tab, "One truck, for one day")
  expect tab.texts(css(".today")) == ["Saturday"] and tab.is_visible("Office to Hilltop Arms")
  tab.click(css("[data-day='4']"))
  expect tab.texts(css(".caption.absent text")) == ["Ice delivery", "gone"]
  tab.click("Undo")
  expect saved_plan(tab) == flat_plan()
}

test "opening the plan that's already open says so, and is no step for Undo" {
  tab = open_tab("/")
  for _ in 0..2 { start_from(tab, "An empty field") }
  expect toast_texts(tab).has("That plan is already open.")
  tab.click("Undo")
  expect tab.is_visible("Office to Cider Barn") and tab.is_disabled("Undo")
}

test "the page says when what was saved can't be read" {
  tab = open_blank_tab()
  tab.store(:local, "plan", "[")
  tab.visit("/")
  expect tab.has_text(css(".notice"), "couldn't be read")
}
