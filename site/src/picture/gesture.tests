import json
import random
import test_tabs { BrowserTab, css, open_tab, role, wait }
import ../pages { enter, open_plan, saved_plan }
import ../rules/samples { flat_plan, thing }

with test_tabs

// The flat plan's 200 m are drawn from x = 110 to 890, and its 12 m of height from y = 384 up to 0.
fn x(metres: Int) -> F64 { 110.0 + 3.9 * F64(metres) }

fn y(centimetres: Int) -> F64 { 384.0 - 0.32 * F64(centimetres) }

fn point(tab: BrowserTab, metres: Int, centimetres: Int) {
  tab.point_at(css("#side-view"), x(metres), y(centimetres))
}

fn hold(tab: BrowserTab, from: (Int, Int), to: (Int, Int)) {
  point(tab, from.0, from.1)
  tab.pointer_down()
  point(tab, (from.0 + to.0) / 2, (from.1 + to.1) / 2)
  point(tab, to.0, to.1)
}

fn pull(tab: BrowserTab, from: (Int, Int), to: (Int, Int)) {
  hold(tab, from, to)
  tab.pointer_up()
}

fn with_truck() -> Plan {
  var plan = flat_plan()
  plan.field.add(thing(:truck, 90, 400, 1))
  plan
}

fn saved_truck(tab: BrowserTab) -> (Int, Int, Int) {
  truck = saved_plan(tab).field.obstacles[0]
  (truck.start, truck.end(), truck.height)
}

test "an antenna follows the pointer, and the whole drag is one step" {
  tab = open_plan(flat_plan())
  hold(tab, (200, 600), (190, 730))
  expect tab.texts(css("[data-end] .height")) == ["6.0 m", "7.3 m"]
  expect tab.value("Antenna height") == "7.30"
  tab.pointer_up()
  point(tab, 200, 300)
  expect saved_plan(tab).bar.height == 730
  tab.click("Undo")
  expect saved_plan(tab) == flat_plan() and tab.is_disabled("Undo")
}

test "the verdict follows a drag before it's let go" {
  tab = open_plan(with_truck())
  hold(tab, (200, 600), (200, 250))
  expect tab.texts(css(".stamp")) == ["Not approved"]
  tab.press("escape")
  expect tab.texts(css(".stamp")) == ["Approved"]
}

test "an antenna stops where its mast or its cable runs out" {
  var plan = flat_plan()
  plan.bar.set_ground_run(81)
  tab = open_plan(plan)
  pull(tab, (0, 600), (0, 1100))
  expect tab.is_visible("That's the top of the Maypole guyed mast.")
  pull(tab, (200, 600), (200, 1100))
  expect tab.is_visible("The cable is at its limit of 90 m, counting the climb.")
  expect tab.texts(css("[data-end] .height")) == ["8.0 m", "7.0 m"]
}

fn with_relay() -> Plan {
  var plan = flat_plan()
  plan.add_relay()
  plan
}

test "the relay is dragged along by its mast or its tag, as one step, to 20 m from either end" {
  tab = open_plan(with_relay())
  pull(tab, (100, 200), (63, 300))
  expect tab.value("From office") == "63" and tab.value("Antenna height") == "6.00"
  pull(tab, (68, -50), (-10, -50))
  expect saved_plan(tab).relay?.position == 20
  pull(tab, (20, 200), (210, 200))
  expect saved_plan(tab).relay?.position == 180
  for _ in 0..3 { tab.click("Undo") }
  expect saved_plan(tab) == with_relay() and tab.is_disabled("Undo")
}

test "the relay's antennas are dragged up, as far as its mast and its cables go" {
  tab = open_plan(with_relay())
  pull(tab, (100, 600), (110, 730))
  expect tab.value("From office") == "100" and tab.value("Antenna height") == "7.30"
  pull(tab, (100, 730), (100, 1100))
  expect tab.is_visible("That's the top of the Maypole guyed mast.")
  enter(tab, "Antenna height", "6")
  enter(tab, "Socket to mast", "81")
  pull(tab, (100, 600), (100, 1100))
  expect tab.is_visible("The cable is at its limit of 90 m, counting the climb.")
  expect tab.texts(css("#relay .height")) == ["7.0 m"]
}

test "a relay that's undone while it's held stays gone" {
  tab = open_plan(flat_plan())
  tab.click(role(:tab, "Relay"))
  tab.click("Add a relay")
  hold(tab, (100, each(200, 600)), (70, 700))
  tab.press("ctrl+z")
  point(tab, 30, 200)
  tab.pointer_up()
  expect saved_plan(tab) == flat_plan()
}

test "an obstacle is resized by its handles, and can't be dragged past a mast" {
  tab = open_plan(with_truck())
  pull(tab, (100, 200), (60, 250))
  expect saved_truck(tab) == (50, 70, 400)
  pull(tab, (50, 200), (40, 200))
  pull(tab, (70, 200), (80, 200))
  pull(tab, (60, 400), (60, 550))
  expect saved_truck(tab) == (40, 80, 550)
  pull(tab, (60, 200), (260, 200))
  expect saved_truck(tab) == (160, 200, 550)
}

test "a click selects without moving, and a click on the sky lets go" {
  tab = open_plan(with_truck())
  point(tab, 100, 200)
  tab.pointer_down()
  tab.point_at(css("#side-view"), x(100) + 2.4, y(200))
  tab.pointer_up()
  expect tab.count(css(".thing.selected")) == 1 and tab.is_disabled("Undo")
  pull(tab, (150, 900), (150, 900))
  expect tab.count(css(".thing.selected")) == 0
}

test "a sketched slope is kept, and goes under an obstacle without moving it" {
  tab = open_plan(with_truck())
  tab.click("Sketch ground")
  pull(tab, (100, 100), (120, 500))
  expect saved_plan(tab).field.ground.levels[19..26] == [0, 100, 200, 300, 400, 500, 0]
  expect saved_truck(tab) == (90, 110, 400)

  // The truck's far end now stands on 3 m of ground.
  expect tab.texts(css(".tightest text")) == ["1.97 m too high"]
}

test "Escape abandons a drag" {
  tab = open_plan(with_truck())
  hold(tab, (100, 200), (50, 200))
  tab.press("escape")
  point(tab, 30, 200)
  tab.pointer_up()
  expect saved_plan(tab) == with_truck() and tab.value("From office") == "90"
}

test "an obstacle that's deleted while it's held stays deleted" {
  tab = open_plan(with_truck())
  hold(tab, (100, 200), (50, 200))
  tab.press("delete")
  point(tab, 30, 200)
  tab.pointer_up()
  expect saved_plan(tab) == flat_plan()
}

test "a drag doesn't overwrite what another tab saves meanwhile" {
  tab = open_plan(with_truck())
  other = open_tab("/")
  hold(tab, (100, 200), (50, 200))
  enter(other, "Antenna height", "7")
  point(tab, 30, 200)
  tab.pointer_up()
  expect saved_plan(tab).office.height == 700 and saved_truck(tab) == (90, 110, 400)
}

test "a half-typed entry goes to its own end when the other's antenna is grabbed" {
  tab = open_plan(flat_plan())
  tab.type("Socket to mast", "33")
  pull(tab, (200, 600), (200, 700))
  plan = saved_plan(tab)
  expect (plan.office.ground_run, plan.bar.ground_run, plan.bar.height) == (33, 10, 700)
}

test "a second finger is ignored, and an interrupted touch changes nothing" {
  (tab, drawing) = (open_plan(flat_plan()), css("#side-view"))
  tab.finger_down(drawing, x(0), y(600))
  tab.finger_move(drawing, x(0), y(700))
  tab.finger_down(drawing, x(200), y(600), finger: 2)
  tab.finger_move(drawing, x(200), y(300), finger: 2)
  tab.finger_up(finger: 2)
  expect tab.texts(css("[data-end] .height")) == ["7.0 m", "6.0 m"]
  tab.cancel_touch()
  expect tab.texts(css("[data-end] .height")) == ["6.0 m", "6.0 m"]
}

test "a ridge that's drawn slowly is as high as it was drawn" {
  set_time_limit(2m)
  tab = open_plan(flat_plan())
  tab.click("Sketch ground")
  point(tab, 90, 0)
  tab.pointer_down()
  for metres in 91..=110 { point(tab, metres, 550 - 55 * (metres - 100).abs()) }
  tab.pointer_up()

  // Halfway along, the oval's underside is at 5.03 m.
  expect tab.texts(css(".stamp")) == ["Not approved"]
  expect saved_plan(tab).field.ground.levels[17..24] == [0, 0, 275, 550, 275, 0, 0]
}

test "a click on a peg in a short field moves that peg" {
  var plan = flat_plan()
  plan.field.set_length(50)
  tab = open_plan(plan)
  tab.click("Sketch ground")

  // The fourth peg stands at 3 m, which is drawn where 12 m would be in a field four times as long.
  pull(tab, (12, 300), (12, 300))
  expect saved_plan(tab).field.ground.levels[..5] == [0, 0, 0, 300, 0]
}

test "every peg that a stroke passes ends up on the stroke, at any pace and either way" {
  set_time_limit(2m)
  var plan = flat_plan()
  plan.field.set_length(each(50, 333, 1000))
  var rng = random.new(u8(each(0..2)))
  tab = open_plan(plan)
  tab.click("Sketch ground")

  // These are two-hundredths of the field. The hand wanders along a slope that climbs 4 cm in each.
  var stops: List<Int> = [100]
  for _ in 0..12 {
    reach = [3, 30][rng.below(2)]
    stops.push((stops[stops.size - 1] + rng.below(2 * reach + 1) - reach).clamp(0, 200))
  }

  point(tab, 100, 400)
  tab.pointer_down()
  for stop in stops[1..] { point(tab, stop, 4 * stop) }
  tab.pointer_up()

  ground = saved_plan(tab).field.ground
  (first, last) = (F64(stops.min() else 0), F64(stops.max() else 0))
  for peg, level in ground.levels {
    along = F64(ground.position_of(peg) * 200) / F64(ground.length)
    if first <= along <= last { expect (F64(level) - 4.0 * along).abs() <= 1.0 }

    // No two pegs are more than 8 apart, and only the nearest to each end of a stroke may move.
    if along < first - 4.0 or along > last + 4.0 { expect level == 0 }
  }
}

test "a typed height counts when a finger then touches the sky" {
  tab = open_plan(with_truck())
  tab.tap(role(:tab, "Obstacles"))
  tab.tap(css(".heading"))
  tab.type(role(:field, "Height"), "7")
  tab.finger_down(css("#side-view"), x(150), y(900))
  tab.finger_up()
  expect tab.texts(css(".stamp")) == ["Not approved"] and saved_truck(tab) == (90, 110, 700)
}

test "in any panel, a touch anywhere in the drawing keeps an entry just as Enter would" {
  set_time_limit(5m)
  (panel, field) =
    each(("Site", "Speed needed each way"), ("Obstacles", "Width"), ("Bar", "Socket to mast"))

  // These are the sky, the office's antenna and the crowd.
  (from, to) = each(((150, 900), (150, 900)), ((0, 600), (0, 700)), ((30, 100), (50, 100)))
  var plan = with_truck()
  plan.field.add(thing(:crowd, 20, 200, 0))
  tab = open_plan(plan)
  outcomes = [true, false].map(presses_enter => {
    tab.store(:local, "plan", json.encode(plan))
    tab.tap(role(:tab, panel))
    if panel == "Obstacles" { tab.tap(css(".heading", showing: "Truck")) }
    tab.type(role(:field, field), "33")
    if presses_enter { tab.press("enter") }
    tab.finger_down(css("#side-view"), x(from.0), y(from.1))
    tab.finger_move(css("#side-view"), x(to.0), y(to.1))
    tab.finger_up()
    saved_plan(tab)
  })

  expect outcomes[1] == outcomes[0] and outcomes[0] != plan
}

test "a truck that's dragged onto a mast is warned of once it's let go, so the drawing holds still" {
  tab = open_plan(with_truck())
  tab.resize(1400, 1000)
  drawing = tab.bounding_box(css("#side-view"))
  hold(tab, (100, 200), (-10, 200))
  wait(5s)
  expect tab.value("From office") == "0" and tab.bounding_box(css("#side-view")) == drawing
  tab.pointer_up()
  expect tab.texts(css(".on-mast")) == ["Truck stands on the office's mast from Thursday."]
}

test "a click on an antenna doesn't move it, though the entry that it sends brings a warning" {
  tab = open_plan(with_truck())
  tab.resize(1400, 1000)
  pull(tab, (100, 200), (100, 200))
  tab.type("From office", "0")
  point(tab, 200, 600)
  (page, drawing) = (tab.bounding_box(css(".page")), tab.bounding_box(css("#side-view")))
  tab.pointer_down()

  // The hand wobbles by a pixel, wherever the drawing is by now.
  scale = drawing.width / 1000.0
  (left, top) = (drawing.x - page.x, drawing.y - page.y)
  tab.point_at(css(".page"), left + x(200) * scale + 1.0, top + y(600) * scale)
  tab.pointer_up()
  expect tab.value("Antenna height") == "6.00"
  expect saved_plan(tab).bar.height == 600 and tab.count(css(".on-mast")) == 1
}
