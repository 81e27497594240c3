import test_tabs { BrowserTab, css, role, wait }
import ../pages { enter, open_empty_field, open_plan, pick, saved_plan, toast_texts }
import ../rules/plan { Plan }
import ../rules/samples { flat_plan, thing }

with test_tabs

const far_socket = "“Socket to mast” for the office wasn't changed. With the climb, that takes 126 m of cable, and Mudlark armoured is limited to 90 m. Glowworm fibre can go that far."

test "the reason for a socket that's too far off outlasts a refit" {
  tab = open_empty_field()
  tab.type("Socket to mast", "120")
  tab.click("Find the cheapest kit")
  expect toast_texts(tab).sorted() == ["Both ends are refitted, for £228 in all.", far_socket]
  expect saved_plan(tab).office.ground_run == 10
}

test "the reason for a socket that's too far off outlasts a click or a tap on the bar's tab" {
  tab = open_empty_field()
  tab.type("Socket to mast", "120")
  if each(true, false) { tab.click(role(:tab, "Bar")) } else { tab.tap(role(:tab, "Bar")) }
  expect tab.attribute(role(:tab, "Bar"), "aria-selected") == "true"
  expect toast_texts(tab) == [far_socket] and tab.count(css(".fields .alert")) == 0
}

test "leaving the panel gives the range for a length that's outside it, and takes one that isn't" {
  (typed, length, messages) = each(
    ("1200", 200, ["“Mast to mast” wasn't changed. Enter 50 to 1000."]),
    ("300", 300, List<Text>()),
  )
  tab = open_empty_field()
  tab.click(role(:tab, "Site"))
  tab.type("Mast to mast", typed)
  tab.click(role(:tab, "Office"))
  expect saved_plan(tab).length() == length and toast_texts(tab) == messages
}

test "a refused place names its own crowd, and not the one that's added next" {
  tab = open_empty_field()
  tab.click("Add Crowd")
  tab.type("From office", "170")
  tab.click("Add Crowd")
  crowds = saved_plan(tab).field.obstacles
  expect crowds.size == 2 and crowds[0].start == 80
  expect toast_texts(tab) == ["“From office” for Crowd wasn't changed. Enter 0 to 160."]
}

test "a reason that appears above a button doesn't push it out from under the click" {
  tab = open_empty_field()
  tab.click("Add Crowd")
  tab.type("From office", "170")
  button = tab.bounding_box(role(:button, "Remove"))
  tab.point_at(role(:button, "Remove"), button.width / 2.0, 2.0)
  tab.click("Remove")
  expect saved_plan(tab).field.obstacles.is_empty()
}

// It has every kind of field, and a bar whose cable is nearly at its limit.
fn full_plan() -> Plan {
  var plan = flat_plan()
  plan.add_relay()
  plan.bar.set_ground_run(80)
  plan.field.add(thing(:truck, 40, 400, 0))
  plan.field.add(thing(:stage, 140, 300, 0, width: 56))
  plan
}

fn show_fields(tab: BrowserTab, panel: Str) {
  tab.click(role(:tab, panel))
  if panel == "Obstacles" { tab.click(css(".heading", showing: "Truck")) }
}

// An entry that's refused, and some words of the reason.
data Entry { field: Text, typed: Text, reason: Text }

fn refused_in(panel: Str) -> List<Entry> {
  rows: List<(Text, Text, Text)> = match panel {
    "Site" => [
      ("Speed needed each way", "0", "1 to 1000"),
      ("Mast to mast", "1001", "50 to 1000"),
      ("Mast to mast", "55", "Stage is 56 m wide"),
      ("Bearing to the bar", "360", "0 to 359"),
      ("Days, with setup", "2.5", "2 to 14"),
      ("Slack on each cable", "", "1 to 15"),
      ("Slack on each cable", "5", "too much slack at the bar"),
      ("Ground level", "-1", "0.00 to 20.00"),
    ]
    "Obstacles" => [
      ("From office", "181", "0 to 180"),
      ("Width", "161", "1 to 160"),
      ("Height", "4.125", "0.50 to 30.00"),
    ]
    else => [
      ("Antenna height", "", "2.00 to 18.00"),
      ("Antenna height", "9", "stops at 8.0 m"),
      ("Socket to mast", "251", "0 to 250"),
      ("Socket to mast", "120", "takes 128 m of cable"),
    ]
  }

  place: List<(Text, Text, Text)> = [("From office", "19", "20 to 180")]
  (if panel == "Relay" { rows + place } else { rows }).map(((field, typed, reason)) => Entry {
    field,
    typed,
    reason,
  })
}

// What a panel's fields belong to.
table owner_in(panel: Str) -> Str {
  "Site"      => ""
  "Obstacles" => "Truck"
  "Office"    => "the office"
  "Relay"     => "the relay"
  else        => "the bar"
}

fn is_beside_field(tab: BrowserTab, entry: Entry) -> Bool {
  tab.is_visible(role(:field, entry.field))
    and tab.count(css(".fields [role=alert]"), showing: entry.reason) == 1
}

fn is_in_toast(tab: BrowserTab, entry: Entry, owner: Str) -> Bool {
  toast_texts(tab).any(text => [entry.field[..], owner, entry.reason].all(it => text.contains(it)))
}

test "whatever any field refuses changes nothing, and can be read 10 s after its panel is left" {
  set_time_limit(2m)
  (panel, presses_enter) = (each("Site", "Obstacles", "Office", "Relay", "Bar"), each(true, false))
  tab = open_plan(full_plan())
  entries = refused_in(panel)
  for entry in entries {
    show_fields(tab, panel)

    // So that a new field can't be left out of the list.
    expect tab.count(css(".fields input[type=number]")) == Set.of(entries.map(it => it.field)).size
    before = tab.value(entry.field)
    tab.type(entry.field, entry.typed)
    if presses_enter {
      tab.press("enter")
      expect is_beside_field(tab, entry) and tab.value(entry.field) == before
    }

    tab.click(role(:tab, if panel == "Site" { "Bar" } else { "Site" }))
    wait(10s)
    expect is_in_toast(tab, entry, owner_in(panel)) and tab.count(css(".fields [role=alert]")) == 0
    tab.click("Dismiss")
    expect toast_texts(tab).is_empty()
      and saved_plan(tab) == full_plan()
      and tab.is_disabled("Undo")
  }
}

// What a click can change.
fn outcome(tab: BrowserTab) -> (Plan, List<Text>) {
  (saved_plan(tab), tab.texts(css("[aria-selected=true], [aria-expanded=true]")))
}

// Clicks or taps near the top of a target, so that any shift makes it miss.
fn press_on(tab: BrowserTab, target: Str, is_touch: Bool) {
  if is_touch {
    tab.finger_down(target, 20.0, 3.0)
    tab.finger_up()
  } else {
    tab.point_at(target, 20.0, 3.0)
    tab.pointer_down()
    wait(300ms)
    tab.pointer_up()
  }
}

test "any click or tap after a refused entry does what it would have done, and leaves the reason" {
  set_time_limit(2m)
  (panel, target) = each(
    ("Obstacles", css(".heading", showing: "Stage")),
    ("Obstacles", role(:button, "Remove")),
    ("Obstacles", role(:button, "Add Crowd")),
    ("Obstacles", css("#side-view")),
    ("Office", role(:button, "Use that height")),
    ("Office", css("[data-day='1']")),
    ("Relay", role(:field, "Radio facing the office")),
    ("Relay", role(:button, "Remove the relay")),
    ("Site", role(:button, "Find the cheapest kit")),
  )
  is_touch = each(false, true)
  entry = refused_in(panel).last() else panic("every panel has some")
  outcomes = ["nothing", "typed", "entered"].map(sent => {
    tab = open_plan(full_plan())
    tab.resize(1400, 1400)
    show_fields(tab, panel)
    if sent != "nothing" { tab.type(entry.field, entry.typed) }
    if sent == "entered" { tab.press("enter") }
    press_on(tab, target, is_touch)
    expect (is_in_toast(tab, entry, owner_in(panel)) or is_beside_field(tab, entry))
      == (sent != "nothing")
    seen = outcome(tab)
    tab.close()
    seen
  })

  expect outcomes[1] == outcomes[0] and outcomes[2] == outcomes[0]
}

test "a cable that's too short is refused by name once its panel is left" {
  tab = open_plan(full_plan())
  tab.click(role(:tab, "Bar"))
  pick(tab, "Cable", "Bootlace light cable")
  tab.click(role(:tab, "Office"))
  expect toast_texts(tab) == [
    "“Cable” for the bar wasn't changed. With the climb, that takes 88 m of cable, and Bootlace light is limited to 40 m. Mudlark armoured can go that far.",
  ]
}

test "no reason is pushed out by another field's, or by later news" {
  tab = open_plan(full_plan())
  entries = refused_in("Office").filter(entry => entry.typed is "9" | "120")
  for entry in entries { enter(tab, entry.field, entry.typed) }
  for _ in 0..4 { tab.click("Find the cheapest kit") }
  expect entries.all(entry => is_in_toast(tab, entry, "the office"))
}

test "a number that's out of range doesn't push out the reason that the plan gave for another" {
  (panel, field, too_much, out_of_range, range) = each(
    ("Office", "Antenna height", "9", "19", "Enter 2.00 to 18.00."),
    ("Site", "Slack on each cable", "5", "16", "Enter 1 to 15."),
  )
  tab = open_plan(full_plan())
  show_fields(tab, panel)
  enter(tab, field, too_much)
  [warning] = tab.texts(css(".fields .alert")) else panic("the plan gave no reason")
  enter(tab, field, out_of_range)
  expect tab.texts(css(".fields [role=alert]")) == [range, warning] and toast_texts(tab).is_empty()
}

test "an entry that's put right leaves no message" {
  tab = open_plan(full_plan())
  enter(tab, "Socket to mast", each("120", "251"))
  tab.type("Socket to mast", "12")
  tab.click(role(:tab, "Bar"))
  expect saved_plan(tab).office.ground_run == 12 and toast_texts(tab).is_empty()
}

test "a click that leaves the field in place gets one toast, since the field may be out of sight" {
  tab = open_empty_field()
  tab.type("Socket to mast", "120")
  tab.click(css("[data-day='2']"))
  expect toast_texts(tab) == [far_socket] and tab.count(css(".fields .alert")) == 1
  tab.click(role(:tab, "Bar"))
  expect toast_texts(tab) == [far_socket]
}

test "a reason doesn't wait for ever for a press to end" {
  tab = open_empty_field()
  tab.type("Socket to mast", "120")
  tab.hover(css("[data-day='2']"))
  tab.pointer_down()
  expect toast_texts(tab).is_empty() and tab.count(css(".fields .alert")) == 0
  wait(4s)
  expect toast_texts(tab) == [far_socket] and tab.count(css(".fields .alert")) == 1
}

test "a refused ground level names its own peg once another is chosen" {
  tab = open_empty_field()
  tab.click(role(:tab, "Site"))
  enter(tab, "Ground level", "21")
  tab.type("Ground at", "50 m")
  expect toast_texts(tab)
    == ["“Ground level” for the peg at 100 m wasn't changed. Enter 0.00 to 20.00."]
}

test "taking the advised height doesn't drop the reason for a typed one" {
  tab = open_empty_field()
  enter(tab, "Antenna height", "9")
  tab.click("Use that height")
  expect tab.value("Antenna height") == "2.00" and tab.has_text(css(".toast"), "stops at 4.0 m")
}
