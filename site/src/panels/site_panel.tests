import random
import test_tabs { css, role }
import ../pages {
  enter, enter_slack, kit_row, open_empty_field, open_plan, saved_plan, total_price,
  working_day_names,
}
import ../rules/examples { Example }
import ../rules/obstacle { Kind }
import ../rules/plan { Plan, Station }
import ../rules/samples { flat_plan, modest_plan, relayed_hill, thing }

with test_tabs

test "a longer field is slower, and fails when it's slower than what's needed" {
  tab = open_plan(flat_plan())
  tab.click(role(:tab, "Site"))
  tab.type(role(:field, "Setup day"), "Friday")

  // Four times as far loses 12 dB more, which leaves a margin of 12.
  enter(tab, "Mast to mast", "800")
  expect tab.texts(css(".banner p")) == [
    "It fails on 5 of 5 days, first on Friday. Office → bar gets 30 of the 50 Mbit/s needed, because the signal is too weak.",
  ]
  enter(tab, "Speed needed each way", "30")
  expect working_day_names(tab) == ["Friday", "Saturday", "Sunday", "Monday", "Tuesday"]
  enter(tab, "Speed needed each way", "201")
  expect tab.has_text(css(".banner"), "because the office's radio is too slow.")
}

test "a new setup day moves the arrivals and not the verdict, as the line beside it says" {
  tab = open_plan(Example.ridge.plan())
  tab.click(role(:tab, "Site"))
  expect tab.is_visible(
    "Days are counted from setup day, so changing it moves every arrival, but never the verdict."
  )
  expect tab.has_text(css(".banner"), "It fails on Saturday. Ice delivery")
  tab.type(role(:field, "Setup day"), "Monday")
  expect tab.has_text(css(".banner"), "It fails on Thursday. Ice delivery")
  expect working_day_names(tab) == ["Monday", "Tuesday", "Wednesday", "Friday"]
}

test "a typed hump blocks the link until the ground is levelled" {
  tab = open_plan(flat_plan())
  tab.click(role(:tab, "Site"))
  tab.type("Ground at", "50 m")
  enter(tab, "Ground level", "5.5")
  expect tab.has_text(css(".banner"), "The ground is 0.34 m too high")
  tab.click("Level the ground")
  expect tab.texts(css(".stamp")) == ["Approved"]
}

test "a typed bearing aims both ends" {
  tab = open_plan(flat_plan())
  tab.click(role(:tab, "Site"))
  enter(tab, "Bearing to the bar", "315")
  expect tab.texts(css("[data-rigging=office] dd"))[1] == "315° NW"
  expect tab.texts(css("[data-rigging=bar] dd"))[1] == "135° SE"
}

test "a length that's stepped down and back up leaves the crowd beside the bar" {
  set_time_limit(2m)
  var plan = Plan { ..flat_plan(), need: 30 }
  plan.field.add(thing(:crowd, 180, 200, 4))
  tab = open_plan(plan)
  tab.click(role(:tab, "Site"))
  tab.focus(role(:field, "Mast to mast"))
  for _ in 0..20 { tab.press("down") }
  expect tab.value("Mast to mast") == "180"
  for _ in 0..20 { tab.press("up") }
  expect tab.texts(css(".stamp")) == ["Not approved"]
  expect saved_plan(tab) == plan
}

test "a length that's mistyped and put right leaves the obstacles as they were" {
  tab = open_plan(Example.valley.plan())
  tab.click(role(:tab, "Site"))
  enter(tab, "Mast to mast", "{each(60, 122)}")
  enter(tab, "Mast to mast", "360")
  expect saved_plan(tab).field.obstacles == Example.valley.plan().field.obstacles
}

test "the field depends on its length, and not on the lengths that were tried on the way" {
  set_time_limit(2m)
  var rng = random.new(u8(each(0..4)))
  tab = open_plan(each(Example.meadow, Example.valley).plan())
  tab.click(role(:tab, "Site"))
  var laid_out = saved_plan(tab).field
  for _ in 0..2 {
    for _ in 0..3 {
      length = 50 + rng.below([50, 950][rng.below(2)])
      before = saved_plan(tab).field
      enter(tab, "Mast to mast", "{length}")
      is_refused = before.obstacles.any(it => it.width > length)
      expect saved_plan(tab).field == if is_refused { before } else { laid_out.stretched(length) }
    }

    // Once the field is edited, that's the one to stretch.
    tab.click("Add Truck")
    tab.click(role(:tab, "Site"))
    laid_out = saved_plan(tab).field
  }
}

test "a new length moves the relay with the sketch, and the old one puts it back" {
  var plan = relayed_hill()
  plan.move_relay(30)
  tab = open_plan(plan)
  tab.click(role(:tab, "Site"))
  for (length, position) in [(800, 60), (200, 20), (400, 30)] {
    enter(tab, "Mast to mast", "{length}")
    expect saved_plan(tab).relay?.position == position
  }

  tab.reload()
  tab.click(role(:tab, "Site"))
  enter(tab, "Speed needed each way", "26")
  expect saved_plan(tab) == Plan { ..plan, need: 26 }
}

// It fails by 0.14 m, on a stage from 100 to 300 m.
fn wide_stage_plan() -> Plan {
  var plan = modest_plan()
  plan.field.set_length(400)
  plan.office.set_height(800)
  plan.bar.set_height(500)
  plan.field.add(thing(:stage, 100, 470, 1, width: 200))
  plan
}

test "a length that's less than the stage's width is refused, and the stage keeps its width" {
  tab = open_plan(wide_stage_plan())
  expect tab.has_text(css(".banner"), "Stage is 0.14 m too high")
  tab.click(role(:tab, "Site"))
  for length in [50, 199] {
    enter(tab, "Mast to mast", "{length}")
    expect tab.texts(css(".fields [role=alert]"))
      == ["Stage is 200 m wide, so the field can't be shorter than that."]
  }

  tab.reload()
  expect saved_plan(tab) == wide_stage_plan()
  tab.click(role(:tab, "Site"))
  enter(tab, "Mast to mast", "200")
  expect saved_plan(tab).field.obstacles.map(it => (it.start, it.end())) == [(0, 200)]
  tab.reload()
  tab.click(role(:tab, "Site"))
  enter(tab, "Mast to mast", "400")
  expect saved_plan(tab) == wide_stage_plan()
  expect tab.has_text(css(".banner"), "Stage is 0.14 m too high")
}

test "a short length is blamed on the first of the widest obstacles, whatever its days" {
  (typed, reason) = each(
    (60, "Trees is 90 m wide, so the field can't be shorter than that."),
    (49, "Enter 50 to 1000. Trees is 90 m wide, so the field can't be shorter than that."),
    (1001, "Enter 50 to 1000."),
  )
  var plan = flat_plan()
  for (kind, width, arrives) in [(Kind.stage, 70, 0), (:trees, 90, 9), (:crowd, 90, 0)] {
    plan.field.add(thing(kind, 10, 200, arrives, width: width))
  }

  tab = open_plan(plan)
  tab.click(role(:tab, "Site"))
  enter(tab, "Mast to mast", "{typed}")
  expect tab.texts(css(".fields [role=alert]")) == [reason] and saved_plan(tab) == plan
}

test "a stage that has since gone doesn't keep the field from being shortened" {
  tab = open_plan(wide_stage_plan())
  tab.click(role(:tab, "Site"))
  enter(tab, "Mast to mast", "300")
  var shorter = flat_plan()
  shorter.field.set_length(100)
  other = open_plan(shorter)
  enter(tab, "Mast to mast", "60")
  expect saved_plan(other).length() == 60
}

test "the longest name fits beside the field on a phone" {
  var plan = flat_plan()
  plan.field.add(thing(:stage, 10, 200, 0, width: 90, name: "W".repeat(24)))
  tab = open_plan(plan)
  tab.resize(360, 740)
  tab.click(role(:tab, "Site"))
  enter(tab, "Mast to mast", "60")
  reason = tab.bounding_box(css(".fields [role=alert]"))
  expect reason.x + reason.width <= tab.bounding_box("Bearing to the bar").x
  expect not tab.overflows_horizontally(css(".fields [role=alert]"))
}

test "more slack is more cable and nothing else, and is one step for Undo" {
  tab = open_plan(modest_plan())
  tab.click(role(:tab, "Site"))
  expect tab.value("Slack on each cable") == "2" and total_price(tab) == "£442"
  enter_slack(tab, 5)
  expect kit_row(tab, "Mudlark") == "Mudlark armoured cable 21 m 21 m 42 m £84"
  expect kit_row(tab, "Cable strap") == "Cable strap One for each metre of climb 6 6 12 £12"
  expect total_price(tab) == "£454" and tab.texts(css(".stamp")) == ["Approved"]
  expect tab.texts(css(".speed")) == ["To bar: 100 Mbit/s", "To office: 100 Mbit/s"]
  expect tab.has_text(css(".banner"), "with 5.03 m to spare")
  tab.click("Undo")
  expect tab.value("Slack on each cable") == "2"
    and total_price(tab) == "£442"
    and tab.is_disabled("Undo")
}

test "the slack can be from 1 to 15 m, and the field gives that range for any other" {
  (slack, run, price, outside) = each((1, 17, "£438", 0), (15, 31, "£494", 16))
  tab = open_plan(modest_plan())
  enter_slack(tab, slack)
  expect kit_row(tab, "Mudlark").contains("cable {run} m {run} m") and total_price(tab) == price
  before = saved_plan(tab)
  enter_slack(tab, outside)
  expect tab.is_visible("Enter 1 to 15.") and tab.value("Slack on each cable") == "{slack}"
  expect saved_plan(tab) == before
}

test "a slack that would take a cable past its limit is refused, and the reason names the mast" {
  (station, place) =
    each((Station.end(:office), "office"), (Station.relay, "relay"), (Station.end(:bar), "bar"))
  var plan = relayed_hill()
  plan.rig_at(station).set_cable(:bootlace)
  plan.rig_at(station).set_ground_run(30)
  tab = open_plan(plan)
  enter_slack(tab, 5)
  expect tab.texts(css(".fields .alert")) == [
    "That's too much slack at the {place}. With the climb, that takes 41 m of cable, and Bootlace light is limited to 40 m. Mudlark armoured can go that far.",
  ]
  expect tab.value("Slack on each cable") == "2"
    and saved_plan(tab) == plan
    and tab.is_disabled("Undo")
  enter_slack(tab, 4)
  expect tab.count(css(".fields .alert")) == 0 and saved_plan(tab).slack() == 4

  // The reason goes once the plan that it's about has changed.
  enter_slack(tab, 5)
  tab.click("Undo")
  expect tab.count(css(".fields .alert")) == 0
}

test "a slack that's too much for several cables is blamed on the mast nearest the office" {
  tab = open_empty_field()
  tab.click(role(:tab, "Relay"))
  tab.click("Add a relay")
  enter(tab, "Socket to mast", "80")
  tab.click(role(:tab, "Bar"))
  enter(tab, "Socket to mast", "84")
  for (slack, mast) in [(5, "relay"), (3, "bar")] {
    enter_slack(tab, slack)
    expect tab.texts(css(".fields .alert")) == [
      "That's too much slack at the {mast}. With the climb, that takes 91 m of cable, and Mudlark armoured is limited to 90 m. Glowworm fibre can go that far.",
    ]
    expect tab.value("Slack on each cable") == "2" and saved_plan(tab).slack() == 2
  }
}
