import test_tabs { css, role }
import ../pages { enter, open_empty_field, open_plan }
import ../rules/plan { Plan }
import ../rules/samples { flat_plan, hill_with, thing }

with test_tabs

test "one bad day withholds approval, whichever day is showing" {
  set_time_limit(2m)
  bad_day = each(0..5)

  // The truck blocks the oval, and each crowd drowns one direction.
  trouble = each(
    thing(:truck, 90, 700, bad_day),
    thing(:crowd, 0, 200, bad_day),
    thing(:crowd, 180, 200, bad_day),
  )
  var plan = flat_plan()
  plan.field.add(trouble.leaving(bad_day))
  tab = open_plan(plan)
  for day in 0..5 {
    tab.click(css("[data-day='{day}']"))
    expect tab.texts(css(".stamp")) == ["Not approved"] and tab.count(css(".banner.approved")) == 0
    expect tab.count(css("#kit .alert")) == 1
  }

  tab.click(css("[data-day='{(bad_day + 1) % 5}']"))
  tab.click("Find the cheapest kit")
  expect tab.texts(css(".stamp")) == ["Approved"] and tab.count(css(".banner.approved")) == 1
  expect tab.count(css("#kit .alert")) == 0
}

// Otherwise it would jump under the pointer, as a drag takes the link from clear to blocked.
test "the drawing stays where it is as the tight warning comes and goes" {
  set_time_limit(2m)
  var plan = flat_plan()
  plan.field.add(thing(:stage, 90, 450, 0, name: "WORLD MUSIC MAIN MARQUEE"))
  plan.field.add(thing(:truck, 20, 400, each(0, 5)))
  tab = open_plan(plan)
  tab.resize(each(360, 1100, 1248), 1400)
  drawing = tab.bounding_box(css("#side-view"))
  for (height, warnings) in [("5.5", 1), ("4", 0)] {
    enter(tab, "Antenna height", height)
    expect tab.count(css(".tight")) == warnings
    expect tab.bounding_box(css("#side-view")).y - tab.bounding_box(css(".masthead")).y == drawing.y
  }
}

test "the drawing stays where it is for a relay's longest reason" {
  var plan = Plan { ..hill_with(:crowd, 380, 400, 200, (0, none)), need: 60 }
  plan.field.add(thing(:trees, 201, 50, 4, name: "WORLD MUSIC MAIN MARQUEE"))
  plan.calendar.day_count = 14
  tab = open_plan(plan)
  tab.resize(1248, 1400)
  tab.click(role(:tab, "Relay"))
  drawing = tab.bounding_box(css("#side-view"))
  enter(tab, "From office", "201")
  expect tab.has_text(css(".findings"), "and the hops take turns. WORLD MUSIC MAIN MARQUEE covers")
  expect tab.bounding_box(css("#side-view")).y == drawing.y
}

test "a mast's warning doesn't push a button out from under the click that brings it" {
  tab = open_empty_field()
  tab.resize(1400, 1000)
  tab.click("Add Truck")
  tab.type("From office", "0")
  tab.point_at("Add Crowd", 20.0, 3.0)
  tab.click("Add Crowd")
  expect tab.count(css(".thing")) == 2 and tab.count(css(".on-mast")) == 1
}
