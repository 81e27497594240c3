import random
import test_tabs { css, role }
import ../pages { enter, find_kit, open_empty_field, open_plan }
import ../rules/examples { Example }
import ../rules/obstacle { Kind }
import ../rules/samples { flat_plan, staged_plan, thing }

with test_tabs

test "an approved link is called tight from 0.49 m to spare down to none" {
  (height, stamp, summary, warnings) = each(
    (453, "Approved", "with 0.5 m to spare", List<Text>()),
    (454, "Approved", "with 0.49 m to spare", ["Tight: Main stage leaves only 0.49 m on Friday."]),
    (503, "Approved", "with 0.0 m to spare", ["Tight: Main stage leaves only 0.0 m on Friday."]),
    (504, "Not approved", "Main stage is 0.01 m too high", []),
  )
  tab = open_plan(staged_plan(height))
  expect tab.texts(css(".stamp")) == [stamp] and tab.has_text(css(".banner"), summary)
  expect tab.texts(css(".tight")) == warnings
}

test "the tight warning names the least room and its first day, whichever day is showing" {
  var plan = staged_plan(460)
  plan.field.add(thing(:truck, 90, 480, 3).leaving(3))
  plan.field.add(thing(:marquee, 90, 480, 4))
  tab = open_plan(plan)
  for day in 0..5 {
    tab.click(css("[data-day='{day}']"))
    expect tab.texts(css(".tight")) == ["Tight: Truck leaves only 0.23 m on Saturday."]
  }
}

test "the ground alone can make a link tight" {
  var plan = flat_plan()
  plan.field.sketch((20, 470), (20, 470))
  expect open_plan(plan).texts(css(".tight"))
    == ["Tight: The ground leaves only 0.33 m on Wednesday."]
}

test "the tight warning, and what was left out, are on the crew sheet" {
  var plan = staged_plan(454)
  plan.field.add(thing(:truck, 20, 900, 5))
  tab = open_plan(plan)
  tab.set_printing(true)
  expect tab.is_visible("Tight: Main stage leaves only 0.49 m on Friday.")
  expect tab.is_visible("Truck comes after the last day, and wasn't counted.")
  expect not tab.is_visible("Find the cheapest kit")
}

test "an approval names the truck that arrives on the very next day" {
  tab = open_plan(Example.ridge.plan())
  tab.click(role(:tab, "Site"))
  enter(tab, "Days, with setup", "3")
  expect tab.texts(css(".stamp")) == ["Approved"] and tab.count(css(".tight")) == 0
  expect tab.has_text(css(".banner"), "with 0.75 m to spare")
  expect tab.texts(css(".left-out"))
    == ["Ice delivery comes after the last day, and wasn't counted."]
  enter(tab, "Days, with setup", "4")
  expect tab.texts(css(".stamp")) == ["Not approved"] and tab.count(css(".left-out")) == 0
}

test "past three, the banner counts the rest of what was left out, whatever the verdict" {
  var plan = staged_plan(700)
  for name in ["A", "B", "C", "D"] { plan.field.add(thing(:truck, 20, 400, 3, name: name)) }

  tab = open_plan(plan)
  tab.click(role(:tab, "Site"))
  enter(tab, "Days, with setup", "2")
  expect tab.texts(css(".stamp")) == ["Approved"]
  expect tab.texts(css(".left-out"))
    == ["Main stage, A, B and 2 more come after the last day, and weren't counted."]
  enter(tab, "Days, with setup", "3")
  expect tab.texts(css(".stamp")) == ["Not approved"]
  expect tab.texts(css(".left-out"))
    == ["A, B, C and 1 more come after the last day, and weren't counted."]
}

test "what was left out is named in the list's order, and not by its day" {
  var plan = flat_plan()
  plan.field.add(thing(:wheel, 20, 900, 9))
  plan.field.add(thing(:crowd, 50, 200, 4))
  plan.field.add(thing(:truck, 10, 400, 5).leaving(5))
  expect left_out(plan) == "Big wheel and Truck come after the last day, and weren't counted."
  plan.calendar.day_count = 4
  expect left_out(plan)
    == "Big wheel, Crowd and Truck come after the last day, and weren't counted."
  plan.calendar.day_count = 10
  expect left_out(plan) is none
}

test "a truck on an end's mast gets a warning, on screen and in print, and is still approved" {
  tab = open_empty_field()
  tab.click("Add Truck")
  enter(tab, "From office", "0")
  expect find_kit(tab) == "Both ends are refitted, for £287 in all."
  for is_printing in [true, false] {
    tab.set_printing(is_printing)
    expect tab.texts(css(".stamp")) == ["Approved"]
    expect tab.texts(css(".banner .on-mast"))
      == ["Truck stands on the office's mast from Thursday."]
  }

  enter(tab, "From office", "1")
  expect tab.count(css(".on-mast")) == 0
  enter(tab, "From office", "184")
  expect tab.texts(css(".on-mast")) == ["Truck stands on the bar's mast from Thursday."]
}

test "a crowd on a mast gets no warning, and nor does a truck that comes after the last day" {
  var plan = Example.blank.plan()
  plan.field.add(each(thing(:crowd, 160, 250, 1, width: 40), thing(:truck, 0, 420, 5)))
  expect open_plan(plan).count(css(".on-mast")) == 0
}

// A slow model of the warning, which tries each day and each obstacle in turn.
fn expected_warning(plan: Plan, end: Str, metre: Int) -> Text? {
  for day in 0..plan.calendar.day_count {
    for it in plan.field.obstacles {
      if it.kind is :crowd | :trees or day < it.arrives or day > (it.last_day else day) { continue }
      if it.start <= metre <= it.start + it.width {
        return "{it.name} stands on the {end}'s mast from {plan.calendar.name(day)}."
      }
    }
  }

  none
}

test "each end that anything solid ever covers is named, with the first day and the first thing" {
  var rng = random.new(u8(each(0..24))), plan = flat_plan()
  if rng.below(2) == 0 { plan.add_relay() }
  for number in 0..6 {
    (start, width) = [(0, 1), (1, 198), (180, 20), (0, 200), (179, 20), (1, 5)][rng.below(6)]
    arrives = rng.below(7)
    (kind, height) = (Kind.all[rng.below(6)], [50, 900][rng.below(2)])
    obstacle = thing(kind, start, height, arrives, width: width, name: "Thing {number}")
    plan.field.add(if rng.below(2) == 0 { obstacle.leaving(arrives) } else { obstacle })
  }

  expect open_plan(plan).texts(css(".on-mast")) == [("office", 0), ("bar", 200)].filter_map(
    ((end, metre)) => expected_warning(plan, end, metre)
  )
}
