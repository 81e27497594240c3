import random
import test_tabs { BrowserTab, css, open_tab, role }
import ../pages { enter, open_empty_field, open_plan, pick, saved_plan }
import ../rules/examples { Example }
import ../rules/obstacle { Kind, Obstacle }
import ../rules/plan { Plan, Station }
import ../rules/samples { flat_plan, hill, hill_with, relayed_hill, rig_of, staged_plan, thing }
import ../rules/verdict { assess }

with test_tabs

test "the cheapest kit mends the example, and asking twice changes nothing more" {
  tab = open_tab("/")
  tab.click("Find the cheapest kit")
  expect tab.texts(css(".stamp")) == ["Approved"]
  tab.click("Find the cheapest kit")
  expect tab.is_visible(
    "Nothing cheaper was found with 0.5 m to spare, so your kit stays as it is."
  )
  tab.click("Undo")
  expect tab.texts(css(".stamp")) == ["Not approved"]
}

test "a kit that works only on the day that's showing is replaced, even by a dearer one" {
  var plan = flat_plan()
  plan.field.add(thing(:wheel, 90, 1300, 2).leaving(2))
  tab = open_plan(plan)
  tab.click("Find the cheapest kit")
  expect tab.texts(css(".stamp")) == ["Approved"] and saved_plan(tab).price() > plan.price()
  expect tab.has_text(css(".toast"), "refitted") and not tab.has_text(css(".toast"), "headroom")
}

test "the page says when no kit can work" {
  var plan = flat_plan()
  plan.field.add(thing(:wheel, 90, 2500, 2))
  tab = open_plan(plan)
  tab.click("Find the cheapest kit")
  expect tab.has_text(css(".toast"), "No kit in the catalog works here.")
    and saved_plan(tab) == plan
}

test "an approval quotes the worst direction on the worst day" {
  var plan = Plan { ..flat_plan(), need: 20 }
  plan.field.add(thing(:crowd, 20, 200, 2).leaving(2))
  expect open_plan(plan).texts(css(".banner p")) == [
    "It works both ways on all 5 days, at 30 Mbit/s or more, with 3.22 m to spare under the oval.",
  ]
}

test "a slow cable is blamed, and the oval isn't" {
  var plan = Plan { ..flat_plan(), need: 120 }
  plan.office.radio = :kestrel
  plan.bar.set_cable(:bootlace)
  tab = open_plan(plan)
  expect tab.has_text(
    css(".banner"),
    "gets 100 of the 120 Mbit/s needed, because the bar's cable is too slow.",
  )
  expect tab.count(css(".day.failing")) == 5
    and tab.count(css(".small-oval.blocked, .beam.blocked")) == 0
}

test "one bad day withholds approval, whichever day is showing" {
  set_time_limit(2m)
  bad_day = each(0..5)

  // The truck blocks the oval, and each crowd drowns one direction.
  trouble = each(
    thing(:truck, 90, 700, bad_day),
    thing(:crowd, 0, 200, bad_day),
    thing(:crowd, 180, 200, bad_day),
  )
  var plan = flat_plan()
  plan.field.add(trouble.leaving(bad_day))
  tab = open_plan(plan)
  for day in 0..5 {
    tab.click(css("[data-day='{day}']"))
    expect tab.texts(css(".stamp")) == ["Not approved"] and tab.count(css(".banner.approved")) == 0
    expect tab.count(css("#kit .alert")) == 1
  }

  tab.click(css("[data-day='{(bad_day + 1) % 5}']"))
  tab.click("Find the cheapest kit")
  expect tab.texts(css(".stamp")) == ["Approved"] and tab.count(css(".banner.approved")) == 1
  expect tab.count(css("#kit .alert")) == 0
}

test "the crowd isn't blamed for a link that's too slow without it" {
  // With no crowd at all, it would still get just 100 Mbit/s.
  var plan = Plan { ..flat_plan(), need: 150 }
  plan.field.add(thing(:crowd, 30, 200, 0))
  expect open_plan(plan).texts(css(".banner p")) == [
    "It fails on 5 of 5 days, first on Wednesday. Bar → office gets 30 of the 150 Mbit/s needed, because the signal is too weak.",
  ]
}

test "an approved link is called tight from 0.49 m to spare down to none" {
  (height, stamp, summary, warnings) = each(
    (453, "Approved", "with 0.5 m to spare", List<Text>()),
    (454, "Approved", "with 0.49 m to spare", ["Tight: Main stage leaves only 0.49 m on Friday."]),
    (503, "Approved", "with 0.0 m to spare", ["Tight: Main stage leaves only 0.0 m on Friday."]),
    (504, "Not approved", "Main stage is 0.01 m too high", []),
  )
  tab = open_plan(staged_plan(height))
  expect tab.texts(css(".stamp")) == [stamp] and tab.has_text(css(".banner"), summary)
  expect tab.texts(css(".tight")) == warnings
}

test "the warning names the least room and its first day, whichever day is showing" {
  var plan = staged_plan(460)
  plan.field.add(thing(:truck, 90, 480, 3).leaving(3))
  plan.field.add(thing(:marquee, 90, 480, 4))
  tab = open_plan(plan)
  for day in 0..5 {
    tab.click(css("[data-day='{day}']"))
    expect tab.texts(css(".tight")) == ["Tight: Truck leaves only 0.23 m on Saturday."]
  }
}

test "the ground alone can make a link tight" {
  var plan = flat_plan()
  plan.field.sketch((20, 470), (20, 470))
  expect open_plan(plan).texts(css(".tight"))
    == ["Tight: The ground leaves only 0.33 m on Wednesday."]
}

test "the warning, and what was left out, are on the crew sheet" {
  var plan = staged_plan(454)
  plan.field.add(thing(:truck, 20, 900, 5))
  tab = open_plan(plan)
  tab.set_printing(true)
  expect tab.is_visible("Tight: Main stage leaves only 0.49 m on Friday.")
  expect tab.is_visible("Truck comes after the last day, and wasn't counted.")
  expect not tab.is_visible("Find the cheapest kit")
}

// Otherwise it would jump under the pointer, as a drag takes the link from clear to blocked.
test "the drawing stays where it is as the warning comes and goes" {
  set_time_limit(2m)
  var plan = flat_plan()
  plan.field.add(Obstacle { ..thing(:stage, 90, 450, 0), name: "WORLD MUSIC MAIN MARQUEE" })
  plan.field.add(thing(:truck, 20, 400, each(0, 5)))
  tab = open_plan(plan)
  tab.resize(each(360, 1100, 1248), 1400)
  drawing = tab.bounding_box(css("#side-view"))
  for (height, warnings) in [("5.5", 1), ("4", 0)] {
    enter(tab, "Antenna height", height)
    expect tab.count(css(".tight")) == warnings
    expect tab.bounding_box(css("#side-view")).y - tab.bounding_box(css(".masthead")).y == drawing.y
  }
}

test "nor does it move for a relay's longest reason" {
  var plan = Plan { ..hill_with(:crowd, 380, 400, 200, (0, none)), need: 60 }
  plan.field.add(Obstacle { ..thing(:trees, 201, 50, 4), name: "WORLD MUSIC MAIN MARQUEE" })
  plan.calendar.day_count = 14
  tab = open_plan(plan)
  tab.resize(1248, 1400)
  tab.click(role(:tab, "Relay"))
  drawing = tab.bounding_box(css("#side-view"))
  enter(tab, "From office", "201")
  expect tab.has_text(css(".findings"), "and the hops take turns. WORLD MUSIC MAIN MARQUEE covers")
  expect tab.bounding_box(css("#side-view")).y == drawing.y
}

// Presses the button, and returns what the page says about it.
fn search(tab: BrowserTab) -> Text {
  tab.click("Find the cheapest kit")
  toast = tab.texts(css(".toast")).last() else panic("nothing was said")
  tab.click("Dismiss")
  toast.replace(" ×", "")
}

test "the search leaves the headroom over a truck that's there for one day" {
  tab = open_plan(Example.ridge.plan())
  expect search(tab) == "Both ends are refitted, for £495 in all."
  fitted = saved_plan(tab)
  expect assess(fitted).days.all(report => report.works and report.clearance.room >= 50)
  expect search(tab) == "Nothing cheaper was found with 0.5 m to spare, so your kit stays as it is."
  expect saved_plan(tab) == fitted
}

test "a tight kit gives way to a dearer one, which is said to be for the headroom" {
  var plan = staged_plan(450)
  plan.office = rig_of(:wren, :coaster, :tripod, 350, :bootlace, 10)
  plan.bar = rig_of(:wren, :coaster, :pole, 800, :bootlace, 10)
  tab = open_plan(plan)
  warning = "Tight: Main stage leaves only 0.05 m on Friday."
  expect tab.texts(css("#kit header b")) == ["£323"] and tab.texts(css(".tight")) == [warning]
  expect search(tab)
    == "Both ends are refitted, for £358 in all. The extra £35 is for the headroom, to leave 0.5 m to spare."
  expect tab.texts(css("#kit header b")) == ["£358"] and tab.count(css(".tight")) == 0
  tab.click("Undo")
  expect saved_plan(tab) == plan and tab.texts(css(".tight")) == [warning]
}

test "a refit that's cheaper than an approved kit has no extra to explain" {
  tab = open_plan(staged_plan(each(450, 454)))
  said = search(tab)
  expect said == "Both ends are refitted, for £{saved_plan(tab).price()} in all."
  expect saved_plan(tab).price() < flat_plan().price() and tab.count(css(".tight")) == 0
}

test "where every kit is tight, the cheapest is fitted, and the page says so each time" {
  tab = open_plan(staged_plan(1750))
  expect search(tab)
    == "Both ends are refitted, for £1,710 in all. No kit leaves 0.5 m to spare here."
  expect tab.texts(css(".stamp")) == ["Approved"] and tab.count(css(".tight")) == 1
  fitted = saved_plan(tab)
  expect search(tab)
    == "No kit leaves 0.5 m to spare, and nothing cheaper was found, so your kit stays as it is."

  // Between two tight kits, the cheaper wins.
  pick(tab, "Cable", "Glowworm fibre cable")
  expect search(tab)
    == "Both ends are refitted, for £1,710 in all. No kit leaves 0.5 m to spare here."
  expect saved_plan(tab) == fitted
}

test "with 10 cm more of stage, no kit works at all" {
  tab = open_plan(staged_plan(1760))
  expect search(tab).starts_with("No kit in the catalog works here.")
  expect saved_plan(tab) == staged_plan(1760)
}

test "an approval names the truck that arrives on the very next day" {
  tab = open_plan(Example.ridge.plan())
  tab.click(role(:tab, "Site"))
  enter(tab, "Days, with setup", "3")
  expect tab.texts(css(".stamp")) == ["Approved"] and tab.count(css(".tight")) == 0
  expect tab.has_text(css(".banner"), "with 0.75 m to spare")
  expect tab.texts(css(".left-out"))
    == ["Ice delivery comes after the last day, and wasn't counted."]
  enter(tab, "Days, with setup", "4")
  expect tab.texts(css(".stamp")) == ["Not approved"] and tab.count(css(".left-out")) == 0
}

test "past three, the banner counts the rest of what was left out, whatever the verdict" {
  var plan = staged_plan(700)
  for name in ["A", "B", "C", "D"] {
    plan.field.add(Obstacle { ..thing(:truck, 20, 400, 3), name })
  }

  tab = open_plan(plan)
  tab.click(role(:tab, "Site"))
  enter(tab, "Days, with setup", "2")
  expect tab.texts(css(".stamp")) == ["Approved"]
  expect tab.texts(css(".left-out"))
    == ["Main stage, A, B and 2 more come after the last day, and weren't counted."]
  enter(tab, "Days, with setup", "3")
  expect tab.texts(css(".stamp")) == ["Not approved"]
  expect tab.texts(css(".left-out"))
    == ["A, B, C and 1 more come after the last day, and weren't counted."]
}

fn findings(plan: Plan) -> List<Text> { open_plan(plan).texts(css(".findings p")) }

test "the banner names what covers the relay, even if an earlier day fails for another reason" {
  var plan = hill_with(:truck, 184, 200, 300, (3, 3))
  tab = open_plan(plan)
  expect tab.texts(css(".findings p"))
    == ["It fails on Saturday. Truck covers the relay, so there's no link either way."]
  tab.click(role(:tab, "Obstacles"))
  expect tab.texts(css(".heading")) == ["Truck Sat only Covers the relay"]
  plan.field.add(thing(:trees, 290, 530, 1).leaving(1))
  expect findings(plan) == [
    "It fails on 2 of 5 days, first on Thursday. Trees is 0.27 m too high for the oval to clear on the bar's hop. Truck covers the relay on Saturday.",
  ]
}

test "a truck that stops a metre short of the relay leaves the link approved" {
  expect findings(hill_with(:truck, 183, 199, 300, (3, 3))) == [
    "It works both ways on all 5 days, at 50 Mbit/s or more, with 1.02 m to spare under the ovals.",
  ]
}

test "a slow hop is named, and so is taking turns where that's the cause" {
  (need, crowd, reason) = each(
    (
      51,
      none,
      "50 of the 51 Mbit/s needed on the office's hop, because the hops take turns on one band.",
    ),
    (
      100,
      none,
      "50 of the 100 Mbit/s needed on the office's hop, because the hops take turns on one band.",
    ),
    (101, none, "50 of the 101 Mbit/s needed on the office's hop, because the signal is too weak."),
    (
      201,
      none,
      "50 of the 201 Mbit/s needed on the office's hop, because the office's radio is too slow.",
    ),
    (
      25,
      some(380),
      "5 of the 25 Mbit/s needed on the bar's hop, because it's too weak beside the crowd's phones.",
    ),
    (
      60,
      some(380),
      "5 of the 60 Mbit/s needed on the bar's hop, because it's too weak beside the crowd's phones, and the hops take turns.",
    ),
  )
  var plan = Plan { ..relayed_hill(), need }
  if crowd is some(start) { plan.field.add(thing(:crowd, start, 200, 0)) }
  expect findings(plan)
    == ["It fails on 5 of 5 days, first on Wednesday. Office → bar gets {reason}"]
}

test "the relay's own cable is blamed when it's too slow" {
  var plan = Plan { ..relayed_hill(), need: 101 }
  if edit plan.relay is some(relay) { relay.rig.set_cable(:bootlace) }
  expect findings(plan)[0].ends_with("on the office's hop, because the relay's cable is too slow.")
}

test "the search refits all three masts around a crowd that both of the relay's radios hear" {
  tab = open_plan(hill_with(:crowd, 210, 250, 250, (2, none)))
  expect tab.texts(css(".speeds"))
    == List<Text>.filled(2, "→ 50 ← 50 Mbit/s") + List<Text>.filled(3, "→ 5 ← 5 Mbit/s")
  expect tab.texts(css(".day.failing .day-name"))
    == ["Friday fails", "Saturday fails", "Sunday fails"]
  expect search(tab) == "All three masts are refitted, for £607 in all."
  expect tab.texts(css(".stamp")) == ["Approved"] and tab.count(css(".tight")) == 0
  expect saved_plan(tab).relay?.position == 200
  expect search(tab) == "Nothing cheaper was found with 0.5 m to spare, so your kit stays as it is."
}

test "when no kit works, the search gives the first reason, and changes nothing" {
  (plan, reason) = each(
    (hill_with(:truck, 184, 200, 300, (3, 3)), "Truck covers the relay. Move one or the other."),
    (hill(), "No masts can clear what's in the way. Move it, or add a relay."),
    (
      hill_with(:trees, 290, 310, 3000, (4, none)),
      "No masts can clear what's in the way. Move it, or try moving the relay.",
    ),
    (
      Plan { ..relayed_hill(), need: 451 },
      "No kit that clears is fast enough. Ask for less speed.",
    ),
    (Plan { ..flat_plan(), need: 901 }, "No kit that clears is fast enough. Ask for less speed."),
  )
  tab = open_plan(plan)
  expect search(tab) == "No kit in the catalog works here. {reason}"
  expect saved_plan(tab) == plan and tab.is_disabled("Undo")
}

test "a truck on an end's mast gets a warning, on screen and in print, and is still approved" {
  tab = open_empty_field()
  tab.click("Add Truck")
  enter(tab, "From office", "0")
  expect search(tab) == "Both ends are refitted, for £287 in all."
  for is_printing in [true, false] {
    tab.set_printing(is_printing)
    expect tab.texts(css(".stamp")) == ["Approved"]
    expect tab.texts(css(".banner .on-mast"))
      == ["Truck stands on the office's mast from Thursday."]
  }

  enter(tab, "From office", "1")
  expect tab.count(css(".on-mast")) == 0
  enter(tab, "From office", "184")
  expect tab.texts(css(".on-mast")) == ["Truck stands on the bar's mast from Thursday."]
}

test "a crowd on a mast gets no warning, and nor does a truck that comes after the last day" {
  var plan = Example.blank.plan()
  plan.field.add(
    each(Obstacle { ..thing(:crowd, 160, 250, 1), width: 40 }, thing(:truck, 0, 420, 5))
  )
  expect open_plan(plan).count(css(".on-mast")) == 0
}

// The ticket's words, a day and an obstacle at a time.
fn expected_warning(plan: Plan, end: Str, metre: Int) -> Text? {
  for day in 0..plan.calendar.day_count {
    for it in plan.field.obstacles {
      if it.kind is :crowd | :trees or day < it.arrives or day > (it.last_day else day) { continue }
      if it.start <= metre <= it.start + it.width {
        return "{it.name} stands on the {end}'s mast from {plan.calendar.name(day)}."
      }
    }
  }

  none
}

test "each end that anything solid ever covers is named, with the first day and the first thing" {
  var rng = random.new(u8(each(0..24))), plan = flat_plan()
  if rng.below(2) == 0 { plan.add_relay() }
  for number in 0..6 {
    (start, width) = [(0, 1), (1, 198), (180, 20), (0, 200), (179, 20), (1, 5)][rng.below(6)]
    arrives = rng.below(7)
    plan.field.add(Obstacle {
      ..thing(Kind.all[rng.below(6)], start, [50, 900][rng.below(2)], arrives),
      name: "Thing {number}",
      width,
      last_day: if rng.below(2) == 0 { arrives } else { none },
    })
  }

  expect open_plan(plan).texts(css(".on-mast")) == [("office", 0), ("bar", 200)].filter_map(
    ((end, metre)) => expected_warning(plan, end, metre)
  )
}

test "the warning doesn't push a button out from under the click that brings it" {
  tab = open_empty_field()
  tab.resize(1400, 1000)
  tab.click("Add Truck")
  tab.type("From office", "0")
  tab.point_at("Add Crowd", 20.0, 3.0)
  tab.click("Add Crowd")
  expect tab.count(css(".thing")) == 2 and tab.count(css(".on-mast")) == 1
}

// The office's socket is 232 m away, with 14 m of slack, and there's a stage 10 m from its mast.
fn open_far_socket() -> BrowserTab {
  tab = open_empty_field()
  pick(tab, "Cable", "Glowworm fibre cable")
  enter(tab, "Socket to mast", "232")
  tab.click(role(:tab, "Site"))
  enter(tab, "Slack on each cable", "14")
  tab.click("Add Stage")
  enter(tab, "From office", "10")
  tab
}

test "the search blames the cable where less slack would do" {
  tab = open_far_socket()
  before = saved_plan(tab)
  expect search(tab)
    == "No kit in the catalog works here. The cable is too short. With 14 m of slack, even the longest can't climb to 18 m at the office (socket 232 m away). Try less slack or a nearer socket."
  expect saved_plan(tab) == before
  tab.click(role(:tab, "Site"))
  enter(tab, "Slack on each cable", "2")
  expect search(tab).starts_with("Both ends are refitted, for £1,174 in all.")
}

test "it still blames the masts where no cable would help" {
  tab = open_far_socket()
  enter(tab, "Height", "30")
  expect search(tab)
    == "No kit in the catalog works here. No masts can clear what's in the way. Move it, or add a relay."
}

test "each mast that the longest cable can't climb to the top is named, and no other" {
  (office, bar, named) = each(
    (230, 230, "the relay (socket 240 m away)"),
    (
      231,
      235,
      "the office (socket 231 m away) or the relay (socket 240 m away) or the bar (socket 235 m away)",
    ),
  )
  var plan = hill_with(:trees, 201, 205, 1200, (0, none))
  for (station, metres) in [
    (Station.end(:office), office),
    (Station.relay, 240),
    (Station.end(:bar), bar),
  ] {
    plan.rig_at(station).set_cable(:glowworm)
    plan.rig_at(station).set_ground_run(metres)
  }

  expect search(open_plan(plan))
    == "No kit in the catalog works here. The cable is too short. With 2 m of slack, even the longest can't climb to 18 m at {named}. Try less slack or a nearer socket."
}
