import test_tabs { css, role }
import ../pages { enter, open_empty_field, open_plan, saved_plan, working_day_names }
import ../rules/samples { flat_plan, thing }

with test_tabs

test "a tall truck spoils just the days that it's there" {
  tab = open_plan(flat_plan())
  tab.click(css("[data-day='1']"))
  tab.click("Add Truck")
  expect tab.texts(css(".heading")) == ["Truck From Thu 0.83 m to spare"]
  enter(tab, "Height", "5.5")
  expect working_day_names(tab) == ["Wednesday"]
  tab.type("Last day", "Friday")
  expect tab.texts(css(".heading")) == ["Truck Thu to Fri 0.47 m too high"]
  expect working_day_names(tab) == ["Wednesday", "Saturday", "Sunday"]
  tab.type("Arrives", "Sunday")
  enter(tab, "Name", "Ice van")
  expect tab.texts(css(".heading")) == ["Ice van Sun only 0.47 m too high"]
  expect tab.texts(css(".banner p"))
    == ["It fails on Sunday. Ice van is 0.47 m too high for the oval to clear."]

  // The oval is thinner near a mast: 0.42 m at 10 m out.
  enter(tab, "From office", "0")
  enter(tab, "Width", "10")
  expect tab.texts(css(".stamp")) == ["Approved"]
}

test "a day in the second week has a 2 after its name, in the banner and in the list" {
  tab = open_empty_field()
  tab.click(role(:tab, "Site"))
  enter(tab, "Days, with setup", "9")
  tab.click("Add Stage")
  tab.type("Arrives", "Wednesday 2")
  expect tab.texts(css(".banner p")) == [
    "It fails on 2 of 9 days, first on Wednesday 2. Stage is 4.97 m too high for the oval to clear.",
  ]
  expect tab.texts(css(".heading small")) == ["From Wed 2"]
}

test "each row measures and edits its own obstacle" {
  var plan = flat_plan()
  plan.field.add(thing(:truck, 90, 400, 0))
  plan.field.add(thing(:stage, 10, 300, 0))
  plan.field.add(thing(:trees, 90, 200, 0))
  tab = open_plan(plan)
  tab.click(role(:tab, "Obstacles"))
  tab.click(css(".heading", showing: "Stage"))
  enter(tab, "From office", "70")
  enter(tab, "Width", "30")
  enter(tab, "Height", "5.5")
  tab.type("Last day", "Saturday")
  tab.type("Arrives", "Thursday")

  // Each now covers the middle of the field, where the oval's underside is at 5.03 m.
  expect tab.texts(css(".heading")) == [
    "Truck Every day 1.03 m to spare",
    "Stage Thu to Sat 0.47 m too high",
    "Trees Every day 3.03 m to spare",
  ]
  expect working_day_names(tab) == ["Wednesday", "Sunday"]
}

test "Delete removes the selected obstacle, once, and never while typing" {
  tab = open_plan(flat_plan())
  tab.click("Add Stage")
  tab.click("Add Crowd")
  tab.click(css(".heading", showing: "Stage"))
  tab.press_in("Name", "delete")
  expect tab.count(css(".heading")) == 2
  tab.press_in("Remove", "delete")
  tab.press("delete")
  expect tab.texts(css(".heading b")) == ["Crowd"]
  tab.click(css(".heading"))
  tab.click("Remove")
  tab.click("Add Trees")
  tab.press("backspace")
  expect tab.has_text(css(".fields"), "The field is empty.")
}

test "undoing an obstacle leaves nothing selected" {
  tab = open_plan(flat_plan())
  tab.click("Add Stage")
  tab.click("Undo")
  tab.press("delete")
  tab.click("Redo")
  expect tab.texts(css(".heading b")) == ["Stage"] and tab.count(css(".details")) == 0
}

test "a full field takes no more" {
  var plan = flat_plan()
  for _ in 0..39 { plan.field.add(thing(:marquee, 10, 200, 0)) }
  tab = open_plan(plan)
  tab.click("Add Trees")
  expect tab.is_disabled("Add Trees") and saved_plan(tab).field.obstacles.size == 40
}

test "a festival that's cut short keeps what was to come later" {
  var plan = flat_plan()
  plan.field.add(thing(:stage, 90, 900, 4))
  tab = open_plan(plan)
  tab.click(role(:tab, "Site"))
  enter(tab, "Days, with setup", "3")
  expect tab.texts(css(".stamp")) == ["Approved"] and tab.texts(css(".today")) == ["Friday"]
  tab.click(role(:tab, "Obstacles"))
  tab.click(css(".heading", showing: "After the festival"))
  expect tab.value("Arrives") == "4"
}

test "stepping to a last day with the arrow keys leaves the arrival alone" {
  var plan = flat_plan()
  plan.field.add(thing(:stage, 90, 300, 2))
  tab = open_plan(plan)
  tab.click(role(:tab, "Obstacles"))
  tab.click(css(".heading", showing: "From Fri"))
  tab.focus(role(:field, "Last day"))
  for _ in 0..5 {
    if tab.value("Last day") != "3" { tab.press("down") }
  }

  expect tab.texts(css(".heading small")) == ["Fri to Sat"]
}

test "no last day that's on offer changes the arrival, and each from the arrival on is offered" {
  set_time_limit(2m)
  var plan = flat_plan()
  stage = thing(:stage, 90, 300, each(0..5))
  plan.field.add(stage)
  tab = open_plan(plan)
  tab.click(role(:tab, "Obstacles"))
  tab.click(css(".heading"))
  tab.focus(role(:field, "Last day"))
  var reached = Set<Int>()
  for key in List.filled(5, "down") + List.filled(5, "up") {
    tab.press(key)
    now = saved_plan(tab).field.obstacles[0]
    expect now.arrives == stage.arrives
    if now.last_day is some(day) { reached.add(day) }
  }

  expect reached.size == 5 - stage.arrives and saved_plan(tab) == plan
}

test "a width that would pass the bar's mast is refused, and the stage stays where it is" {
  tab = open_empty_field()
  tab.click("Add Stage")
  enter(tab, "From office", "100")
  for (typed, width) in [(150, 30), (101, 30), (100, 100), (15, 15)] {
    enter(tab, "Width", "{typed}")
    expect saved_plan(tab).field.obstacles.map(it => (it.start, it.width)) == [(100, width)]
    expect tab.is_visible("Enter 1 to 100.") == (typed != width)
  }
}
