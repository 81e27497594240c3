import test_tabs { css, open_blank_tab, open_tab }
import ./pages { open_plan, saved_plan }
import ./rules/samples { flat_plan, lopsided_plan }

with test_tabs

test "a saved file opens as the same plan in another browser" {
  tab = open_plan(lopsided_plan())
  tab.click("Save to a file")
  file = tab.downloads()[0]
  expect file.name == "Office to Test bar.json"
  other = open_tab("/", browser: "laptop")
  other.add_file("plan.json", "application/json", file.body)
  other.type(css("input[type=file]"), "plan.json")
  expect saved_plan(other) == lopsided_plan()
}

test "a file that's damaged, or whose cable is too long, is turned away" {
  good = json.encode(flat_plan())
  text = each(
    "",
    good[..90],
    good.replace(`"ground_run":10`, `"ground_run":83`),
    good.replace(`"day_count":5`, `"day_count":0`),
  )
  tab = open_plan(lopsided_plan())
  tab.add_file("plan.json", "application/json", text.bytes)
  tab.type(css("input[type=file]"), "plan.json")
  expect tab.has_text(css(".toast"), "nothing has changed") and saved_plan(tab) == lopsided_plan()
}

test "an example opens on the day that fails, and Undo brings the old plan back" {
  tab = open_plan(flat_plan())
  tab.click("Start from")
  tab.click("One truck, for one day")
  expect tab.texts(css(".today")) == ["Saturday"] and tab.is_visible("Office to Hilltop Arms")
  tab.click(css("[data-day='4']"))
  expect tab.texts(css(".caption.absent text")) == ["Ice delivery", "gone"]
  tab.click("Undo")
  expect saved_plan(tab) == flat_plan()
}

test "the page says when what was saved can't be read" {
  tab = open_blank_tab()
  tab.store(:local, "plan", "[")
  tab.visit("/")
  expect tab.has_text(css(".notice"), "couldn't be read")
}
