import test_tabs { css, open_tab }
import ../pages { open_plan, saved_plan }
import ../rules/samples { flat_plan, thing }

with test_tabs

test "the cheapest kit mends the example, and asking twice changes nothing more" {
  tab = open_tab("/")
  tab.click("Find the cheapest kit")
  expect tab.texts(css(".stamp")) == ["Approved"]
  tab.click("Find the cheapest kit")
  expect tab.is_visible("Nothing cheaper was found, so your kit stays as it is.")
  tab.click("Undo")
  expect tab.texts(css(".stamp")) == ["Not approved"]
}

test "the page says when no kit can work" {
  var plan = flat_plan()
  plan.field.add(thing(:wheel, 90, 2500, 2))
  tab = open_plan(plan)
  tab.click("Find the cheapest kit")
  expect tab.has_text(css(".toast"), "No kit in the catalog works here.")
    and saved_plan(tab) == plan
}
