import test_tabs { css, role }
import ../pages { open_empty_field, saved_plan, toast_texts }

with test_tabs

const far_socket = "“Socket to mast” for the office wasn't changed. With the climb, that takes 126 m of cable, and Mudlark armoured is limited to 90 m. Glowworm fibre can go that far."

test "a socket that's too far off is still refused in so many words after a refit" {
  tab = open_empty_field()
  tab.type("Socket to mast", "120")
  tab.click("Find the cheapest kit")
  expect toast_texts(tab).sorted() == ["Both ends are refitted, for £228 in all.", far_socket]
  expect saved_plan(tab).office.ground_run == 10
}

test "so it is after a click or a tap on the bar's tab" {
  tab = open_empty_field()
  tab.type("Socket to mast", "120")
  if each(true, false) { tab.click(role(:tab, "Bar")) } else { tab.tap(role(:tab, "Bar")) }
  expect tab.attribute(role(:tab, "Bar"), "aria-selected") == "true"
  expect toast_texts(tab) == [far_socket] and tab.count(css(".fields .alert")) == 0
}

test "leaving the panel gives the range for a length that's outside it, and takes one that isn't" {
  (typed, length, messages) = each(
    ("1200", 200, ["“Mast to mast” wasn't changed. Enter 50 to 1000."]),
    ("300", 300, List<Text>()),
  )
  tab = open_empty_field()
  tab.click(role(:tab, "Site"))
  tab.type("Mast to mast", typed)
  tab.click(role(:tab, "Office"))
  expect saved_plan(tab).length() == length and toast_texts(tab) == messages
}

test "a refused place names its own crowd, and not the one that's added next" {
  tab = open_empty_field()
  tab.click("Add Crowd")
  tab.type("From office", "170")
  tab.click("Add Crowd")
  crowds = saved_plan(tab).field.obstacles
  expect crowds.size == 2 and crowds[0].start == 80
  expect toast_texts(tab) == ["“From office” for Crowd wasn't changed. Enter 0 to 160."]
}

test "a reason that appears above a button doesn't push it out from under the click" {
  tab = open_empty_field()
  tab.click("Add Crowd")
  tab.type("From office", "170")
  button = tab.bounding_box(role(:button, "Remove"))
  tab.point_at(role(:button, "Remove"), button.width / 2.0, 2.0)
  tab.click("Remove")
  expect saved_plan(tab).field.obstacles.is_empty()
}
