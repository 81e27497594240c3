import test_tabs { css, role }
import ../pages { open_plan, pick, saved_plan }
import ../rules/samples { flat_plan }

with test_tabs

test "each end's kit changes that end alone" {
  tab = open_plan(flat_plan())
  pick(tab, "Radio", "Kestrel 5 radio")
  expect tab.texts(css(".speed")) == ["To bar: 200 Mbit/s", "To office: 150 Mbit/s"]
  tab.click(role(:tab, "Bar"))
  pick(tab, "Antenna", "Coaster patch")
  pick(tab, "Mast", "Toadstool tripod")
  expect tab.texts(css(".speed")) == ["To bar: 200 Mbit/s", "To office: 100 Mbit/s"]
  expect tab.texts(css("[data-end] .height")) == ["6.0 m", "4.0 m"]
  expect saved_plan(tab).office.antenna == :tea_tray
}

test "radios on different bands aren't approved" {
  tab = open_plan(flat_plan())
  expect tab.texts(css(".banner p")) == [
    "It works both ways on all 5 days, at 100 Mbit/s or more, with 5.03 m to spare under the oval.",
  ]
  pick(tab, "Radio", "Rook 2 radio")
  expect tab.texts(css(".stamp")) == ["Not approved"]
  expect tab.has_text(css(".banner"), "The office is on 2.4 GHz and the bar is on 5.8 GHz")
}
