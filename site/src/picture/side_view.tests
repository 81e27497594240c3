import test_tabs { BrowserTab, css }
import ../pages { open_plan }
import ../rules/samples { lopsided_plan }

with test_tabs

fn drawn(tab: BrowserTab, selector: Str, attribute: Str) -> Text {
  tab.attribute(css("#side-view {selector}"), attribute) else panic("it has no {attribute}")
}

// Here a metre along is 3.9 units from x = 110, and a metre up is 32 units from y = 384.
test "everything is drawn where the plan puts it" {
  tab = open_plan(lopsided_plan())
  expect ["x1", "y1", "x2", "y2"].map(name => drawn(tab, ".sight", name))
    == ["110", "188.8", "890", "96"]
  expect drawn(tab, ".ground", "points").contains("870.5,384 890,224 1009,224")
  expect drawn(tab, "[data-end=bar]", "transform") == "translate(890 224)"
  expect drawn(tab, "[data-end=bar] .grip", "transform") == "translate(0 -128)"
  expect drawn(tab, ".outline", "points").starts_with("734,256 ")
  expect drawn(tab, ".outline", "points").contains("812,256 812,384")

  // Halfway along, the oval runs from 6.58 m up to 8.52 m.
  expect drawn(tab, ".oval", "points").contains(" 500,173.4 ")
  expect drawn(tab, ".oval", "points").contains(" 500,111.4 ")

  // The gauge runs from the oval at 7.64 m down to the crowd at 4 m.
  expect drawn(tab, ".gauge", "d") == "M728 139.5h12h-6V256h-6h12"
  expect tab.has_text(css(".hint"), "at 8.2 times the scale")
}
