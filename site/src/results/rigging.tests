import test_tabs { css }
import ../pages { open_plan }
import ../rules/samples { lopsided_plan }

test "each card has its own end's figures" with test_tabs {
  tab = open_plan(lopsided_plan())

  // The bar's antenna is 2.9 m higher, which is 0.83° over 200 m.
  expect tab.texts(css("[data-rigging=office] dd"))
    == ["6.1 m", "200° S", "0.8° up", "19 m", "60 to 200 Mbit/s"]
  expect tab.texts(css("[data-rigging=bar] dd"))
    == ["4.0 m", "020° N", "0.8° down", "106 m", "100 Mbit/s"]
  expect tab.attribute(css("[data-rigging=bar] .needle"), "transform") == "rotate(20)"
}
