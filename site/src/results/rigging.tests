import test_tabs { BrowserTab, css }
import ../pages { enter_slack, open_plan }
import ../rules/samples { lopsided_plan, modest_plan, relayed_hill }

test "each card has its own end's figures" with test_tabs {
  tab = open_plan(lopsided_plan())

  // The bar's antenna is 2.9 m higher, which is 0.83° over 200 m.
  expect tab.texts(css("[data-rigging=office] dd"))
    == ["6.1 m", "200° S", "0.8° up", "19 m", "2 m", "60 to 200 Mbit/s"]
  expect tab.texts(css("[data-rigging=bar] dd"))
    == ["4.0 m", "020° N", "0.8° down", "106 m", "2 m", "100 Mbit/s"]
  expect tab.attribute(css("[data-rigging=bar] .needle"), "transform") == "rotate(20)"
}

test "the ends aim at the relay, and its card has each antenna's aim, in print too" with test_tabs {
  var plan = relayed_hill()
  plan.move_relay(100)
  plan.rig_at(:relay).set_height(710)
  if edit plan.relay is some(relay) { relay.fit(:bar, :rook, :cymbal) }
  tab = open_plan(plan)
  tab.set_printing(true)

  // The relay's antennas are 10.1 m above the ends', which is 5.8° over 100 m and 1.9° over 300 m.
  expect tab.texts(css("[data-rigging=office] dd"))[1..3] == ["070° E", "5.8° up"]
  expect tab.texts(css("[data-rigging=bar] dd"))[1..3] == ["250° W", "1.9° up"]
  expect tab.texts(css("[data-rigging=relay] dd"))
    == ["7.1 m", "2 × 20 m", "2 m each", "250° W", "5.8° down", "070° E", "1.9° down"]
  expect tab.texts(css("[data-facing] p")) == ["Wren 5, Tea Tray panel", "Rook 2, Cymbal dish"]
  expect tab.is_visible("100 m from the office, and 300 m from the bar")
  expect tab.is_visible(css("#relay")) and tab.is_visible(css("#kit th", text: "Relay"))
}

test "each card says how much of a cable is slack, on screen and in print" with test_tabs {
  plan = each(modest_plan(), relayed_hill())
  tab = open_plan(plan)
  enter_slack(tab, 5)
  tab.set_printing(each(false, true))
  for side in ["office", "bar"] {
    expect card(tab, side)[6..10] == ["Cable to cut", "21 m", "Of which slack", "5 m"]
  }

  if plan.relay is not none {
    expect card(tab, "relay")[2..6] == ["Cables to cut", "2 × 21 m", "Of which slack", "5 m each"]
  }
}

// Each label on a rigging card, and then its figure.
fn card(tab: BrowserTab, station: Str) -> List<Text> {
  tab.texts(css("[data-rigging={station}] dl > *"))
}
