import test_tabs { css }
import ../pages { open_plan }
import ../rules/samples { lopsided_plan }

with test_tabs

test "each day has its speeds, its tightest point and its result" {
  tab = open_plan(lopsided_plan())
  rows = tab.texts(css("#speeds tbody tr"))

  // At 160 m the line of sight is at 8.42 m, and the oval's radius is 0.78 m.
  expect rows.size == 5
    and rows[2..4] == [
      "Friday The ground, 4.0 m to spare 200 Mbit/s 100 Mbit/s Works",
      "Saturday Crowd, 3.64 m to spare 60 Mbit/s 100 Mbit/s Fails",
    ]
}

test "the workings add up to the speeds" {
  tab = open_plan(lopsided_plan())
  tab.click("How Sunday's speeds are worked out")
  expect tab.texts(css("[data-sum=office] span"))
    == ["20 dBm", "24 dB", "94 dB", "0 dB", "-50 dBm", "-76 dBm", "10 dB", "16 dB"]
  expect tab.texts(css("[data-sum=bar] span"))
    == ["8 dBm", "24 dB", "94 dB", "0 dB", "-62 dBm", "-92 dBm", "10 dB", "20 dB"]
  expect tab.texts(css("[data-sum=office] p")) == [
    "That's good for 30% of the slower radio's speed. Through these cables, it comes to 60 Mbit/s.",
  ]
}
