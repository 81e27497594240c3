import test_tabs { css }
import ../pages { open_plan }
import ../rules/samples { flat_plan, hill_with, lopsided_plan, thing }

with test_tabs

test "each day has its speeds, its tightest point and its result" {
  tab = open_plan(lopsided_plan())
  expect tab.texts(css("#speeds thead th"))
    == ["Day", "Nearest the oval", "Office → bar", "Bar → office", "Result"]
  rows = tab.texts(css("#speeds tbody tr"))

  // At 160 m the line of sight is at 8.42 m, and the oval's radius is 0.78 m.
  expect rows.size == 5
    and rows[2..4] == [
      "Friday The ground, 4.0 m to spare 200 Mbit/s 100 Mbit/s Works",
      "Saturday Crowd, 3.64 m to spare 60 Mbit/s 100 Mbit/s Fails",
    ]

  // The other way gets just the 100 that's needed.
  expect tab.texts(css("#speeds .danger:not(.badge)")) == ["60 Mbit/s", "60 Mbit/s"]
}

test "the workings add up to the speeds" {
  tab = open_plan(lopsided_plan())
  tab.click("How Sunday's speeds are worked out")
  expect tab.texts(css("[data-sum=office] span"))
    == ["20 dBm", "24 dB", "94 dB", "0 dB", "-50 dBm", "-76 dBm", "10 dB", "16 dB"]
  expect tab.texts(css("[data-sum=bar] span"))
    == ["8 dBm", "24 dB", "94 dB", "0 dB", "-62 dBm", "-92 dBm", "10 dB", "20 dB"]
  expect tab.has_text(css("[data-sum=office]"), "with 14 dB from phones")
  expect tab.has_text(css("[data-sum=bar]"), "with 0 dB from phones")
  expect tab.texts(css("[data-sum=office] p")) == [
    "That's good for 30% of the slower radio's speed. Through these cables, it comes to 60 Mbit/s.",
  ]
}

test "the workings count what's in the oval, until the line of sight is cut" {
  var plan = flat_plan()
  plan.field.add(thing(:truck, 90, 530, 4))
  plan.field.add(thing(:stage, 40, 700, 1).leaving(1))
  tab = open_plan(plan)
  tab.click("How Sunday's speeds are worked out")

  // The truck reaches 27 of the 97 cm to the line of sight.
  expect tab.texts(css("[data-sum=office] span"))
    == ["8 dBm", "30 dB", "94 dB", "6 dB", "-62 dBm", "-90 dBm", "10 dB", "18 dB"]
  tab.click(css("[data-day='1']"))
  expect tab.texts(css(".workings"))
    == ["The antennas can't see each other, so nothing gets through."]
}

test "the workings show both hops, each with its own length and noise" {
  var plan = hill_with(:crowd, 300, 320, 250, (0, none))
  plan.move_relay(210)
  tab = open_plan(plan)
  tab.click("How Sunday's speeds are worked out")
  expect tab.texts(css("details h3")) == [
    "The office's hop, 210 m", "Office → relay", "Relay → office",
    "The bar's hop, 190 m", "Relay → bar", "Bar → relay",
  ]

  // The crowd is 90 m from the relay, and 80 m from the bar.
  expect tab.texts(css("[data-hop=office] [data-sum=office] span"))
    == ["8 dBm", "30 dB", "95 dB", "0 dB", "-57 dBm", "-83 dBm", "10 dB", "16 dB"]
  expect tab.texts(css("[data-hop=bar] [data-sum=office] span"))
    == ["8 dBm", "30 dB", "94 dB", "0 dB", "-56 dBm", "-82 dBm", "10 dB", "16 dB"]
  expect tab.texts(css("[data-hop=office] [data-sum=bar] p")) == [
    "That's good for 50% of the slower radio's speed. The hops take turns on one band, which halves that. Through these cables, it comes to 50 Mbit/s.",
  ]
  expect tab.texts(css(".slower")) == [
    "Each direction gets the speed of its slower hop: 30 Mbit/s to the bar, and 30 Mbit/s to the office.",
  ]
}

test "a day on which the relay is covered says so, and has no sums" {
  tab = open_plan(hill_with(:truck, 184, 200, 300, (3, 3)))
  expect tab.texts(css("#speeds tbody tr"))[3..] == [
    "Saturday Truck covers the relay No link No link Fails",
    "Sunday The ground, 5.03 m to spare 50 Mbit/s 50 Mbit/s Works",
  ]
  tab.click(css("[data-day='3']"))
  tab.click("How Saturday's speeds are worked out")
  expect tab.texts(css(".workings")) == ["Truck covers the relay, so nothing gets through."]
}
