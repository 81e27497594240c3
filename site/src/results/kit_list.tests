import test_tabs { css }
import ../pages { open_plan }
import ../rules/samples { lopsided_plan, relayed_hill, rig_of }

test "the kit list counts and prices each end's parts" with test_tabs {
  tab = open_plan(lopsided_plan())
  expect tab.texts(css("#kit thead th")) == ["Part", "Office", "Bar", "Both", "Hire"]
  expect tab.texts(css("#kit tbody tr")) == [
    "Wren 5 radio – 1 1 £45",
    "Kestrel 5 radio 1 – 1 £110",
    "Coaster patch – 1 1 £10",
    "Tea Tray panel 1 – 1 £30",
    "Toadstool tripod – 1 1 £20",
    "Maypole guyed mast 1 – 1 £35",
    "Mudlark armoured cable 19 m – 19 m £38",
    "Glowworm fibre cable – 106 m 106 m £318",
    "Pole section One for each 2 m of guyed mast 4 – 4 £32",
    "Guy rope Three for each 4 m of guyed or pump-up mast 6 – 6 £12",
    "Ground stake One for each guy rope 6 – 6 £6",
    "Sandbag Three for a tripod – 3 3 £6",
    "Tilt bracket One for each antenna 1 1 2 £12",
    "Power injector One for each radio 1 1 2 £16",
    "Weatherproof plug Two for each cable 2 2 4 £8",
    "Surge arrester One for a copper cable 1 – 1 £9",
    "Fibre converter Two for a fibre cable – 2 2 £60",
    "Cable strap One for each metre of climb 7 4 11 £11",
  ]
  expect tab.texts(css("#kit header p")) == ["Office £297 + bar £481 = £778"]
  expect tab.is_visible("This link isn't approved, so don't order this kit yet.")
}

test "the relay has a column, with one mast and two of what each radio needs" with test_tabs {
  var plan = relayed_hill()
  plan.rig_at(:relay) = rig_of(:wren, :tea_tray, :pole, 610, :bootlace, 31)
  tab = open_plan(plan)
  expect tab.texts(css("#kit thead th")) == ["Part", "Office", "Relay", "Bar", "All", "Hire"]
  expect tab.texts(css("#kit tbody tr")) == [
    "Wren 5 radio 1 2 1 4 £180",
    "Tea Tray panel 1 2 1 4 £120",
    "Maypole guyed mast 1 1 1 3 £105",
    "Bootlace light cable – 80 m – 80 m £80",
    "Mudlark armoured cable 18 m – 18 m 36 m £72",
    "Pole section One for each 2 m of guyed mast 3 4 3 10 £80",
    "Guy rope Three for each 4 m of guyed or pump-up mast 6 6 6 18 £36",
    "Ground stake One for each guy rope 6 6 6 18 £18",
    "Tilt bracket One for each antenna 1 2 1 4 £24",
    "Power injector One for each radio 1 2 1 4 £32",
    "Weatherproof plug Two for each cable 2 4 2 8 £16",
    "Surge arrester One for a copper cable 1 2 1 4 £36",
    "Cable strap One for each metre of climb 6 14 6 26 £26",
  ]
  expect tab.texts(css("#kit header p")) == ["Office £221 + relay £383 + bar £221 = £825"]
}
