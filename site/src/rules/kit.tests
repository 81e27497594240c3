import ./samples { rig_of }

test "two unlike ends are counted apart" {
  (office, bar) = (
    rig_of(:kestrel, :tea_tray, :pole, 410, :mudlark, 10),
    rig_of(:wren, :tea_tray, :tripod, 400, :glowworm, 100),
  )
  expect kit_list(office, bar, none).map(line => (line.part, line.office, line.bar)) == [
    (:radio(:wren), 0, 1), (:radio(:kestrel), 1, 0), (:antenna(:tea_tray), 1, 1),
    (:mast(:tripod), 0, 1), (:mast(:pole), 1, 0), (:cable(:mudlark), 17, 0),
    (:cable(:glowworm), 0, 106), (:fitting(:section), 3, 0), (:fitting(:guy_rope), 6, 0),
    (:fitting(:stake), 6, 0), (:fitting(:sandbag), 0, 3), (:fitting(:bracket), 1, 1),
    (:fitting(:injector), 1, 1), (:fitting(:plug), 2, 2), (:fitting(:arrester), 1, 0),
    (:fitting(:converter), 0, 2), (:fitting(:strap), 5, 4),
  ]
  expect price_of(office) == 110 + 30 + 35 + 34 + 24 + 12 + 6 + 6 + 8 + 4 + 9 + 5
}

test "a tower stands on pads, and a pump-up is guyed" {
  lines = kit_list(
    rig_of(:wren, :tea_tray, :tower, 1500, :mudlark, 0),
    rig_of(:wren, :tea_tray, :pump_up, 1200, :mudlark, 0),
    none,
  )
  expect lines.has(Line { part: :fitting(:pad), office: 4, bar: 0, relay: 0 })
  expect lines.has(Line { part: :fitting(:guy_rope), office: 0, bar: 9, relay: 0 })
  expect not lines.any(line => line.part == :fitting(:section))
}

test "the lines' prices add up to the two ends'" (office: Rig, bar: Rig) {
  expect kit_list(office, bar, none).sum(line => line.price()) == price_of(office) + price_of(bar)
}

test "with a relay, the lines' prices add up to the three masts'" (
  office: Rig,
  bar: Rig,
  relay: Relay,
) {
  expect kit_list(office, bar, relay).sum(line => line.price())
    == price_of(office) + price_of_relay(relay) + price_of(bar)
}

test "a relay has one tripod's sandbags or one tower's pads, and two cables' converters" {
  (mast, footing, count) = each((Mast.tripod, Fitting.sandbag, 3), (Mast.tower, Fitting.pad, 4))
  end = rig_of(:wren, :tea_tray, :pole, 600, :mudlark, 10)
  relay = Relay {
    position: 100,
    rig: rig_of(:wren, :tea_tray, mast, 310, :glowworm, 100),
    bar_radio: :swift,
    bar_antenna: :cymbal,
  }

  lines = kit_list(end, end, relay).filter(line => line.relay > 0)
  expect lines.map(line => (line.part, line.relay)) == [
    (:radio(:wren), 1),
    (:radio(:swift), 1),
    (:antenna(:tea_tray), 1),
    (:antenna(:cymbal), 1),
    (:mast(mast), 1),
    (:cable(:glowworm), 212),
    (:fitting(footing), count),
    (:fitting(:bracket), 2),
    (:fitting(:injector), 2),
    (:fitting(:plug), 4),
    (:fitting(:converter), 4),
    (:fitting(:strap), 8),
  ]
}
