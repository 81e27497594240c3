import ./advice
import ./examples { Example }
import ./obstacle { Kind }
import ./plan { Side }
import ./rig { Rig }
import ./samples { awkward_site, thing }

fn describe(rig: Rig) -> Text {
  "{rig.radio.name} {rig.antenna.name} {rig.mast.name} {rig.height} {rig.cable.name}"
}

// The stamp, the last day's speeds, the price, each end's advice, and the kit that's found.
fn answers(plan: Plan) -> (Text, Text) {
  verdict = assess(plan)
  last = verdict.days[plan.calendar.last_day()]
  advised = Side.all
    .flat_map(side => [
      advice.lowest_clear(plan, :end(side)),
      advice.lowest_with_headroom(plan, :end(side)),
    ])
    .map(height => if height is some(centimetres) { "{centimetres}" } else { "-" })
  (
    "{verdict.is_approved()} {last.to_bar}/{last.to_office} £{plan.price()} {advised.join(" ")}",
    cheapest(plan).map(it => "{describe(it.office)}, {describe(it.bar)}") else "no kit",
  )
}

// These answers were recorded from the program, and not worked out by hand. They fix which of two
// kits at one price wins, which no rule says.
test "16 plans with no relay get their recorded stamps, speeds, prices, advice and kits" {
  set_time_limit(2m)
  (plan, figures, found) = each(
    (
      Example.meadow.plan(),
      "false 0/0 £541 1090 1220 940 1050",
      "rook tea_tray pole 600 bootlace, rook tea_tray pump_up 1200 bootlace",
    ),
    (
      Example.valley.plan(),
      "false 0/45 £421 280 370 420 500",
      "wren tea_tray tripod 300 bootlace, wren cymbal pole 550 bootlace",
    ),
    (
      Example.ridge.plan(),
      "false 60/150 £538 840 950 920 1030",
      "wren tea_tray pole 800 bootlace, wren cymbal pole 800 bootlace",
    ),
    (
      Example.blank.plan(),
      "true 100/100 £328 200 200 200 200",
      "sparrow coaster tripod 200 bootlace, sparrow tea_tray tripod 200 bootlace",
    ),
    (
      awkward_site(0),
      "false 0/0 £771 350 430 - -",
      "wren tea_tray tripod 400 glowworm, wren cymbal tripod 250 mudlark",
    ),
    (
      awkward_site(1),
      "false 0/0 £750 - - - -",
      "kestrel coaster tower 1750 glowworm, kestrel cymbal tower 1800 mudlark",
    ),
    (
      awkward_site(2),
      "false 0/0 £918 1740 - - -",
      "sparrow coaster tower 1800 glowworm, sparrow tea_tray tripod 350 mudlark",
    ),
    (
      awkward_site(3),
      "false 0/0 £927 - - - -",
      "swift tea_tray tower 1800 glowworm, swift tea_tray tower 1800 glowworm",
    ),
    (
      awkward_site(4),
      "false 0/0 £1887 340 420 - -",
      "rook tea_tray tripod 400 glowworm, rook tea_tray tripod 400 glowworm",
    ),
    (
      awkward_site(5),
      "false 0/0 £1386 - - 1060 1140",
      "rook tea_tray pole 750 mudlark, sparrow tea_tray pump_up 900 glowworm",
    ),
    (
      awkward_site(6),
      "false 0/0 £1185 400 490 720 970",
      "kestrel tea_tray tripod 350 glowworm, kestrel tea_tray tripod 400 mudlark",
    ),
    (
      awkward_site(7),
      "false 0/0 £1206 1080 1140 - -",
      "kestrel tea_tray pump_up 1150 mudlark, kestrel tea_tray tripod 200 glowworm",
    ),
    (
      awkward_site(8),
      "false 0/0 £1395 1360 - 360 420",
      "kestrel tea_tray tripod 300 mudlark, kestrel tea_tray tripod 400 glowworm",
    ),
    (
      awkward_site(9),
      "false 0/0 £762 790 1020 680 790",
      "sparrow coaster tripod 300 bootlace, sparrow tea_tray pole 800 mudlark",
    ),
    (
      awkward_site(10),
      "false 0/0 £579 - - - -",
      "swift coaster tower 1800 mudlark, swift cymbal pump_up 1100 mudlark",
    ),
    (
      awkward_site(11),
      "false 0/0 £588 - - - -",
      "rook coaster tripod 350 bootlace, rook tea_tray tower 1600 mudlark",
    ),
  )
  expect answers(plan) == (figures, found)
}

fn relayed_site(seed: u8) -> Plan {
  var plan = awkward_site(seed)
  plan.need = min(plan.need, 60)
  plan.add_relay()
  plan.rig_at(:relay).set_ground_run([30, 80][seed % 2])
  plan
}

fn relay_answers(plan: Plan) -> Text {
  found = cheapest(plan) else return "£{plan.price()}, no kit"
  "£{plan.price()}, £{found.price()} with {describe(found.rig_at(:relay))}"
}

test "8 plans with a relay get their recorded prices, and the recorded kit at the relay" {
  set_time_limit(2m)
  (seed, expected) = each(
    (0, "£1216, £780 with wren coaster pole 550 bootlace"),
    (1, "£1395, £2310 with sparrow tea_tray tower 1800 glowworm"),
    (2, "£1363, £1626 with sparrow coaster pump_up 900 mudlark"),
    (3, "£1572, £3067 with sparrow tea_tray tower 1800 glowworm"),
    (4, "£2332, £2137 with wren coaster tripod 350 bootlace"),
    (5, "£2031, £1970 with sparrow tea_tray pole 700 mudlark"),
    (6, "£1630, £1340 with rook tea_tray tripod 400 bootlace"),
    (7, "£1851, £2163 with wren coaster pump_up 1000 glowworm"),
  )
  expect relay_answers(relayed_site(u8(seed))) == expected
}

test "what arrives on the day after the last changes no verdict, search or advice" {
  set_time_limit(2m)
  plan = awkward_site(u8(each(0..8)))
  var fuller = copy plan
  fuller.field.add(thing(each(Kind.crowd, Kind.wheel), 0, 3000, 5))
  expect assess(fuller).days == assess(plan).days
  expect cheapest(fuller).map(it => (it.office, it.bar))
    == cheapest(plan).map(it => (it.office, it.bar))
  for side in Side.all {
    expect advice.lowest_clear(fuller, :end(side)) == advice.lowest_clear(plan, :end(side))
    expect advice.lowest_with_headroom(fuller, :end(side))
      == advice.lowest_with_headroom(plan, :end(side))
  }
}
