// What to load on the buggy for each mast, and what it costs to hire.
import ./catalog { Antenna, Cable, Mast, Radio }
import ./plan { Plan, Side }
import ./relay { Relay }
import ./rig { Rig }

pub table Fitting | label: Str          | rule: Str                                     | price: Int {
  section         | "Pole section"      | "One for each 2 m of guyed mast"              | 8
  guy_rope        | "Guy rope"          | "Three for each 4 m of guyed or pump-up mast" | 2
  stake           | "Ground stake"      | "One for each guy rope"                       | 1
  sandbag         | "Sandbag"           | "Three for a tripod"                          | 2
  pad             | "Outrigger pad"     | "Four for a tower"                            | 5
  bracket         | "Tilt bracket"      | "One for each antenna"                        | 6
  injector        | "Power injector"    | "One for each radio"                          | 8
  plug            | "Weatherproof plug" | "Two for each cable"                          | 2
  arrester        | "Surge arrester"    | "One for a copper cable"                      | 9
  converter       | "Fibre converter"   | "Two for a fibre cable"                       | 30
  strap           | "Cable strap"       | "One for each metre of climb"                 | 1
}

pub type Part = radio(Radio) | antenna(Antenna) | mast(Mast) | cable(Cable) | fitting(Fitting)

pub fn Part.price(self) -> Int {
  match self {
    :radio(radio) => radio.price
    :antenna(antenna) => antenna.price
    :mast(mast) => mast.price
    :cable(cable) => cable.price
    :fitting(fitting) => fitting.price
  }
}

spec fn one_if(is_so: Bool) -> Int {
  if is_so { 1 } else { 0 }
}

// What a person would count out from the words that are printed beside a fitting, without knowing
// which fitting it is. Part of a length counts as a whole one. A rule that's reworded has to be
// given its meaning here.
spec fn count_by_rule(rig: Rig, rule: Str) -> Int? {
  (is_guyed, is_fibre) = (rig.mast is :pole | :pump_up, rig.cable == :glowworm)
  guy_ropes = 3 * one_if(is_guyed) * rig.height.ceil_div(400)
  match rule {
    "One for each 2 m of guyed mast" => one_if(rig.mast == :pole) * rig.height.ceil_div(200)
    "Three for each 4 m of guyed or pump-up mast" | "One for each guy rope" => guy_ropes
    "Three for a tripod" => 3 * one_if(rig.mast == :tripod)
    "Four for a tower" => 4 * one_if(rig.mast == :tower)
    "One for each antenna" | "One for each radio" => 1
    "Two for each cable" => 2
    "One for a copper cable" => one_if(not is_fibre)
    "Two for a fibre cable" => 2 * one_if(is_fibre)
    "One for each metre of climb" => rig.height.ceil_div(100)
    else => none
  }
}

// How many of a part one rig takes. Cable is counted in metres.
pub fn needed(rig: Rig, part: Part) -> Int {
  // An end gets just what it picked, and the fittings that their printed rules give it.
  claim match part {
    :radio(radio) => result == one_if(radio == rig.radio)
    :antenna(antenna) => result == one_if(antenna == rig.antenna)
    :mast(mast) => result == one_if(mast == rig.mast)
    :cable(cable) => result == one_if(cable == rig.cable) * rig.cable_run()
    :fitting(fitting) => some(result) == count_by_rule(rig, fitting.rule)
  }

  match part {
    :radio(radio) if radio == rig.radio => 1
    :antenna(antenna) if antenna == rig.antenna => 1
    :mast(mast) if mast == rig.mast => 1
    :cable(cable) if cable == rig.cable => rig.cable_run()
    :fitting(fitting) => fittings_needed(rig, fitting)
    else => 0
  }
}

fn fittings_needed(rig: Rig, fitting: Fitting) -> Int {
  match fitting {
    :section if rig.mast == :pole => rig.height.ceil_div(200)
    :guy_rope | :stake if rig.mast is :pole | :pump_up => 3 * rig.height.ceil_div(400)
    :sandbag if rig.mast == :tripod => 3
    :pad if rig.mast == :tower => 4
    :bracket | :injector => 1
    :plug => 2
    :arrester if rig.cable != :glowworm => 1
    :converter if rig.cable == :glowworm => 2
    :strap => rig.height.ceil_div(100)
    else => 0
  }
}

// How many of a part the relay takes.
pub fn needed_by_relay(relay: Relay, part: Part) -> Int {
  // The mast, and what it's made of or held up by, count once. The rest count once for each radio.
  claim result == match part {
    :mast(_) | :fitting(:section | :guy_rope | :stake | :sandbag | :pad) => needed(relay.rig, part)
    :radio(radio) => one_if(radio == relay.rig.radio) + one_if(radio == relay.bar_radio)
    :antenna(antenna) => one_if(antenna == relay.rig.antenna) + one_if(antenna == relay.bar_antenna)
    else => 2 * needed(relay.rig, part)
  }

  near = needed(relay.facing(:office), part)
  if is_shared(part) { near } else { near + needed(relay.facing(:bar), part) }
}

fn is_shared(part: Part) -> Bool {
  part is :mast(_) | :fitting(:section | :guy_rope | :stake | :sandbag | :pad)
}

fn all_parts() -> List<Part> {
  claim every part: Part { result.count(other => other == part) == 1 }

  var parts = List<Part>()
  for radio in Radio.all { parts.push(:radio(radio)) }
  for antenna in Antenna.all { parts.push(:antenna(antenna)) }
  for mast in Mast.all { parts.push(:mast(mast)) }
  for cable in Cable.all { parts.push(:cable(cable)) }
  for fitting in Fitting.all { parts.push(:fitting(fitting)) }
  parts
}

pub data Line { part: Part, office: Int, bar: Int, relay: Int }

pub fn Line.total(self) -> Int { @office + @relay + @bar }

pub fn Line.price(self) -> Int { @total() * @part.price() }

spec fn is_needed(office: Rig, bar: Rig, relay: Relay?, part: Part) -> Bool {
  needed(office, part) > 0
    or needed(bar, part) > 0
    or (relay is some(placed) and needed_by_relay(placed, part) > 0)
}

pub fn kit_list(office: Rig, bar: Rig, relay: Relay?) -> List<Line> {
  // Each line has just what each mast needs.
  claim every line in result {
    line.office == needed(office, line.part)
      and line.bar == needed(bar, line.part)
      and line.relay == if relay is some(placed) { needed_by_relay(placed, line.part) } else { 0 }
  }

  // A part that any mast needs is on exactly one line, and no other part is on any.
  claim every part: Part {
    result.count(line => line.part == part) == one_if(is_needed(office, bar, relay, part))
  }

  parts = all_parts()
  var lines = List<Line>()
  for index, part in parts {
    invariant every wanted: Part {
      lines.count(line => line.part == wanted)
        == if is_needed(office, bar, relay, wanted) {
          parts[..index].count(other => other == wanted)
        } else {
          0
        }
    }

    line = Line {
      part,
      office: needed(office, part),
      bar: needed(bar, part),
      relay: if relay is some(placed) { needed_by_relay(placed, part) } else { 0 },
    }

    if line.office > 0 or line.bar > 0 or line.relay > 0 { lines.push(line) }
  }

  lines
}

pub fn price_of(rig: Rig) -> Int { all_parts().sum(part => needed(rig, part) * part.price()) }

pub fn price_of_relay(relay: Relay) -> Int {
  all_parts().sum(part => needed_by_relay(relay, part) * part.price())
}

// What must never happen to the crew: they reach an end and can't build it from its own column.
pub proof fn an_end_can_be_built(rig: Rig) {
  claim needed(rig, :radio(rig.radio)) == 1 and needed(rig, :fitting(:injector)) == 1
  claim needed(rig, :antenna(rig.antenna)) == 1 and needed(rig, :mast(rig.mast)) == 1
  claim rig.ground_run * 100 + rig.height
    <= needed(rig, :cable(rig.cable)) * 100
    <= rig.cable.limit * 100
  claim if rig.mast == :pole { needed(rig, :fitting(:section)) * 200 >= rig.height }
  claim needed(rig, :fitting(:stake)) == needed(rig, :fitting(:guy_rope))
}

// Nor may a mast go up with too little to hold it, or a copper cable bring lightning indoors.
pub proof fn an_end_is_safe(rig: Rig) {
  claim match rig.mast {
    :tripod => needed(rig, :fitting(:sandbag)) >= 3
    :pole | :pump_up =>
      needed(rig, :fitting(:guy_rope)) >= 3 and needed(rig, :fitting(:guy_rope)) % 3 == 0
    :tower => needed(rig, :fitting(:pad)) >= 4
  }

  claim rig.cable == :glowworm or needed(rig, :fitting(:arrester)) >= 1
}

// Nor may the relay's crew be short of anything for its second radio, or be sent a second mast.
pub proof fn a_relay_can_be_built(relay: Relay) {
  spec rig = relay.rig
  claim needed_by_relay(relay, :mast(rig.mast)) == 1
  claim Radio.all.sum(radio => needed_by_relay(relay, :radio(radio))) == 2
  claim Antenna.all.sum(antenna => needed_by_relay(relay, :antenna(antenna))) == 2
  claim needed_by_relay(relay, :fitting(:injector)) == 2
  claim rig.cable == :glowworm or needed_by_relay(relay, :fitting(:arrester)) == 2

  // Its cable cuts into two runs, each of which reaches its antenna and is within the limit.
  claim every end: Side {
    run = relay.facing(end).cable_run()
    needed_by_relay(relay, :cable(rig.cable)) == 2 * run
      and rig.ground_run * 100 + rig.height <= run * 100 <= rig.cable.limit * 100
  }
}

// Nor may any cable be cut, or listed, with a slack other than the one that the plan shows.
pub proof fn every_cable_has_the_slack(plan: Plan, end: Side, side: Side) {
  spec rig = plan.hop(end).rig(side)
  claim rig.slack == plan.slack()
  claim rig.cable_run() == rig.ground_run + rig.height.ceil_div(100) + plan.slack()
  claim needed(rig, :cable(rig.cable)) == rig.cable_run()
}

pub proof fn slack_changes_no_fitting(rig: Rig, other: Rig, fitting: Fitting) {
  require rig.is_same_but_slack(other)

  claim needed(other, :fitting(fitting)) == needed(rig, :fitting(fitting))
}
