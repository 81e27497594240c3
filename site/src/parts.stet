// What the page calls each part, and what it says about it.
import ./rules/catalog { Band, Cable, gain }
import ./rules/kit { Part }
import ./rules/plan { SlackRefusal }
import ./rules/rig { Refusal, Shortfall }
import ./words

pub fn name(part: Part) -> Text {
  match part {
    :radio(radio) => "{radio.label} radio"
    :antenna(antenna) => antenna.label
    :mast(mast) => mast.label
    :cable(cable) => "{cable.label} cable"
    :fitting(fitting) => fitting.label
  }
}

pub fn facts(part: Part, band: Band) -> Text {
  match part {
    :radio(radio) => "{radio.band.label} · {radio.power} dBm · up to {radio.speed} Mbit/s"
    :antenna(antenna) => "Gains {gain(antenna, band)} dB at {band.label}"
    :mast(mast) => "Reaches {words.metres(mast.reach)}"
    :cable(cable) => "Runs of up to {cable.limit} m · {cable.speed} Mbit/s"
    :fitting(fitting) => fitting.rule
  }
}

pub fn price(part: Part) -> Text { "£{part.price()}{if part is :cable(_) { "/m" } else { "" }}" }

pub fn explain(refusal: Refusal) -> Text {
  match refusal {
    :mast_too_short(:tower) => "No mast goes higher than the tower."
    :mast_too_short(mast) =>
      "The {mast.label} stops at {words.metres(mast.reach)}. Pick a taller mast to go higher."
    :cable_too_long(cable, run) => {
      longer = Cable.all.first_where(other => other.limit >= run)
      advice = if longer is some(other) {
        "{other.label} can go that far."
      } else {
        "No cable can go that far."
      }

      "With the climb, that takes {run} m of cable, and {cable.label} is limited to {cable.limit} m. {advice}"
    }
  }
}

pub fn explain_slack(refusal: SlackRefusal) -> Text {
  "That's too much slack at the {refusal.station.name()}. {explain(refusal.reason)}"
}

pub table remedy(shortfall: Shortfall) -> Str {
  :mast  => "That takes a taller mast."
  :cable => "That takes a longer cable."
  :both  => "That takes a taller mast and a longer cable."
}
