// What the page calls each part, and what it says about it.
import ./rules/catalog { Band, gain }
import ./rules/kit { Part }
import ./words

pub fn name(part: Part) -> Text {
  match part {
    :radio(radio) => "{radio.label} radio"
    :antenna(antenna) => antenna.label
    :mast(mast) => mast.label
    :cable(cable) => "{cable.label} cable"
    :fitting(fitting) => fitting.label
  }
}

pub fn facts(part: Part, band: Band) -> Text {
  match part {
    :radio(radio) => "{radio.band.label} · {radio.power} dBm · up to {radio.speed} Mbit/s"
    :antenna(antenna) => "Gains {gain(antenna, band)} dB at {band.label}"
    :mast(mast) => "Reaches {words.metres(mast.reach)}"
    :cable(cable) => "Runs of up to {cable.limit} m · {cable.speed} Mbit/s"
    :fitting(fitting) => fitting.rule
  }
}

pub fn price(part: Part) -> Text { "£{part.price()}{if part is :cable(_) { "/m" } else { "" }}" }
