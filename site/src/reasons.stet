// Why the page won't do what was asked, in words.
import ./rules/catalog { Cable }
import ./rules/obstacle { Obstacle }
import ./rules/plan { SlackRefusal }
import ./rules/rig { Refusal, Rig, Shortfall }
import ./words

pub fn explain(refusal: Refusal) -> Text {
  match refusal {
    :mast_too_short(mast) =>
      "The {mast.label} stops at {words.metres(mast.reach)}. Pick a taller mast to go higher."
    :cable_too_long(cable, run) => {
      longer = Cable.all.first_where(other => other.limit >= run)
      advice = if longer is some(other) {
        "{other.label} can go that far."
      } else {
        "No cable can go that far."
      }

      "With the climb, that takes {run} m of cable, and {cable.label} is limited to {cable.limit} m. {advice}"
    }
  }
}

pub fn explain_slack(refusal: SlackRefusal) -> Text {
  "That's too much slack at the {refusal.station.name()}. {explain(refusal.reason)}"
}

// Why the field can't have this length, if its widest obstacle wouldn't fit.
pub fn too_short(widest: Obstacle?, length: Int) -> Text? {
  obstacle = try widest
  if length >= obstacle.width { return none }
  "{obstacle.title()} is {obstacle.width} m wide, so the field can't be shorter than that."
}

// Why a dragged antenna won't go any higher.
pub fn height_limit(rig: Rig) -> Text {
  if rig.highest() == rig.mast.reach { return "That's the top of the {rig.mast.label}." }
  "The cable is at its limit of {rig.cable.limit} m, counting the climb."
}

// Why an advised height isn't on offer.
pub table remedy(shortfall: Shortfall) -> Str {
  :mast  => "That takes a taller mast."
  :cable => "That takes a longer cable."
  :both  => "That takes a taller mast and a longer cable."
}
