// Says how high a mast's antenna should be, and offers to put it there.
import ../editor
import ../reasons
import ../rules/advice
import ../rules/plan { Station }
import ../rules/rig { Rig }
import ../rules/verdict { headroom }
import ../words

pub const button_label = "Use that height"

// The button is for the height that's named last.
pub view HeightAdvice(station: Station, rig: Rig, on.accept: Int) {
  live spare = "{words.metres(headroom)} to spare"
  live is_relay = station == :relay
  live here = if @is_relay { "at the relay" } else { "at this end" }
  live others = match station {
    :end(side) => "the {editor.plan.station_on(side, side.other()).name()} as it is"
    :relay => "the ends as they are"
  }

  <p class="advice">
    match advice.lowest_clear(editor.plan, station) {
      some(clear) => {
        roomy = advice.lowest_with_headroom(editor.plan, station)
        "With {@others}, "
        if roomy is none { "no height {@here} leaves {@spare}, but " }
        "{if @is_relay { "each" } else { "the" }} oval is clear every day from "
        <b>{words.metres(clear)}</b>
        if roomy is some(height) {
          " up, and has {@spare} from "
          <b>{words.metres(height)}</b>
        }
        " up. "
        offered = roomy else clear
        if rig.shortfall(offered) is some(shortfall) {
          {reasons.remedy(shortfall)}
        } else if offered != rig.height {
          <button class="link" on.click={on.accept(offered)}>{button_label}</button>
        }
      }
      none => "No height {@here} clears {if @is_relay { "both ovals" } else { "the oval" }}, with {@others}."
    }
  </p>
}
