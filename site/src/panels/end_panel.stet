// Picks the kit for one end.
import ../editor
import ../parts
import ../rules/advice
import ../rules/catalog { Antenna, Cable, Mast, Radio }
import ../rules/kit { Part }
import ../rules/plan { Side }
import ../rules/rig { Refusal, Rig, highest_height, lowest_height, slack }
import ../rules/verdict { headroom }
import ../words
import ./inputs { HeightField, PartPicker, WholeField }

pub view EndPanel(side: Side) {
  live rig = editor.plan.rig(side)
  live band = @rig.radio.band
  var refusal: Refusal? = none

  fn change(make_change: fn(edit Rig) fails Refusal) {
    @refusal = none
    editor.change(plan => make_change(edit plan.rig(side))) catch reason { @refusal = reason }
  }

  fn pick(part: Part) { change(it => fit(edit it, part)) }

  task forget_refusal {
    restart on @rig

    @refusal = none
  }

  <PartPicker
    label="Radio"
    choices={Radio.all.map(it => Part.radio(it))}
    chosen={:radio(@rig.radio)}
    band={@band}
    on.pick={pick(value)}
  />
  <PartPicker
    label="Antenna"
    choices={Antenna.all.map(it => Part.antenna(it))}
    chosen={:antenna(@rig.antenna)}
    band={@band}
    on.pick={pick(value)}
  />
  <PartPicker
    label="Mast"
    choices={Mast.all.map(it => Part.mast(it))}
    chosen={:mast(@rig.mast)}
    band={@band}
    on.pick={pick(value)}
  />
  <PartPicker
    label="Cable"
    choices={Cable.all.map(it => Part.cable(it))}
    chosen={:cable(@rig.cable)}
    band={@band}
    on.pick={pick(value)}
  />
  <div class="pair">
    <HeightField
      label="Antenna height"
      amount={@rig.height}
      low={lowest_height}
      high={highest_height}
      on.enter={change(it => it.set_height(value))}
    />
    <WholeField
      label="Socket to mast"
      unit="m"
      amount={@rig.ground_run}
      low={0}
      high={250}
      on.enter={change(it => it.set_ground_run(value))}
    />
  </div>
  if @refusal is some(refusal) {
    <p class="alert warning" role="alert">{parts.explain(refusal)}</p>
  }
  <HeightAdvice side={side} on.accept={change(it => it.set_height(value))}/>
  <CableGauge rig={@rig}/>
}

fn fit(edit rig: Rig, part: Part) {
  match part {
    :radio(radio) => rig.radio = radio
    :antenna(antenna) => rig.antenna = antenna
    :mast(mast) => rig.set_mast(mast)
    :cable(cable) => rig.set_cable(cable)
    :fitting(_) => panic("fittings follow from the other parts")
  }
}

// Shows how much of the cable's limit each stretch of the run uses up.
view CableGauge(rig: Rig) {
  live climb = rig.height.ceil_div(100)

  <div class="cable-run">
    <p><b>"Cable run: {rig.cable_run()} m"</b>" of {rig.cable.limit} m allowed"</p>
    <div class="stretches" aria-hidden="true">
      for index, metres in [rig.ground_run, @climb, slack] key index {
        <span style.width="{F64(metres * 100) / F64(rig.cable.limit)}%"></span>
      }
    </div>
    <p class="legend">
      <span>"{rig.ground_run} m ground"</span>
      <span>"{@climb} m climb"</span>
      <span>"{slack} m slack"</span>
    </p>
  </div>
}

// The button is for the height that's named last.
view HeightAdvice(side: Side, on.accept: Int) {
  live rig = editor.plan.rig(side)
  live spare = "{words.metres(headroom)} to spare"

  <p class="advice">
    match advice.lowest_clear(editor.plan, side) {
      some(clear) => {
        roomy = advice.lowest_with_headroom(editor.plan, side)
        "With the {side.other().name} as it is, "
        if roomy is none { "no height at this end leaves {@spare}, but " }
        "the oval is clear every day from "
        <b>{words.metres(clear)}</b>
        if roomy is some(height) {
          " up, and has {@spare} from "
          <b>{words.metres(height)}</b>
        }
        " up. "
        offered = roomy else clear
        if @rig.shortfall(offered) is some(shortfall) {
          {parts.remedy(shortfall)}
        } else if offered != @rig.height {
          <button class="link" on.click={on.accept(offered)}>"Use that height"</button>
        }
      }
      none => "No height at this end clears the oval, with the {side.other().name} as it is."
    }
  </p>
}
