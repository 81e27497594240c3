// The fields that pick a rig, at either end or at the relay.
import ../editor
import ../reasons
import ../rules/catalog { Antenna, Cable, Mast, Radio }
import ../rules/kit { Part }
import ../rules/plan { Station }
import ../rules/rig { Refusal, Rig, highest_height, lowest_height }
import ./height_advice { HeightAdvice }
import ./inputs { HeightField, PartPicker, WholeField }
import ./refusals { FieldName }

// `facing` tells the relay's two sides apart.
pub view RadioPickers(rig: Rig, facing: Str = "", on.pick: Part) {
  <PartPicker
    label="Radio{facing}"
    choices={Radio.all.map(it => Part.radio(it))}
    chosen={:radio(rig.radio)}
    band={rig.radio.band}
    on.pick={on.pick(value)}
  />
  <PartPicker
    label="Antenna{facing}"
    choices={Antenna.all.map(it => Part.antenna(it))}
    chosen={:antenna(rig.antenna)}
    band={rig.radio.band}
    on.pick={on.pick(value)}
  />
}

pub fn equip(edit rig: Rig, part: Part) {
  match part {
    :radio(radio) => rig.radio = radio
    :antenna(antenna) => rig.antenna = antenna
    else => panic("only a radio or an antenna is picked here")
  }
}

pub view MastFields(station: Station, rig: Rig) {
  live band = rig.radio.band
  live owner = "the {station.name()}"
  live refusal = refusals.keeper()

  // `label` names the control that was used. Only the same one's next use drops its reason.
  fn change(label: Str, make_change: fn(edit Rig) fails Refusal) {
    name = FieldName { label, owner: @owner }
    @refusal.begin_entry(name)
    editor.change(plan => make_change(edit plan.rig_at(station))) catch reason {
      @refusal.refuse(name, reasons.explain(reason))
    }
  }

  <PartPicker
    label="Mast"
    choices={Mast.all.map(it => Part.mast(it))}
    chosen={:mast(rig.mast)}
    band={@band}
    on.pick={if value is :mast(mast) { change("Mast", it => it.set_mast(mast)) }}
  />
  <PartPicker
    label="Cable"
    choices={Cable.all.map(it => Part.cable(it))}
    chosen={:cable(rig.cable)}
    band={@band}
    on.pick={if value is :cable(cable) { change("Cable", it => it.set_cable(cable)) }}
  />
  <div class="pair">
    <HeightField
      label="Antenna height"
      owner={@owner}
      amount={rig.height}
      low={lowest_height}
      high={highest_height}
      on.enter={change("Antenna height", it => it.set_height(value))}
    />
    <WholeField
      label="Socket to mast"
      owner={@owner}
      unit="m"
      amount={rig.ground_run}
      low={0}
      high={250}
      on.enter={change("Socket to mast", it => it.set_ground_run(value))}
    />
  </div>
  if @refusal.reason is some(reason) { <p class="alert warning" role="alert">{reason}</p> }
  <HeightAdvice
    station={station}
    rig={rig}
    on.accept={change("Use that height", it => it.set_height(value))}
  />
  <CableGauge label={if station == :relay { "Each cable run" } else { "Cable run" }} rig={rig}/>
}

// Shows how much of the cable's limit each stretch of the run uses up.
view CableGauge(label: Str, rig: Rig) {
  live climb = rig.height.ceil_div(100)

  <div class="cable-run">
    <p><b>"{label}: {rig.cable_run()} m"</b>" of {rig.cable.limit} m allowed"</p>
    <div class="stretches" aria-hidden="true">
      for index, metres in [rig.ground_run, @climb, rig.slack] key index {
        <span style.width="{F64(metres * 100) / F64(rig.cable.limit)}%"></span>
      }
    </div>
    <p class="legend">
      <span>"{rig.ground_run} m ground"</span>
      <span>"{@climb} m climb"</span>
      <span>"{rig.slack} m slack"</span>
    </p>
  </div>
}
