// The fields that pick a rig, at either end or at the relay.
import ../editor
import ../rules/catalog { Antenna, Cable, Mast, Radio }
import ../rules/kit { Part }
import ../rules/plan { Station }
import ../rules/rig { Refusal, Rig, farthest_socket, highest_height, lowest_height }
import ./height_advice { HeightAdvice }
import ./inputs { NumberField, PartPicker }
import ./numbers
import ./refusals { FieldName, Warning }

// `facing` tells the relay's two sides apart.
pub view RadioPickers(rig: Rig, facing: Str = "", on.pick: Part) {
  <PartPicker
    label="Radio{facing}"
    choices={Radio.all.map(it => Part.radio(it))}
    chosen={:radio(rig.radio)}
    band={rig.radio.band}
    on.pick={on.pick(value)}
  />
  <PartPicker
    label="Antenna{facing}"
    choices={Antenna.all.map(it => Part.antenna(it))}
    chosen={:antenna(rig.antenna)}
    band={rig.radio.band}
    on.pick={on.pick(value)}
  />
}

pub fn equip(edit rig: Rig, part: Part) {
  match part {
    :radio(radio) => rig.radio = radio
    :antenna(antenna) => rig.antenna = antenna
    else => panic("only a radio or an antenna is picked here")
  }
}

// The controls that share a mast's warning, and what a toast calls each.
table Control | label: Str {
  mast        | "Mast"
  cable       | "Cable"
  height      | "Antenna height"
  socket      | "Socket to mast"
  advice      | height_advice.button_label
}

pub view MastFields(station: Station, rig: Rig) {
  live band = rig.radio.band
  live owner = "the {station.name()}"
  live warning = refusals.keeper()

  fn change(control: Control, make_change: fn(edit Rig) fails Refusal) {
    field = FieldName { label: control.label, owner: @owner }
    @warning.attempt(field, () => editor.change(plan => make_change(edit plan.rig_at(station))))
  }

  <PartPicker
    label={Control.mast.label}
    choices={Mast.all.map(it => Part.mast(it))}
    chosen={:mast(rig.mast)}
    band={@band}
    on.pick={if value is :mast(mast) { change(:mast, it => it.set_mast(mast)) }}
  />
  <PartPicker
    label={Control.cable.label}
    choices={Cable.all.map(it => Part.cable(it))}
    chosen={:cable(rig.cable)}
    band={@band}
    on.pick={if value is :cable(cable) { change(:cable, it => it.set_cable(cable)) }}
  />
  <div class="pair">
    <NumberField
      label={Control.height.label}
      owner={@owner}
      unit="m"
      amount={rig.height}
      range={numbers.height(lowest_height, highest_height)}
      on.enter={change(:height, it => it.set_height(value))}
    />
    <NumberField
      label={Control.socket.label}
      owner={@owner}
      unit="m"
      amount={rig.ground_run}
      range={numbers.whole(0, farthest_socket)}
      on.enter={change(:socket, it => it.set_ground_run(value))}
    />
  </div>
  <Warning reason={@warning.reason}/>
  <HeightAdvice
    station={station}
    rig={rig}
    on.accept={change(:advice, it => it.set_height(value))}
  />
  <CableGauge label={if station == :relay { "Each cable run" } else { "Cable run" }} rig={rig}/>
}

// Shows how much of the cable's limit each stretch of the run uses up.
view CableGauge(label: Str, rig: Rig) {
  live climb = rig.height.ceil_div(100)

  <div class="cable-run">
    <p><b>"{label}: {rig.cable_run()} m"</b>" of {rig.cable.limit} m allowed"</p>
    <div class="stretches" aria-hidden="true">
      for index, metres in [rig.ground_run, @climb, rig.slack] key index {
        <span style.width="{F64(metres * 100) / F64(rig.cable.limit)}%"></span>
      }
    </div>
    <p class="legend">
      <span>"{rig.ground_run} m ground"</span>
      <span>"{@climb} m climb"</span>
      <span>"{rig.slack} m slack"</span>
    </p>
  </div>
}
