// Adds or removes the relay, and picks its place and its kit.
import icons { Icon }
import ../editor
import ../rules/kit { Part }
import ../rules/oval { shortest_span }
import ../rules/plan { Side }
import ../rules/relay { Relay }
import ./inputs { NumberField }
import ./numbers
import ./rig_fields { MastFields, RadioPickers, equip }

pub view RelayPanel() {
  // It's one button for both, so that it keeps the focus, and Ctrl+Z still reaches the page.
  <button class.primary={editor.plan.relay is none} on.click={add_or_remove()}>
    if editor.plan.relay is none {
      <Icon name={icons.plus}/> "Add a relay"
    } else {
      <Icon name={icons.trash_2}/> "Remove the relay"
    }
  </button>
  if editor.plan.relay is some(relay) {
    <Details relay={relay}/>
  } else {
    <p class="muted">
      "A relay is a third mast that both ends can see, for a bar that the office can't. It starts on the highest free ground."
    </p>
  }
}

fn add_or_remove() {
  editor.change(plan => if plan.relay is none { plan.add_relay() } else { plan.relay = none })
}

view Details(relay: Relay) {
  <NumberField
    label="From office"
    owner="the relay"
    unit="m"
    amount={relay.position}
    range={numbers.whole(shortest_span, editor.plan.length() - shortest_span)}
    on.enter={editor.change(plan => plan.move_relay(value))}
  />
  <MastFields station={:relay} rig={relay.rig}/>
  for end in Side.all {
    <RadioPickers
      rig={relay.facing(end)}
      facing=" facing the {end.name}"
      on.pick={equip_side(end, value)}
    />
  }
}

fn equip_side(end: Side, part: Part) {
  editor.change(plan => {
    if edit plan.relay is some(relay) {
      var rig = relay.facing(end)
      equip(edit rig, part)
      relay.fit(end, rig.radio, rig.antenna)
    }
  })
}
