// Picks the kit for one end.
import ../editor
import ../rules/plan { Side }
import ./rig_fields { MastFields, RadioPickers, equip }

pub view EndPanel(side: Side) {
  live rig = editor.plan.rig(side)

  <RadioPickers rig={@rig} on.pick={editor.change(plan => equip(edit plan.rig(side), value))}/>
  <MastFields station={:end(side)} rig={@rig}/>
}
