// Keeps the reason for a refused entry where it can be read.
import widgets/toasts
import ../editor
import ../presses

// `owner` is the mast or the obstacle that the field belongs to, if there is one.
pub data FieldName { label: Text, owner: Text? = none }

data Refused { field: FieldName, reason: Text }

// A view shows `reason` beside its fields. When the view goes, or the plan changes, or another of
// its fields is used, the reason moves to a toast. Only a new entry in the same field drops it.
pub helper keeper() {
  var latest: Refused? = none
  var is_announced = false
  live shown = presses.steady(@latest)

  pub live reason = @shown.value?.reason

  pub fn begin_entry(field: FieldName) {
    if @latest?.field == field { @latest = none } else { move_to_toast() }
  }

  pub fn refuse(field: FieldName, reason: Str) {
    refused = Refused { field, reason }

    // The click that sent this entry may be a long scroll away from the field.
    @is_announced = presses.is_down
    if @is_announced { announce(refused) }
    @latest = refused
  }

  fn move_to_toast() {
    if @latest is some(refused) and not @is_announced { announce(refused) }
    @latest = none
  }

  task follow_plan {
    restart on editor.plan

    on_exit(() => move_to_toast())
    await until false
  }
}

// It's a warning because later toasts never push one of those out.
action announce(refused: Refused) {
  overlap if running

  await until not presses.is_down
  owner = if refused.field.owner is some(name) { " for {name}" } else { "" }
  toasts.show(
    "“{refused.field.label}”{owner} wasn't changed. {refused.reason}",
    kind: :warning,
    duration: 15s,
  )
}
