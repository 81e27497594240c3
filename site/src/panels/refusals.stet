// Keeps the reason for a refused entry where it can be read.
import widgets/toasts
import ../editor
import ../presses
import ../reasons
import ../rules/plan { SlackRefusal }
import ../rules/rig { Refusal }
import ./numbers { BadNumber }

// `owner` is the mast or the obstacle that the field belongs to, if there is one.
pub data FieldName { label: Text, owner: Text? = none }

data Refused { field: FieldName, reason: Text }

// Looks after one place on the page where a reason can show. Each number field has such a place
// beside it, for a bad number. A change that the plan refuses goes in a `Warning`, which a mast's
// controls share. Both places can show a reason at once, so they can't share a keeper.
//
// When the view goes, or the plan changes, or another control needs the place, the reason moves to
// a toast. Only a new entry in the same field drops it.
pub helper keeper() {
  var latest: Refused? = none
  var is_announced = false
  live shown = presses.steady(@latest)

  pub live reason = @shown.value?.reason

  // Makes an entry, and keeps the reason if it's refused.
  pub fn attempt(field: FieldName, entry: fn() fails BadNumber | Refusal | SlackRefusal) {
    if @latest?.field == field { @latest = none } else { move_to_toast() }
    entry() catch failure {
      why = match failure {
        BadNumber(number) => number.reason
        Refusal(refusal) => reasons.explain(refusal)
        SlackRefusal(refusal) => reasons.explain_slack(refusal)
      }

      keep(Refused { field, reason: why })
    }
  }

  fn keep(refused: Refused) {
    // The click that sent this entry may be a long scroll away from the field.
    @is_announced = presses.is_down
    if @is_announced { announce(refused) }
    @latest = refused
  }

  fn move_to_toast() {
    if @latest is some(refused) and not @is_announced { announce(refused) }
    @latest = none
  }

  // This waits for ever so that it ends only by being stopped, which happens when the plan changes
  // and when the view goes. So one `on_exit` hears of both.
  task follow_plan {
    restart on editor.plan

    on_exit(() => move_to_toast())
    await until false
  }
}

// Says why the plan refused a change, under the controls that can ask for it.
pub view Warning(reason: Text?) {
  if reason is some(text) { <p class="alert warning" role="alert">{text}</p> }
}

// It's a warning because later toasts never push one of those out.
action announce(refused: Refused) {
  overlap if running

  await until not presses.is_down
  owner = if refused.field.owner is some(name) { " for {name}" } else { "" }
  toasts.show(
    "“{refused.field.label}”{owner} wasn't changed. {refused.reason}",
    kind: :warning,
    duration: 15s,
  )
}
