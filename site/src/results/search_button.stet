// The button that fits the cheapest kit, and what the page says once it's pressed.
import icons { Icon }
import widgets/toasts
import ../editor
import ../rules/hindrance { hindrance, short_of_cable }
import ../rules/plan { Plan }
import ../rules/rig { highest_height }
import ../rules/search
import ../rules/verdict { Verdict, assess, headroom }
import ../words

pub view SearchButton() {
  <button class.primary={not editor.verdict.is_approved()} on.click={fit_cheapest()}>
    <Icon name={icons.wand_sparkles}/>"Find the cheapest kit"
  </button>
}

fn fit_cheapest() {
  found = search.cheapest(editor.plan) else return toasts.show(no_kit(editor.plan), duration: 10s)

  if not search.is_better(found, editor.plan) {
    return toasts.show(kit_kept(editor.verdict), duration: 10s)
  }

  news = kit_refitted(editor.plan, found)
  editor.change(plan => plan = copy found)
  toasts.show(
    news,
    kind: if editor.verdict.is_tight() { :warning } else { :success },
    duration: 10s,
  )
}

// Why the search found nothing, and what to try.
fn no_kit(plan: Plan) -> Text {
  reason = match hindrance(plan) {
    :covered(index) => "{words.cover(plan, index)}. Move one or the other."
    :no_masts_clear if plan.relay is none =>
      "No masts can clear what's in the way. Move it, or add a relay."
    :no_masts_clear => "No masts can clear what's in the way. Move it, or try moving the relay."
    :cable_too_short => cable_too_short(plan)
    :too_slow => "No kit that clears is fast enough. Ask for less speed."
  }

  "No kit in the catalog works here. {reason}"
}

fn cable_too_short(plan: Plan) -> Text {
  masts =
    short_of_cable(plan).map(it => "the {it.name()} (socket {plan.rig_at(it).ground_run} m away)")
  "The cable is too short. With {plan.slack()} m of slack, even the longest can't climb to {highest_height / 100} m at {masts.join(" or ")}. Try less slack or a nearer socket."
}

// Why the search left an approved kit alone.
fn kit_kept(verdict: Verdict) -> Text {
  reason = if verdict.is_tight() {
    "No kit leaves {words.metres(headroom)} to spare, and nothing cheaper was found"
  } else {
    "Nothing cheaper was found with {words.metres(headroom)} to spare"
  }

  "{reason}, so your kit stays as it is."
}

fn kit_refitted(own: Plan, found: Plan) -> Text {
  masts = if own.relay is none { "Both ends" } else { "All three masts" }
  news = "{masts} are refitted, for {words.pounds(found.price())} in all."
  if assess(found).is_tight() {
    return "{news} No kit leaves {words.metres(headroom)} to spare here."
  }

  extra = found.price() - own.price()
  if extra <= 0 or not assess(own).is_approved() { return news }
  "{news} The extra {words.pounds(extra)} is for the headroom, to leave {words.metres(headroom)} to spare."
}
