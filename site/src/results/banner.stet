// Says whether the link is approved, why not if it isn't, and what to beware of.
import icons { Icon }
import widgets/toasts
import ../editor
import ../presses
import ../rules/search
import ../words

pub view Banner() {
  live is_approved = editor.verdict.is_approved()

  // These make the banner taller, so they wait for a drag or a press to end.
  live mast_warnings = presses.steady(words.mast_warnings(editor.plan))

  <section class="banner" class.approved={@is_approved} aria-label="Verdict">
    <h2 class="stamp">
      if @is_approved {
        <Icon name={icons.badge_check}/> "Approved"
      } else {
        <Icon name={icons.octagon_x}/> "Not approved"
      }
    </h2>
    <div class="findings" role="status">
      <p>{words.summary(editor.plan, editor.verdict)}</p>
      if editor.verdict.is_tight() {
        <p class="caution tight">
          <Icon name={icons.triangle_alert}/>
          {words.tight_warning(editor.plan, editor.verdict.tightest_day())}
        </p>
      }
    </div>
    <button class.primary={not @is_approved} on.click={fit_cheapest()}>
      <Icon name={icons.wand_sparkles}/>"Find the cheapest kit"
    </button>
    for warning in @mast_warnings.value {
      <p class="caution on-mast" role="status"><Icon name={icons.triangle_alert}/>{warning}</p>
    }
    if words.left_out(editor.plan) is some(notice) {
      <p class="caution left-out" role="status"><Icon name={icons.calendar_x}/>{notice}</p>
    }
  </section>
}

fn fit_cheapest() {
  found =
    search.cheapest(editor.plan) else return toasts.show(words.no_kit(editor.plan), duration: 10s)

  if not search.is_better(found, editor.plan) {
    return toasts.show(words.kit_kept(editor.verdict), duration: 10s)
  }

  news = words.kit_refitted(editor.plan, found)
  editor.change(plan => plan = copy found)
  toasts.show(
    news,
    kind: if editor.verdict.is_tight() { :warning } else { :success },
    duration: 10s,
  )
}
