// Says whether the link is approved, why not if it isn't, and what to beware of.
import icons { Icon }
import ../editor
import ../presses
import ./search_button { SearchButton }
import ./summary { summary }
import ./warnings

pub view Banner() {
  live is_approved = editor.verdict.is_approved()

  // These make the banner taller, so they wait for a drag or a press to end.
  live mast_warnings = presses.steady(warnings.on_masts(editor.plan))

  <section class="banner" class.approved={@is_approved} aria-label="Verdict">
    <h2 class="stamp">
      if @is_approved {
        <Icon name={icons.badge_check}/> "Approved"
      } else {
        <Icon name={icons.octagon_x}/> "Not approved"
      }
    </h2>
    <div class="findings" role="status">
      <p>{summary(editor.plan, editor.verdict)}</p>
      if editor.verdict.is_tight() {
        <p class="caution tight">
          <Icon name={icons.triangle_alert}/>
          {warnings.tight(editor.plan, editor.verdict.tightest_day())}
        </p>
      }
    </div>
    <SearchButton/>
    for warning in @mast_warnings.value {
      <p class="caution on-mast" role="status"><Icon name={icons.triangle_alert}/>{warning}</p>
    }
    if warnings.left_out(editor.plan) is some(notice) {
      <p class="caution left-out" role="status"><Icon name={icons.calendar_x}/>{notice}</p>
    }
  </section>
}
