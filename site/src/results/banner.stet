// Says whether the link is approved, and if it isn't, why.
import icons { Icon }
import ../editor
import ../words

pub view Banner() {
  live is_approved = editor.verdict.is_approved()

  <section class="banner" class.approved={@is_approved} aria-label="Verdict">
    <h2 class="stamp">
      if @is_approved {
        <Icon name={icons.badge_check}/> "Approved"
      } else {
        <Icon name={icons.octagon_x}/> "Not approved"
      }
    </h2>
    <p role="status">{words.summary(editor.plan, editor.verdict)}</p>
  </section>
}
