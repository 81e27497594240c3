// The page's title, and the buttons that act on the whole plan.
import icons { Icon }
import ./editor

pub view Masthead() {
  <header class="masthead">
    <h1><Icon name={icons.radio_tower}/>"Festival Radio Link Builder"</h1>
    <div class="commands">
      <button
        class="ghost icon"
        aria-label="Undo"
        data-tip="Undo"
        disabled={not editor.can_undo}
        on.click={editor.step_back()}
      >
        <Icon name={icons.undo_2}/>
      </button>
      <button
        class="ghost icon"
        aria-label="Redo"
        data-tip="Redo"
        disabled={not editor.can_redo}
        on.click={editor.step_forward()}
      >
        <Icon name={icons.redo_2}/>
      </button>
    </div>
  </header>
}
