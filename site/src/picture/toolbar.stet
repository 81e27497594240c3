// The row of tools above the drawing.
import icons { Icon }
import ../editor
import ../rules/obstacle { Kind }
import ./gesture

pub view Toolbar() {
  <div class="tools">
    <div class="segmented" role="group" aria-label="Tool">
      <button class="small" aria-pressed={gesture.tool == :move} on.click={gesture.choose(:move)}>
        <Icon name={icons.hand}/>"Move"
      </button>
      <button
        class="small"
        aria-pressed={gesture.tool == :sketch}
        on.click={gesture.choose(:sketch)}
      >
        <Icon name={icons.pencil}/>"Sketch ground"
      </button>
    </div>
    <div class="adders" role="group" aria-label="Add an obstacle">
      <span class="muted">
        if editor.plan.field.is_full() { "The field is full" } else { "Add" }
      </span>
      for kind in Kind.all {
        <button
          class="ghost small"
          aria-label="Add {kind.label}"
          disabled={editor.plan.field.is_full()}
          on.click={add(kind)}
        >
          <KindIcon kind={kind}/>
          {kind.label}
        </button>
      }
    </div>
  </div>
}

// The next thing that anyone does with a new obstacle is to move it.
fn add(kind: Kind) {
  editor.add_obstacle(kind)
  gesture.choose(:move)
}

view KindIcon(kind: Kind) {
  match kind {
    :crowd => <Icon name={icons.users}/>
    :truck => <Icon name={icons.truck}/>
    :stage => <Icon name={icons.guitar}/>
    :marquee => <Icon name={icons.tent}/>
    :trees => <Icon name={icons.trees}/>
    :wheel => <Icon name={icons.ferris_wheel}/>
  }
}
