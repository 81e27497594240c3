// The row of tools above the drawing.
import icons { Icon }
import ../editor
import ../rules/obstacle { Kind }

pub view Toolbar() {
  <div class="tools">
    <div class="adders" role="group" aria-label="Add an obstacle">
      <span class="muted">
        if editor.plan.field.is_full() { "The field is full" } else { "Add" }
      </span>
      for kind in Kind.all {
        <button
          class="ghost small"
          aria-label="Add {kind.label}"
          disabled={editor.plan.field.is_full()}
          on.click={editor.add_obstacle(kind)}
        >
          <KindIcon kind={kind}/>
          {kind.label}
        </button>
      }
    </div>
  </div>
}

view KindIcon(kind: Kind) {
  match kind {
    :crowd => <Icon name={icons.users}/>
    :truck => <Icon name={icons.truck}/>
    :stage => <Icon name={icons.guitar}/>
    :marquee => <Icon name={icons.tent}/>
    :trees => <Icon name={icons.trees}/>
    :wheel => <Icon name={icons.ferris_wheel}/>
  }
}
