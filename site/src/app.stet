// Plans a radio link from a festival's site office to one of its bars.
import widgets/shortcuts { Command }
import widgets/tabs
import widgets/toasts
import widgets/tooltips
import ./editor
import ./masthead { Masthead }
import ./panels/sidebar { Sidebar }
import ./picture/days { Days }
import ./picture/side_view { SideView }
import ./picture/toolbar { Toolbar }
import ./results/banner { Banner }
import ./results/kit_list { KitList }
import ./results/rigging { Rigging }
import ./results/speeds { Speeds }

type Action = undo | redo | remove | let_go

const commands: List<Command<Action>> = [
  Command { id: :undo, label: "Undo", keys: "mod+z" },
  Command { id: :redo, label: "Redo", keys: "mod+shift+z" },
  Command { id: :remove, label: "Remove the selected obstacle", keys: "delete" },
  Command { id: :remove, label: "Remove the selected obstacle", keys: "backspace" },
  Command { id: :let_go, label: "Abandon a drag, or deselect", keys: "escape" },
]

fn perform(chosen: Action) {
  match chosen {
    :undo => editor.step_back()
    :redo => editor.step_forward()
    :remove => editor.remove_selected()
    :let_go => if editor.is_drafting { editor.drop_draft() } else { editor.deselect() }
  }
}

view Page() {
  var listener = shortcuts.Listener()

  <div
    class="page"
    on.keydown={if @listener.press(event, commands) is some(chosen) { perform(chosen) }}
  >
    <Masthead/>
    <main>
      <div class="overview">
        <Banner/>
        <tabs.Panel id="days" class="drawing"><Toolbar/><SideView/></tabs.Panel>
        <Days/>
      </div>
      <Sidebar/>
      <div class="results">
        <Rigging/>
        <Speeds/>
        <KitList/>
        <p class="muted">
          "The kit and its prices are invented, and the speeds are estimates from a simple model."
        </p>
      </div>
    </main>
    <toasts.ToastList/>
    <tooltips.Tooltips/>
  </div>
}
