// Keeps a plan in a file, so that a site can have one for each of its bars.
import browser
import json
import widgets/toasts
import ./editor
import ./rules/plan { Plan }

// A full plan takes about 5 KB, so there's no point in reading a larger file than this.
const largest_file = 1_000_000

pub fn download() {
  Files.download(File([json.encode(editor.plan)], "{editor.plan.title()}.json"))
}

pub action open(file: File) {
  restart if running

  text = if Files.size(file) <= largest_file { await Files.read_text(file) } else { none }
  if json.try_decode<Plan>(text else "") is some(opened) {
    replace_with(opened)
  } else {
    toasts.show(
      "That file isn't a plan that this page can use, so nothing has changed.",
      kind: :error,
    )
  }
}

pub fn replace_with(opened: Plan) {
  if opened == editor.plan { return toasts.show("That plan is already open.") }
  editor.deselect()
  editor.change(plan => plan = copy opened)
  editor.show_trouble()
  toasts.show("Opened “{opened.title()}”. Undo brings back the plan that you had.")
}
