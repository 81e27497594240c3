// The plan that's open, which is saved in the browser, and what's being looked at in it.
import storage
import extra/undo { History }
import ./rules/calendar { Day, most_days }
import ./rules/examples { Example }
import ./rules/ground { Length }
import ./rules/obstacle { Kind, Obstacle }
import ./rules/plan { Layout, Plan, Side }
import ./rules/verdict { assess }

pub type Panel = site | obstacles | end(Side) | relay

live store = storage.slot("plan", Example.meadow.plan(), on.outside_change: follow_other_tab())
var history = History<Plan>.new(max_steps: 200)

// The plan as it would be if the drag that's under way were to end now.
var draft: Plan? = none

// Where everything stood before the latest run of changes to the field's length.
var unstretched: Layout? = none

// The page opens on the last day, when the field is full.
var chosen_day: Day = most_days - 1

pub var panel = Panel.end(:office)

// The place in the field's list of the obstacle that's being edited.
pub var selected: Size? = none

pub live plan = @draft else @store.value
pub live is_drafting = @draft is not none
pub live verdict = assess(@plan)
pub live day: Day = min(@chosen_day, @plan.calendar.last_day())
pub live today = @verdict.days[@day]
pub live is_save_unreadable = @store.is_unreadable
pub live can_undo = @history.can_undo()
pub live can_redo = @history.can_redo()

pub fn show_day(day_to_show: Day) { @chosen_day = day_to_show }

// Turns to the first day that fails, or else to the first day after setup.
pub fn show_trouble() {
  show_day(@verdict.days.first_where(report => not report.works)?.day else 1)
}

pub fn show_panel(panel_to_show: Panel) {
  @panel = panel_to_show
  @selected = none
}

// Makes a change as one step for Undo. One that fails leaves the plan as it was.
pub fn change<E>(make_change: fn(edit Plan) fails E) fails E {
  var next = copy @store.value
  make_change(edit next)
  save(next)
}

fn save(next: Plan) {
  drop_draft()
  if next == @store.value { return }
  @history.record(@store.value)
  @store.set(next)
}

pub fn begin_draft() { @draft = @store.value }

pub fn change_draft(make_change: fn(edit Plan)) {
  if edit @draft is some(next) { make_change(edit next) }
}

pub fn keep_draft() { save(copy @plan) }

pub fn drop_draft() { @draft = none }

pub fn step_back() {
  var next = copy @store.value
  if @history.undo(edit next) { restore(next) }
}

pub fn step_forward() {
  var next = copy @store.value
  if @history.redo(edit next) { restore(next) }
}

fn restore(next: Plan) {
  drop_draft()
  if next.field.obstacles.size != @plan.field.obstacles.size { @selected = none }
  @store.set(next)
}

// Undo would otherwise erase the other tab's work.
fn follow_other_tab() {
  drop_draft()
  @history.clear()
  @selected = none
}

// Stretching rounds the place of each obstacle and of the relay, and keeps them inside the field.
// So that this doesn't add up, each length is worked out from the same layout, until something
// else in it changes.
pub fn set_length(length: Length) {
  now = @store.value.layout()
  if @unstretched?.stretches_to(now) != true { @unstretched = copy now }
  layout = (@unstretched else now).stretched(length)
  change(next => next.set_layout(layout))
}

pub fn select(index: Size) {
  @selected = index
  @panel = :obstacles
}

pub fn deselect() { @selected = none }

// It arrives on the day that's showing, so that it appears in the drawing.
pub fn add_obstacle(kind: Kind) {
  if @plan.field.is_full() { return }
  newcomer = @plan.field.newcomer(kind, @day)
  change(next => next.field.add(newcomer))
  select(@plan.field.obstacles.size - 1)
}

pub fn change_obstacle(index: Size, changed: fn(Obstacle) -> Obstacle) {
  change(next => next.field.put(index, changed(next.field.obstacles[index])))
}

pub fn remove_selected() {
  index = @selected else return
  @selected = none
  change(next => next.field.remove(index))
}
