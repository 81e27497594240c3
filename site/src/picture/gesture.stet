// The drag that's under way in the side view. It works on a draft of the plan, which is saved as
// one step when the pointer lets go, and is dropped if anything interrupts it.
import browser
import widgets/toasts
import ../editor
import ../reasons
import ../rules/dragging { Handle, dragged, snapped }
import ../rules/ground { Spot, highest_ground }
import ../rules/plan { Plan, Station }
import ./frame { Frame }

pub type Tool = move | sketch
pub type Grip = antenna(Station) | relay | obstacle(Size, Handle) | ground

data Point { x: F64, y: F64 }

// `frame` and `before` are the drawing's scale and the plan as they were at the press, and `path`
// is where the pointer has been, from the press on.
data Drag { grip: Grip, pointer: Int, frame: Frame, before: Plan, path: List<Point> }

fn Drag.origin(self) -> Point { @path[0] }

fn Drag.latest(self) -> Point { @path[@path.size - 1] }

// A click may wobble this far in the drawing without moving anything.
const wobble = 3.0

pub var tool = Tool.move
var drag: Drag? = none

// A part of the drawing says that it was pressed just before the drawing itself hears of it.
var pressed: Grip? = none

// An Undo, or a change from anywhere else, drops the draft and so ends the drag.
live current = if editor.is_drafting { @drag } else { none }

// The scale holds still during a drag, or what's held would slide away from the pointer.
pub live held_frame = @current?.frame

pub fn choose(chosen: Tool) { @tool = chosen }

pub fn offer(grip: Grip) { @pressed = grip }

// A press may take away the field that's being typed in. A mouse's press sends its entry first, but
// a finger's doesn't, so the field is left as the finger arrives, which is just before it presses.
pub fn approach(event: PointerEvent) {
  if (event.touch or event.pen) and document.active_element is some(focused) { focused.blur() }
}

pub fn press(frame: Frame, event: PointerEvent) {
  offered = replace(edit @pressed, none)
  if event.button != 0 or (@current is some(other) and other.pointer != event.id) { return }
  grip = if @tool == :sketch { Grip.ground } else { offered else return editor.deselect() }
  match grip {
    :antenna(:end(side)) => editor.show_panel(:end(side))
    :antenna(:relay) | :relay => editor.show_panel(:relay)
    :obstacle(index, _) => editor.select(index)
    :ground => {}
  }

  editor.begin_draft()
  path: List<Point> = [point_in(frame, event)]
  begun = Drag { grip, pointer: event.id, frame, before: editor.plan, path }
  if grip == :ground { follow(begun) } else { @drag = begun }
}

pub fn move(event: PointerEvent) {
  held = drag_of(event) else return
  point = point_in(held.frame, event)
  is_near = (point.x - held.origin().x).hypot(point.y - held.origin().y) < wobble
  if not (is_near and held.path.size == 1) { follow(Drag { ..held, path: held.path + [point] }) }
}

pub fn release(event: PointerEvent) {
  held = drag_of(event) else return
  editor.keep_draft()
  :antenna(station) = held.grip else return
  rig = editor.plan.rig_at(station)
  if held.wanted_height(station) > rig.highest() { toasts.show(reasons.height_limit(rig)) }
}

pub fn cancel(event: PointerEvent) {
  if drag_of(event) is not none { editor.drop_draft() }
}

fn drag_of(event: PointerEvent) -> Drag? {
  if @current?.pointer == event.id { @current } else { none }
}

fn point_in(frame: Frame, event: PointerEvent) -> Point {
  scale = frame.width / event.width
  Point { x: event.x * scale, y: event.y * scale }
}

fn follow(held: Drag) {
  editor.change_draft(plan => plan = held.outcome())
  @drag = copy held
}

fn Drag.outcome(self) -> Plan {
  var plan = copy @before
  match @grip {
    :ground => plan.field.follow(@path.map(point => @spot_at(point)))
    :antenna(station) => plan.rig_at(station).slide_to(@wanted_height(station))
    :relay => if @before.relay is some(relay) { plan.move_relay(relay.position + @along()) }
    :obstacle(index, handle) => {
      obstacle = @before.field.obstacles[index]
      plan.field.put(index, dragged(obstacle, handle, @along(), @up(), plan.length()))
    }
  }

  plan
}

fn Drag.along(self) -> Int {
  (@frame.metres_at(@latest().x) - @frame.metres_at(@origin().x)).round().to_int_clamped()
}

fn Drag.up(self) -> Int {
  (@frame.level_at(@latest().y) - @frame.level_at(@origin().y)).round().to_int_clamped()
}

fn Drag.wanted_height(self, station: Station) -> Int {
  snapped(@before.rig_at(station).height + @up())
}

fn Drag.spot_at(self, point: Point) -> Spot {
  level = @frame.level_at(point.y).round().to_int_clamped(0, highest_ground)
  Spot { metres: @frame.metres_at(point.x), level }
}
