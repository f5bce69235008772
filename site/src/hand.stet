// The pointer on the table: taking hold of something, moving it and letting go.
import extra/gestures
import ./play { Mode }
import ./rules/grip { Grip, Hold, grip_at }
import ./rules/layout
import ./rules/release { flick_for_speed }
import ./rules/vector { Vector }

// How near to a handle counts as on it, in the screen's pixels.
const reach = 22.0

// A hand moves much faster than it means to, so the funnel takes only some of its speed.
const share_of_speed = 0.6

data Drag { pointer: Int, mode: Mode, hold: Hold, has_moved: Bool = false }

var drag: Drag? = none
var pointers = gestures.Pointers.new()
var flick = gestures.Flick.new()

// What the pointer would take hold of, if it were pressed.
pub var hovered = Grip.funnel

pub live held = @drag?.hold.grip

// A drag stays with the table that it began on, and nothing is held while the funnel swings.
tested claim if @drag is some(current) { current.mode == play.mode and not play.is_swinging }

// A key or a button that's let go in another window is never reported.
task drop_on_blur {
  loop {
    await Window.wait_for(["blur"])
    cancel()
  }
}

pub fn press(event: PointerEvent) {
  // If the same pointer is pressed again, its last lift was lost, and it starts afresh.
  lose(event)
  if event.button != 0 or @drag is not none { return }

  taken = grip_under(event)

  // Reaching into the intro is a wish to draw.
  if play.mode == :intro { play.switch_to(:free) }

  hold = Hold(taken, place_of(event), play.aim, play.funnel)
  @drag = Drag { pointer: event.id, mode: play.mode, hold }
  @pointers = gestures.Pointers.new()
  @pointers.press(event)
  @flick = gestures.Flick.new()
  if hold.grip == :funnel { play.take_funnel() }
}

pub fn move(event: PointerEvent) {
  @hovered = grip_under(event)
  current = drag_of(event) else return
  motion = @pointers.move(event) else return
  @flick.add(motion, event.time_stamp)
  @drag = Drag { ..current, has_moved: true }
  play.set_aim(current.hold.aim_at(place_of(event)))
  if current.hold.grip == :funnel { play.carry_funnel() }
}

// A tap only catches the funnel, so a stray one never starts a swing.
pub fn lift(event: PointerEvent) {
  current = drag_of(event) else return
  @drag = none
  play.drop_funnel()
  if current.hold.grip != :funnel or not current.has_moved { return }

  (x, y) = @flick.speed(event.time_stamp) else (0.0, 0.0)
  speed = Vector { x, y } * (1000.0 * share_of_speed * scale_of(event))
  play.set_aim(play.aim.flicked(flick_for_speed(speed)))
  play.let_go()
}

pub fn leave() { @hovered = :funnel }

pub fn lose(event: PointerEvent) {
  if drag_of(event) is not none { cancel() }
}

// Puts back whatever the drag has moved.
pub fn cancel() {
  current = @drag.take() else return
  play.set_aim(current.hold.aim_before)
  play.drop_funnel()
}

// It's none for a second finger, which is ignored.
fn drag_of(event: PointerEvent) -> Drag? {
  if @drag?.pointer == event.id { @drag } else { none }
}

fn grip_under(event: PointerEvent) -> Grip {
  if play.can_aim { grip_at(place_of(event), play.aim, reach * scale_of(event)) } else { :funnel }
}

fn place_of(event: PointerEvent) -> Vector {
  layout.top_left + Vector { x: event.x, y: event.y } * scale_of(event)
}

// The number of cells to one of the screen's pixels.
fn scale_of(event: PointerEvent) -> F64 { layout.width / max(event.width, 1.0) }
