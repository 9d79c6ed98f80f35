// What the pointer and the keys do to the picture.
import extra/gestures { Motion, Pointers }
import ./camera { Camera }
import ./drone { Flight }
import ./picture/overlay { Ink }
import ./picture/plans
import ./rules/machine { MachineId }
import ./session

pub var camera = Camera(1.0, 1.0)
pub var flight = Flight.grounded
pub var shows_plans = true
var pointers = Pointers()

pub fn move_camera(width: Int, height: Int, frame_ms: F64) {
  @camera.resize(F64(width), F64(height))
  @flight = @flight.updated(session.world)
  if @flight.subject() is some(id) {
    @camera.glide(session.animation.rigs[id].nose, frame_ms * F64(session.speed))
  }
}

pub fn toggle_plans() { @shows_plans = not @shows_plans }

pub fn inks() -> List<Ink> {
  if @shows_plans { plans.inks(session.world) } else { [] }
}

pub fn toggle_tour() {
  if @flight is :touring(_) { zoom(0.0) } else { @flight = drone.start_tour(session.world) }
}

pub fn toggle_following(id: MachineId) {
  if @flight.subject() == id { zoom(0.0) } else { @flight = :following(id) }
}

// Moving the view by hand takes it back from the drone.
fn steer(motion: Motion) {
  @flight = :grounded
  @camera.follow(motion)
}

pub fn press(event: PointerEvent) { @pointers.press(event) }

pub fn move(event: PointerEvent) {
  if @pointers.move(event) is some(motion) { steer(motion) }
}

pub fn lift(event: PointerEvent) {
  if not @pointers.lift(event) { return }
  if session.animation.machine_at(@camera.point_under(event.x, event.y)) is some(id) {
    @flight = :following(id)
  }
}

pub fn cancel(event: PointerEvent) { @pointers.cancel(event) }

pub fn turn_wheel(event: PointerEvent) { steer(gestures.wheel(event, always_zooms: true)) }

pub fn press_key(event: KeyEvent) {
  if gestures.key(event, @camera.width, @camera.height) is some(motion) { steer(motion) }
}

// Zooms about the middle of the window. A scale of 0 goes back to the whole farm.
pub fn zoom(scale: F64) {
  if scale == 0 {
    (@flight, @camera) = (:grounded, Camera(@camera.width, @camera.height))
  } else {
    steer(Motion { x: @camera.width / 2, y: @camera.height / 2, scale })
  }
}
