// What the pointer and the keys do to the picture.
import shading { Vec2 }
import extra/gestures { Motion, Pointers }
import widgets/dialog
import widgets/toasts
import ./camera { Camera, Viewport }
import ./cursor { Cursor, heading_for }
import ./drone { Flight }
import ./picture/overlay { Ink }
import ./picture/plans
import ./rules/grid { Heading }
import ./rules/landscaping { Refusal }
import ./rules/machine { MachineId, fleet_size }
import ./saving { OutOfDate }
import ./session
import ./sketch { Sketch, Tool }

// A sketch belongs to the pointer that began it, and no other extends it.
data Drawing { sketch: Sketch, pointer_id: Int }

pub var camera = Camera(Viewport { width: 1.0, height: 1.0, top: 0.0, bottom: 1.0 })
pub var flight = Flight.grounded
pub var shows_plans = true
pub var tool = Tool.look
var pointers = Pointers()
var drawing: Drawing? = none
var hover: Vec2? = none
var key_cursor: Cursor? = none

pub fn move_camera(viewport: Viewport, frame_ms: F64) {
  @camera.resize(viewport)
  @flight = @flight.updated(session.world)
  if @flight.subject() is some(id) {
    @camera.glide(session.animation.rigs[id].nose, frame_ms * F64(session.speed))
  }
}

pub fn toggle_plans() { @shows_plans = not @shows_plans }

// It's hard to draw on ground that's moving, so picking a tool also stops the drone.
pub fn pick(picked: Tool) {
  (@tool, @drawing, @flight) = (picked, none, :grounded)
  if edit @key_cursor is some(kept) { kept.drop_sketch() }
}

pub action ask_to_start_over() {
  skip if running

  is_sure = await dialog.confirm(
    "Start over?",
    detail: "This brings back the opening farm, and forgets all that you've drawn.",
    accept: "Yes, start over",
    decline: "No, keep my farm",
    is_destructive: true,
  )
  if not is_sure { return }
  session.start_over()

  // This drops any drawing that was begun on the old farm.
  pick(@tool)
}

pub fn inks() -> List<Ink> {
  var drawn = if @shows_plans { plans.inks(session.world) } else { List<Ink>() }
  if @tool != :look and @key_cursor is some(shown) {
    return drawn + shown.inks(@tool, session.world.farm)
  }

  preview = if @drawing is none { @hover.map(at => Sketch(@tool, at)) } else { @drawing?.sketch }
  if preview is some(shown) { drawn.append(shown.inks(session.world.farm)) }
  drawn
}

pub fn toggle_tour() {
  if @flight is :touring(_) { zoom(0.0) } else { @flight = drone.start_tour(session.world) }
}

pub fn toggle_following(id: MachineId) {
  if @flight.subject() == id { zoom(0.0) } else { @flight = :following(id) }
}

// Moving the view by hand takes it back from the drone.
fn steer(motion: Motion) {
  @flight = :grounded
  @camera.follow(motion)
}

// One pointer draws with the tool. A second finger or another button moves the view instead.
pub fn press(event: PointerEvent) {
  @pointers.press(event)
  @key_cursor = none
  is_drawing = @tool != :look and @pointers.count() == 1 and event.button == 0
  @drawing = if is_drawing {
    Drawing { sketch: Sketch(@tool, place_of(event)), pointer_id: event.id }
  } else {
    none
  }
}

pub fn move(event: PointerEvent) {
  (at, moved) = (place_of(event), @pointers.move(event))
  @hover = if @pointers.count() == 0 { at } else { none }
  if edit @drawing is some(drawing) {
    // Pointers gives no motion until a press has gone too far to be a tap. It goes by pixels and
    // not by cells, so a tap with a tool may slip as far as one with Look, at any zoom.
    may_be_tap = moved is none
    if event.id == drawing.pointer_id { drawing.sketch.extend(at, may_be_tap: may_be_tap) }
  } else if moved is some(motion) {
    steer(motion)
  }
}

pub fn lift(event: PointerEvent) {
  is_tap = @pointers.lift(event)
  if @drawing.take() is some(finished) {
    finish(finished.sketch)
  } else if is_tap and session.animation.machine_at(place_of(event)) is some(id) {
    @flight = :following(id)
  }
}

fn finish(finished: Sketch) { explain_refusal(() => session.apply(finished)) }

pub fn undo_clear() { explain_refusal(() => session.undo_clear()) }

// Tries a change to the land, and says why if it's refused.
fn explain_refusal(change: fn() fails Refusal | OutOfDate) {
  change() catch refused {
    reason = match refused {
      Refusal(refusal) => refusal.reason
      OutOfDate(_) => saving.out_of_date_reason
    }

    toasts.show(reason, kind: :warning)
  }
}

pub fn cancel(event: PointerEvent) {
  @pointers.cancel(event)
  @drawing = none
}

pub fn leave() { @hover = none }

fn place_of(event: PointerEvent) -> Vec2 { @camera.point_under(event.x, event.y) }

pub fn turn_wheel(event: PointerEvent) { steer(gestures.wheel(event, always_zooms: true)) }

pub fn press_key(event: KeyEvent) {
  if event.ctrl or event.alt or event.meta { return }
  match event.key {
    "Enter" if event.repeat => {}
    "Enter" if @tool == :look =>
      @flight = :following(((@flight.subject() else -1) + 1) % fleet_size)
    "Enter" => press_cursor()
    "Escape" => if edit @key_cursor is some(kept) { kept.drop_sketch() }
    key if @tool != :look and heading_for(key) is some(heading) => move_cursor(heading)
    else => if gestures.key(event, @camera.viewport.width, @camera.viewport.height)
        is some(motion) {
      steer(motion)
    }
  }
}

// The first press only shows the cursor, so that nothing is changed unseen.
fn press_cursor() {
  var pressed = @key_cursor else return show_cursor(Cursor(@camera.center()))
  if pressed.press(@tool) is some(finished) { finish(finished) }
  show_cursor(pressed)
}

fn move_cursor(heading: Heading) {
  var moved = @key_cursor else Cursor(@camera.center())
  moved.step(heading)
  show_cursor(moved)
}

fn show_cursor(take shown: Cursor) {
  @camera.bring_into_view(shown.place())
  (@key_cursor, @drawing, @flight) = (shown, none, :grounded)
}

// Zooms about the middle of the view. A scale of 0 goes back to the whole farm, and so does zooming
// out when there's no farther to go.
pub fn zoom(scale: F64) {
  (x, y) = @camera.viewport.middle()
  steer(Motion { x, y, scale: if scale < 1 and not @camera.can_zoom_out() { 0.0 } else { scale } })
}
