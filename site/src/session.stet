// The world that the page is showing, and the clock that drives it.
import ./picture/animation { Animation }
import ./picture/marks { Mark }
import ./rules/farm { Ground }
import ./rules/home_farm
import ./rules/land { Land }
import ./rules/undoing
import ./rules/world { World, ticks_per_second }
import ./saving { OutOfDate }
import ./sketch { Sketch }

const tick_ms = 1000.0 / ticks_per_second

const top_speed = 8

pub var world = World()
pub var animation = Animation(@world)
pub var is_paused = false
pub var speed = 1
pub var times_started_over = 0
var unspent_ms = tick_ms / 4.0

// The world just before the last change to the land, if that was a Clear.
var before_clear: World? = none
pub live can_undo_clear = @before_clear is not none

task open_saved_farm { open_mid_harvest(saving.load()) }

fn open_mid_harvest(take fresh: World) {
  (@animation, @world) = (Animation(fresh), fresh)
  while not home_farm.is_time_to_open(@world) { run(1) }
}

// The viewer's settings stay as they are.
pub fn start_over() {
  carts_on_duty = @world.carts_on_duty
  open_mid_harvest(saving.forget())
  @world.carts_on_duty = carts_on_duty
  @before_clear = none
  @times_started_over += 1
}

// Ticks are all the same length, so what's left of a frame's time is kept for the next.
pub fn advance(frame_ms: F64) {
  if @is_paused { return }
  ms = frame_ms * F64(@speed)
  ticks = ((@unspent_ms + ms) / tick_ms).to_int_clamped()
  @unspent_ms += ms - F64(ticks) * tick_ms
  run(ticks)
}

fn run(ticks: Int) {
  for _ in 0..ticks {
    @world.tick()
    @animation.tick(@world)
  }
}

pub fn take_new_marks() -> List<Mark> { @animation.trail.take_new() }

pub fn rewind_marks() { @animation.trail.rewind() }

pub fn toggle_pause() { @is_paused = not @is_paused }

pub fn change_speed() {
  @speed = if @speed == top_speed { 1 } else { @speed * 2 }
}

pub fn set_carts_on_duty(count: Int) { @world.carts_on_duty = count }

// A sketch that changes nothing isn't saved, and leaves any undo on offer.
pub fn apply(sketch: Sketch) {
  claim before saving.save(_) { last saving.is_out_of_date() returned false }

  if saving.is_out_of_date() { fail OutOfDate {} }
  before = copy @world
  sketch.apply(edit @world)
  if Land.of(@world) == Land.of(before) { return }
  keep_change(before.farm.ground)
  @before_clear = if sketch is :clear(_, _) { before } else { none }
}

// If this is refused, it's still on offer.
pub fn undo_clear() {
  claim before saving.save(_) { last saving.is_out_of_date() returned false }

  before = @before_clear else return
  if saving.is_out_of_date() { fail OutOfDate {} }
  cleared_ground = copy @world.farm.ground
  undoing.undo_clear(edit @world, before)
  keep_change(cleared_ground)
  @before_clear = none
}

fn keep_change(old_ground: [Ground]) {
  @animation.trail.wipe_changes(old_ground, @world.farm.ground)
  saving.save(Land.of(@world))
}
