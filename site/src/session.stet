// The world that the page is showing, and the clock that drives it.
import ./picture/animation { Animation }
import ./picture/marks { Mark }
import ./rules/home_farm
import ./rules/world { World, ticks_per_second }
import ./sketch { Sketch }

const tick_ms = 1000.0 / ticks_per_second

const top_speed = 8

pub var world = home_farm.new()
pub var animation = Animation(@world)
pub var is_paused = false
pub var speed = 1
var unspent_ms = tick_ms / 4.0

task open_mid_harvest { run(home_farm.opening_seconds * ticks_per_second) }

// Ticks are all the same length, so what's left of a frame's time is kept for the next.
pub fn advance(frame_ms: F64) {
  if @is_paused { return }
  ms = frame_ms * F64(@speed)
  ticks = ((@unspent_ms + ms) / tick_ms).to_int_clamped()
  @unspent_ms += ms - F64(ticks) * tick_ms
  run(ticks)
}

fn run(ticks: Int) {
  for _ in 0..ticks {
    @world.tick()
    @animation.tick(@world)
  }
}

pub fn take_new_marks() -> List<Mark> { @animation.trail.take_new() }

pub fn rewind_marks() { @animation.trail.rewind() }

pub fn toggle_pause() { @is_paused = not @is_paused }

pub fn change_speed() {
  @speed = if @speed == top_speed { 1 } else { @speed * 2 }
}

pub fn set_carts_on_duty(count: Int) { @world.carts_on_duty = count }

pub fn apply(sketch: Sketch) {
  before = copy @world.farm.ground
  sketch.apply(edit @world)
  @animation.trail.wipe_changes(before, @world.farm.ground)
}
