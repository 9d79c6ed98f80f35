// The world that the page is showing, and the clock that drives it.
import ./picture/animation { Animation }
import ./picture/marks { Mark }
import ./rules/home_farm
import ./rules/world { World, ticks_per_second }

const tick_ms = 1000.0 / ticks_per_second

pub var world = home_farm.new()
pub var animation = Animation(@world)
var unspent_ms = tick_ms / 4.0

task open_mid_harvest { run(home_farm.opening_seconds * ticks_per_second) }

// Ticks are all the same length, so what's left of a frame's time is kept for the next.
pub fn advance(ms: F64) {
  ticks = ((@unspent_ms + ms) / tick_ms).to_int_clamped()
  @unspent_ms += ms - F64(ticks) * tick_ms
  run(ticks)
}

fn run(ticks: Int) {
  for _ in 0..ticks {
    @world.tick()
    @animation.tick(@world)
  }
}

pub fn take_new_marks() -> List<Mark> { @animation.take_new_marks() }
