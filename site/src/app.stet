// The page: it finds a GPU, steps the world 60 times a second, and draws it on each frame.
import browser
import gpu
import graphics
import ./camera { Camera }
import ./picture/scene { Scene }
import ./rules/home_farm
import ./rules/world { ticks_per_second }

const tick_ms = 1000.0 / ticks_per_second

var screen: HTMLCanvasElement? = none
var has_gpu: Bool? = none

// A browser may take its GPU away, as after a long sleep, and then have none for a while.
task find_gpu {
  loop {
    @has_gpu = await gpu.start()
    if @has_gpu == true {
      await gpu.lost()
      @has_gpu = none
    }

    await sleep(2s)
  }
}

task play {
  run while @has_gpu == true and @screen is some(canvas)

  var world = home_farm.new()
  world.run(home_farm.opening_seconds)
  var scene = Scene(world.farm)
  var last_frame = await Window.next_frame(), unspent = tick_ms / 4.0
  loop {
    now = await Window.next_frame()

    // Ticks are all the same length. A hidden tab gets no frames, so the gap is limited.
    unspent = min(unspent + now - last_frame, 6.25 * tick_ms)
    last_frame = now
    while unspent >= tick_ms {
      world.tick()
      unspent -= tick_ms
    }

    graphics.resize_to_display(canvas)
    scene.draw(canvas, world, Camera(F64(canvas.client_width), F64(canvas.client_height)).view())
  }
}

view Page() {
  <main>
    <canvas
      role="img"
      aria-label="A farm from the air. Combines mow fields of wheat, and carts take the grain to the silos."
      on.mount={@screen = element}
    ></canvas>
    if @has_gpu == false { <p>"This page needs WebGPU."</p> }
  </main>
}
