// The page: it finds a GPU, steps the world 60 times a second, and draws it on each frame.
import browser
import gpu
import graphics
import widgets/dialog
import widgets/shortcuts
import widgets/toasts
import widgets/tooltips
import ./camera { Viewport }
import ./controls
import ./dashboard { Dashboard }
import ./picture/scene { Scene }
import ./rules/farm { Farm }
import ./rules/landscaping
import ./saving
import ./session
import ./squad_sizes { SquadSizes }
import ./toolbar { Toolbar, commands }

// Crop only goes back to the silos uncut when the viewer clears its field.
claim never uses Farm.uproot except [landscaping.remove_field]
claim never uses landscaping.remove_field except [session.apply]

// Only a drawing, an undo or a yes to starting over can change what's saved.
claim never uses Storage.set except [session.apply, session.undo_clear, saving.forget]
claim never uses Storage.set except [saving.save, saving.forget]
claim before saving.forget() { dialog.confirm returned true }

// A hidden tab gets no frames, and the world doesn't try to make up for that time.
const longest_frame_ms = 100.0

var screen: HTMLCanvasElement? = none
var gap_between_bars: HTMLElement? = none
var has_gpu: Bool? = none

// A browser may take its GPU away, as after a long sleep, and then have none for a while.
task find_gpu {
  loop {
    @has_gpu = await gpu.start()
    if @has_gpu == true {
      await gpu.lost()
      @has_gpu = none
    }

    await sleep(2s)
  }
}

task play {
  run while @has_gpu == true and @screen is some(canvas) and @gap_between_bars is some(gap)

  // A new scene has none of the old farm's wheel marks.
  restart on session.times_started_over

  session.rewind_marks()
  var scene = Scene(session.world.farm), last_frame = await Window.next_frame()
  loop {
    now = await Window.next_frame()
    frame_ms = min(now - last_frame, longest_frame_ms)
    last_frame = now
    session.advance(frame_ms)
    controls.move_camera(measure(canvas, gap), frame_ms)

    graphics.resize_to_display(canvas)
    scene.update(session.world.farm, session.take_new_marks())
    scene.draw(canvas, session.world, session.animation, controls.inks(), controls.camera.view())
  }
}

fn measure(canvas: HTMLCanvasElement, gap: HTMLElement) -> Viewport {
  clear = gap.get_bounding_client_rect()
  Viewport {
    width: F64(canvas.client_width),
    height: F64(canvas.client_height),
    top: clear.top,
    bottom: clear.bottom,
  }
}

view Page() {
  var keys = shortcuts.Listener()

  <main
    class="dark"
    on.keydown={match @keys.press(event, commands) {
      some(:pick(tool)) => controls.pick(tool)
      some(:undo_clear) => controls.undo_clear()
      none => {}
    }}
  >
    <canvas
      role="img"
      aria-label="A farm from the air. Combines mow fields of wheat, and carts take the grain to the silos."
      tabindex="0"
      class.drawing={controls.tool != :look}
      on.mount={@screen = element}
      on.pointerdown={controls.press(event)}
      on.pointermove={controls.move(event)}
      on.pointerup={controls.lift(event)}
      on.pointercancel={controls.cancel(event)}
      on.pointerleave={controls.leave()}
      on.wheel.prevent={controls.turn_wheel(event)}
      on.keydown={controls.press_key(event)}
    ></canvas>
    if controls.tool == :squad { <SquadSizes/> }
    <Dashboard/>
    <div class="gap" on.mount={@gap_between_bars = element}></div>
    <Toolbar/>
    <tooltips.Tooltips/>
    <toasts.ToastList/>
    <dialog.ConfirmDialog/>
    if @has_gpu == false { <p class="panel no-gpu">"This page needs WebGPU."</p> }
  </main>
}
