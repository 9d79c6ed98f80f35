// What the pointer and the keys do to the picture.
import extra/gestures { Motion, Pointers }
import ./camera { Camera }

pub var camera = Camera(1.0, 1.0)
var pointers = Pointers()

pub fn resize(width: Int, height: Int) { @camera.resize(F64(width), F64(height)) }

pub fn press(event: PointerEvent) { @pointers.press(event) }

pub fn move(event: PointerEvent) {
  if @pointers.move(event) is some(motion) { @camera.follow(motion) }
}

pub fn lift(event: PointerEvent) { @pointers.lift(event) }

pub fn cancel(event: PointerEvent) { @pointers.cancel(event) }

pub fn turn_wheel(event: PointerEvent) { @camera.follow(gestures.wheel(event, always_zooms: true)) }

pub fn press_key(event: KeyEvent) {
  if gestures.key(event, @camera.width, @camera.height) is some(motion) { @camera.follow(motion) }
}

// Zooms about the middle of the window. A scale of 0 goes back to the whole farm.
pub fn zoom(scale: F64) {
  if scale == 0 {
    @camera = Camera(@camera.width, @camera.height)
  } else {
    @camera.follow(Motion { x: @camera.width / 2, y: @camera.height / 2, scale })
  }
}
