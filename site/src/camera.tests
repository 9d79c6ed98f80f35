fn between_bars(width: F64, height: F64) -> Viewport {
  Viewport { width, height, top: 60.0, bottom: height - 140 }
}

// The corners of the part of the world that no bar covers.
fn Camera.in_sight(self) -> (Vec2, Vec2) {
  (@point_under(0.0, @viewport.top), @point_under(@viewport.width, @viewport.bottom))
}

test "zooming keeps the same ground under the pointer" {
  var camera = Camera(between_bars(1200.0, 900.0))
  before = camera.point_under(400.0, 300.0)
  camera.follow(Motion { x: 400.0, y: 300.0, scale: 3.0 })
  expect (camera.point_under(400.0, 300.0) - before).length() < 0.001
  expect (camera.view().size.x - 76.0 / 3).abs() < 0.001
}

test "the farm can't be dragged out of sight" {
  var camera = Camera(between_bars(each(390.0, 1200.0, 3000.0), 800.0))
  camera.follow(Motion {
    x: 0.0,
    y: 0.0,
    dx: 90_000.0,
    dy: 90_000.0,
    scale: each(0.0, 0.01, 1.0, 1000.0),
  })

  // If the map has more room to spare than that, it stays in the middle.
  (from, to) = camera.in_sight()
  margin = (to - from - vec2(76, 44)) / 2
  expect from.x > -max(margin.x, 8) - 0.1 and from.y > -max(margin.y, 8) - 0.1
}

test "any cell can be brought into view, at any zoom" (x: u8, y: u8, zoom: u8) {
  var camera = Camera(between_bars(each(390.0, 1200.0), each(400.0, 800.0)))
  camera.follow(Motion { x: 0.0, y: 0.0, scale: 1.0 + F64(zoom) / 16 })
  at = vec2(F32(x % columns), F32(y % rows)) + 0.5
  camera.bring_into_view(at)
  (from, to) = camera.in_sight()
  expect from.x < at.x < to.x and from.y < at.y < to.y
}

test "in any window, showing all fits the map between the bars, as large as it can be" (
  extra_width: u16,
  extra_height: u16,
  zoom: u8,
) {
  var camera = Camera(between_bars(1200.0, 800.0))
  camera.follow(Motion { x: 0.0, y: 0.0, dx: 50.0, scale: 1.0 + F64(zoom) })
  expect not camera.shows_all()
  camera.resize(between_bars(390.0 + F64(extra_width), 580.0 + F64(extra_height)))
  camera.follow(Motion { x: 0.0, y: 0.0, scale: 0.0 })

  // The keyboard's cursor doesn't move a view that has every cell in it already.
  camera.bring_into_view(vec2(0.5, 0.5))
  (from, to) = camera.in_sight()
  expect camera.shows_all()
  expect max(from.x, from.y).abs() < 0.001 and min(to.x - 76, to.y - 44).abs() < 0.001
}

test "a label is in the middle of its area, or of as much of that as is in sight" {
  var camera = Camera(between_bars(760.0, 640.0))
  area = Area { left: 0, top: 0, right: 75, bottom: 16 }
  expect camera.label_place(area) == (380.0, 145.0)

  camera.follow(Motion { x: 0.0, y: 60.0, scale: 4.0 })
  expect camera.label_place(area) == (380.0, 280.0)
}
