test "zooming keeps the same ground under the pointer" {
  var camera = Camera(1200.0, 800.0)
  before = camera.point_under(400.0, 300.0)
  camera.follow(Motion { x: 400.0, y: 300.0, scale: 3.0 })
  expect (camera.point_under(400.0, 300.0) - before).length() < 0.001
  expect (camera.view().size.x - 76.0 / 3).abs() < 0.001
}

test "the farm can't be dragged out of sight" {
  var camera = Camera(each(390.0, 1200.0, 3000.0), 800.0)
  camera.follow(Motion {
    x: 0.0,
    y: 0.0,
    dx: 90_000.0,
    dy: 90_000.0,
    scale: each(0.0, 1.0, 1000.0),
  })

  expect camera.view().top_left.x > -15.1 and camera.view().top_left.y > -15.1
}

test "any cell can be brought into view, at any zoom" (x: u8, y: u8, zoom: u8) {
  var camera = Camera(each(390.0, 1200.0), 800.0)
  camera.follow(Motion { x: 0.0, y: 0.0, scale: 1.0 + F64(zoom) / 16 })
  at = vec2(F32(x % columns), F32(y % rows)) + 0.5
  camera.bring_into_view(at)
  offset = at - camera.view().top_left
  expect 0 < offset.x < camera.view().size.x and 0 < offset.y < camera.view().size.y
}
