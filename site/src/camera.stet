// Which part of the farm the window shows.
import shading { Camera2d, Vec2, vec2 }
import extra/gestures { Motion, Placement }
import ./rules/grid { Area, columns, rows }

// The view can go this many cells past the map, or more if the whole map doesn't fill it.
const overhang = 8.0

// The closest view and the drone's view have this many cells across the window's shorter side.
const closest_span = 5.0
const drone_span = 13.0

const glide_ms = 500.0

// The window, in the page's pixels. No bar, hint or button is over it between `top` and `bottom`.
pub data Viewport { width: F64, height: F64, top: F64, bottom: F64 }

fn Viewport.clear_height(self) -> F64 { @bottom - @top }

pub fn Viewport.middle(self) -> (F64, F64) { (@width / 2, (@top + @bottom) / 2) }

fn Viewport.shorter_side(self) -> F64 { min(@width, @height) }

pub type Camera { placement: Placement, pub readonly viewport: Viewport }

// It starts out as far away as it can be, with the whole map between the bars.
pub fn Camera.new(window: Viewport) -> Camera {
  viewport = Viewport {
    ..window,
    width: max(window.width, 1.0),
    height: max(window.height, 1.0),
    bottom: max(window.bottom, window.top + 1),
  }

  var camera = Camera { placement: Placement {}, viewport }
  camera.look_at(vec2(F32(columns), F32(rows)) / 2, camera.least_scale())
  camera
}

fn Camera.least_scale(self) -> F64 {
  min(@viewport.width / columns, @viewport.clear_height() / rows)
}

fn Camera.greatest_scale(self) -> F64 {
  max(@viewport.shorter_side() / closest_span, @least_scale())
}

pub fn Camera.can_zoom_in(self) -> Bool { @placement.scale < @greatest_scale() }

pub fn Camera.can_zoom_out(self) -> Bool { @placement.scale > @least_scale() }

// Even from as far away as it can be, the view may have been dragged aside.
pub fn Camera.shows_all(self) -> Bool {
  off_center = @center() - vec2(F32(columns), F32(rows)) / 2
  not @can_zoom_out() and off_center.length() < 0.001
}

pub fn Camera.resize(edit self, viewport: Viewport) {
  if viewport == @viewport { return }
  var resized = Camera(viewport)
  if @can_zoom_out() { resized.look_at(@center(), @placement.scale) }
  self = resized
}

// A scale of 0 goes back to the whole map.
pub fn Camera.follow(edit self, motion: Motion) {
  if motion.scale == 0 {
    self = Camera(@viewport)
  } else {
    @placement.follow(motion, min_scale: @least_scale(), max_scale: @greatest_scale())
    @look_at(@center(), @placement.scale)
  }
}

// Moves no farther than it takes to have a place well inside the view, clear of the bars.
pub fn Camera.bring_into_view(edit self, at: Vec2) {
  if @shows_all() { return }
  reach = vec2(F32(@viewport.width), F32(@viewport.clear_height())) / F32(@placement.scale) * 0.3
  @look_at(@center().max(at - reach).min(at + reach), @placement.scale)
}

// Eases toward a place. It keeps higher up while that's still far off, as a drone would.
pub fn Camera.glide(edit self, target: Vec2, ms: F64) {
  share = 1 - (-ms / glide_ms).exp()
  var arrived = copy self
  arrived.look_at(target, @placement.scale)
  wanted_scale =
    @viewport.shorter_side() / (drone_span + F64((arrived.center() - @center()).length()))
  @look_at(
    @center().mix(target, F32(share)),
    @placement.scale + (wanted_scale - @placement.scale) * share / 2,
  )
}

fn Camera.look_at(edit self, center: Vec2, wanted_scale: F64) {
  scale = wanted_scale.clamp(@least_scale(), @greatest_scale())
  (x, y) = @viewport.middle()
  @placement = Placement {
    x: x - kept_in_sight(F64(center.x), columns, @viewport.width / scale) * scale,
    y: y - kept_in_sight(F64(center.y), rows, @viewport.clear_height() / scale) * scale,
    scale,
  }
}

// Limits the middle of the view in one direction, so that the farm can't be lost.
fn kept_in_sight(middle: F64, map_span: F64, view_span: F64) -> F64 {
  play = max((map_span - view_span) / 2 + overhang, 0.0)
  middle.clamp(map_span / 2 - play, map_span / 2 + play)
}

pub fn Camera.center(self) -> Vec2 {
  (x, y) = @viewport.middle()
  @point_under(x, y)
}

pub fn Camera.point_under(self, x: F64, y: F64) -> Vec2 {
  (east, south) = @placement.point_under(x, y)
  vec2(F32(east), F32(south))
}

// Where in the window an area's label goes, which is in the middle of what's in sight of it.
pub fn Camera.label_place(self, area: Area) -> (F64, F64) {
  (x, y, scale) = (@placement.x, @placement.y, @placement.scale)
  (
    middle_in_sight(
      x + F64(area.left) * scale,
      x + F64(area.right + 1) * scale,
      0.0,
      @viewport.width,
    ),
    middle_in_sight(
      y + F64(area.top) * scale,
      y + F64(area.bottom + 1) * scale,
      @viewport.top,
      @viewport.bottom,
    ),
  )
}

fn middle_in_sight(from: F64, to: F64, first_seen: F64, last_seen: F64) -> F64 {
  (first_seen.clamp(from, to) + last_seen.clamp(from, to)) / 2
}

pub fn Camera.view(self) -> Camera2d {
  Camera2d {
    top_left: @point_under(0.0, 0.0),
    size: vec2(F32(@viewport.width), F32(@viewport.height)) / F32(@placement.scale),
  }
}
