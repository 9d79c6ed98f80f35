// Which part of the farm the window shows.
import shading { Camera2d, Vec2, vec2 }
import extra/gestures { Motion, Placement }
import ./rules/grid { columns, rows }

// The bars at the top and bottom of the page each cover about this many pixels.
const bar_height = 56.0

// The view can go this many cells past the map, or more if the whole map doesn't fill it.
const overhang = 8.0

// The closest view and the drone's view have this many cells across the window's shorter side.
const closest_span = 5.0
const drone_span = 13.0

const glide_ms = 500.0

// Sizes are in the page's pixels.
pub type Camera { placement: Placement, pub readonly width: F64, pub readonly height: F64 }

// It starts out as far away as it can be.
pub fn Camera.new(width: F64, height: F64) -> Camera {
  var camera = Camera { placement: Placement {}, width: max(width, 1.0), height: max(height, 1.0) }
  camera.look_at(vec2(F32(columns), F32(rows)) / 2, camera.least_scale())
  camera
}

// This fits the whole farm in, unless the window is so long and thin that it would mostly be woods.
fn Camera.least_scale(self) -> F64 {
  whole_farm = min(@width / columns, (@height - bar_height) / rows)
  max(whole_farm, max(@width / (columns + 30), @height / (rows + 30)))
}

fn Camera.greatest_scale(self) -> F64 { max(min(@width, @height) / closest_span, @least_scale()) }

pub fn Camera.can_zoom_in(self) -> Bool { @placement.scale < @greatest_scale() }

pub fn Camera.can_zoom_out(self) -> Bool { @placement.scale > @least_scale() }

pub fn Camera.resize(edit self, width: F64, height: F64) {
  if (width, height) == (@width, @height) { return }
  var resized = Camera(width, height)
  if @can_zoom_out() { resized.look_at(@center(), @placement.scale) }
  self = resized
}

pub fn Camera.follow(edit self, motion: Motion) {
  @placement.follow(motion, min_scale: @least_scale(), max_scale: @greatest_scale())
  @look_at(@center(), @placement.scale)
}

// Moves no farther than it takes to have a place well inside the view, clear of the bars.
pub fn Camera.bring_into_view(edit self, at: Vec2) {
  reach = @view().size * 0.3
  @look_at(@center().max(at - reach).min(at + reach), @placement.scale)
}

// Eases toward a place. It keeps higher up while that's still far off, as a drone would.
pub fn Camera.glide(edit self, target: Vec2, ms: F64) {
  share = 1 - (-ms / glide_ms).exp()
  var arrived = copy self
  arrived.look_at(target, @placement.scale)
  wanted_scale = min(@width, @height) / (drone_span + F64((arrived.center() - @center()).length()))
  @look_at(
    @center().mix(target, F32(share)),
    @placement.scale + (wanted_scale - @placement.scale) * share / 2,
  )
}

fn Camera.look_at(edit self, center: Vec2, wanted_scale: F64) {
  scale = wanted_scale.clamp(@least_scale(), @greatest_scale())
  @placement = Placement {
    x: @width / 2 - kept_in_sight(F64(center.x), columns, @width / scale) * scale,
    y: @height / 2 - kept_in_sight(F64(center.y), rows, @height / scale) * scale,
    scale,
  }
}

// Limits the middle of the view in one direction, so that the farm can't be lost.
fn kept_in_sight(middle: F64, map_span: F64, view_span: F64) -> F64 {
  play = max((map_span - view_span) / 2 + overhang, 0.0)
  middle.clamp(map_span / 2 - play, map_span / 2 + play)
}

pub fn Camera.center(self) -> Vec2 { @point_under(@width / 2, @height / 2) }

pub fn Camera.point_under(self, x: F64, y: F64) -> Vec2 {
  (east, south) = @placement.point_under(x, y)
  vec2(F32(east), F32(south))
}

pub fn Camera.view(self) -> Camera2d {
  Camera2d {
    top_left: @point_under(0.0, 0.0),
    size: vec2(F32(@width), F32(@height)) / F32(@placement.scale),
  }
}
