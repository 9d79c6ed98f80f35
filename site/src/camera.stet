// Which part of the farm the window shows.
import shading { Camera2d, Vec2, vec2 }
import extra/gestures { Placement }
import ./rules/grid { columns, rows }

// The bars at the top and bottom of the page each cover about this many pixels.
const bar_height = 56.0

// Sizes are in the page's pixels.
pub type Camera { placement: Placement, width: F64, height: F64 }

// It starts out showing the whole farm.
pub fn Camera.new(width: F64, height: F64) -> Camera {
  scale = overview_scale(width, height)
  Camera {
    placement: Placement {
      x: (width - columns * scale) / 2,
      y: (height - rows * scale) / 2,
      scale,
    },
    width,
    height,
  }
}

fn overview_scale(width: F64, height: F64) -> F64 {
  max(min(width / columns, (height - bar_height) / rows), 1.0)
}

pub fn Camera.point_under(self, x: F64, y: F64) -> Vec2 {
  (east, south) = @placement.point_under(x, y)
  vec2(F32(east), F32(south))
}

pub fn Camera.view(self) -> Camera2d {
  Camera2d {
    top_left: @point_under(0.0, 0.0),
    size: vec2(F32(@width), F32(@height)) / F32(@placement.scale),
  }
}
