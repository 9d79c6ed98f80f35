// Lines and rings that are drawn over the farm, as if on the glass of a drone's screen.
import gpu
import graphics { RenderPass }
import shading { Quad, Rgb, Rgba, Vec2, black }
import ./shapes { coverage, line_distance }

// Ink is put on all the points that are `radius` away from a line.
pub data Ink { from: Vec2, to: Vec2, radius: F32, width: F32, color: Rgb }

pub fn line(from: Vec2, to: Vec2, width: F32, color: Rgb) -> Ink {
  Ink { from, to, radius: 0, width, color }
}

pub fn dot(at: Vec2, width: F32, color: Rgb) -> Ink { line(at, at, width, color) }

pub fn ring(at: Vec2, radius: F32, color: Rgb) -> Ink {
  Ink { from: at, to: at, radius, width: 0.05, color }
}

pub fn draw(edit pass: RenderPass, inks: [Ink], pixel_size: F32) {
  pass.draw_quads(
    gpu.Buffer.of(inks),
    :alpha,
    ink => Quad.stroke(ink.from, ink.to, ink.radius + ink.width / 2 + pixel_size * 4),
    (pixel, ink) => ink.color_at(pixel.position_2d(), pixel_size),
  )
}

// A faint dark edge keeps it readable on pale stubble.
fn Ink.color_at(self, at: Vec2, pixel_size: F32) -> Rgba {
  outside = (line_distance(at, @from, @to) - @radius).abs() - (@width + pixel_size) / 2
  core = coverage(outside, pixel_size)
  opacity = max(core, coverage(outside - pixel_size, pixel_size * 2) * 0.35)
  black.mix(@color, core / max(opacity, 0.001)).with_alpha(opacity)
}
