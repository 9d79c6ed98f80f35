// The light at one moment, which every shader shares.
import graphics { RenderPass, Texture }
import shading { Rgb, Vec2, noise, rgb, smoothstep, vec2, white }

pub const shade = rgb(0.42, 0.45, 0.58)

// `time` is in seconds, and `pixel_size` is in cells. `shadow` is cast by something one cell high.
pub data Sky { time: F32, pixel_size: F32, shadow: Vec2 = vec2(0.7, 0.55) }

// How much brighter or darker a surface is for sloping down in some direction.
pub fn Sky.on_slope(self, downhill: Vec2) -> F32 {
  max(1 - downhill.dot(@shadow.normalize_or_zero()), 0.25)
}

// Darkens all that has been drawn so far, wherever `shadows` is red.
pub fn cast_shadows(edit pass: RenderPass, shadows: Texture) {
  pass.fill_with_alpha(:multiply, pixel => white.mix(shade, shadows.sample(pixel.uv).r).opaque())
}
