// The light at one moment, which every shader shares. A day lasts six minutes, and its night is
// short.
import graphics { RenderPass, Texture }
import math { tau }
import shading { Rgb, Vec2, cos, exp, noise, rgb, sin, smoothstep, vec2, white }
import ../rules/world { ticks_per_second }

const ticks_per_day = 360 * ticks_per_second

pub const shade = rgb(0.44, 0.42, 0.48)
const noon_light = rgb(1.08, 1.07, 1.02)
const low_light = rgb(1.26, 0.98, 0.68)
const twilight = rgb(0.55, 0.4, 0.6)
const moonlight = rgb(0.12, 0.16, 0.46)
const lamplight = rgb(1.25, 1.12, 0.85)
const cloud_shade = rgb(0.7, 0.74, 0.86)

// `time` is in seconds, and `pixel_size` is in cells. `shadow` is cast by something one cell high.
// `darkness` goes from 0 by day to 1 at night.
pub data Sky { time: F32, pixel_size: F32, shadow: Vec2, daylight: Rgb, darkness: F32 }

pub fn Sky.new(now: Int, pixel_size: F32) -> Sky {
  angle = F32(now % ticks_per_day) / ticks_per_day * tau + 0.3
  sun_height = sin(angle) + 0.6
  Sky {
    time: F32(now) / ticks_per_second,
    pixel_size,
    shadow: vec2(cos(angle) * -1.6, 0.6),
    daylight: moonlight
      .mix(twilight, smoothstep(-0.25, 0.05, sun_height))
      .mix(low_light, smoothstep(0, 0.45, sun_height))
      .mix(noon_light, smoothstep(0.45, 1.3, sun_height)),
    darkness: smoothstep(0.3, -0.1, sun_height),
  }
}

// How much brighter or darker a surface is for sloping down in some direction.
pub fn Sky.on_slope(self, downhill: Vec2) -> F32 {
  max(1 - downhill.dot(@shadow.normalize_or_zero()), 0.25)
}

// Darkens all that has been drawn so far, wherever `shadows` is red.
pub fn cast_shadows(edit pass: RenderPass, shadows: Texture) {
  pass.fill_with_alpha(:multiply, pixel => white.mix(shade, shadows.sample(pixel.uv).r).opaque())
}

// Shows the picture as it looks under drifting clouds, or by the light of the lamps.
pub fn Sky.illuminate(self, edit pass: RenderPass, picture: Texture, beams: Texture) {
  pass.fill(pixel => {
    drifted = (pixel.position_2d() - vec2(0.5, -0.2) * @time) * 0.055
    cloud =
      smoothstep(0.56, 0.74, noise(drifted) * 0.75 + noise(drifted.rotate(vec2(3, 1.5))) * 0.25)
    lamps = lamplight * ((1 - exp(-beams.sample(pixel.uv).r)) * @darkness)
    light = @daylight * white.mix(cloud_shade, cloud) + lamps
    vignette = 1 - (pixel.uv - 0.5).length_squared() * 0.45
    (picture.sample(pixel.uv).rgb() * light + lamps * 0.03) * vignette
  })
}
