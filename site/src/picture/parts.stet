// Machines and buildings are put together from parts, each of which is a box with round corners.
import gpu
import graphics { RenderPass }
import math { tau }
import shading { Quad, Rgb, Rgba, Vec2, clamp, mix, noise, rgba, sign, sin, smoothstep, srgb, vec2 }
import ./shapes { box_distance, coverage, detail }
import ./sky { Sky }

pub const grain_color = srgb(0xf2b632)

pub type Finish = painted | glass | ribbed | roof | heap | hollow

// A place, and the unit vector that points ahead from it.
pub data Pose { at: Vec2, forward: Vec2 = vec2(1, 0) }

pub fn Pose.point(self, ahead: F32, right: F32) -> Vec2 {
  @at + @forward * ahead + @forward.perpendicular() * right
}

// A part reaches from `bottom` to `top` above the ground, which only matters to its shadow. `phase`
// rolls the ribs of a tire or a reel along, and is the depth of something hollow.
pub data Part {
  pose: Pose,
  half_size: Vec2,
  color: Rgb,
  top: F32,
  bottom: F32 = 0,
  rounding: F32 = 0.03,
  finish: Finish = :painted,
  phase: F32 = 0,
}

// A part that's placed relative to this pose. `at` and `size` are measured ahead and to the right.
pub fn Pose.part(
  self,
  at: Vec2,
  size: Vec2,
  color: Rgb,
  top: F32 = 0,
  finish: Finish = :painted,
  phase: F32 = 0,
  rounding: F32 = 0.03,
) -> Part {
  Part {
    pose: Pose { at: @point(at.x, at.y), forward: @forward },
    half_size: size / 2,
    color,
    top,
    finish,
    phase,
    rounding: min(rounding, min(size.x, size.y) / 2),
  }
}

// A pipe or a rail that's held at some height.
pub fn bar(from: Vec2, to: Vec2, width: F32, color: Rgb, height: F32) -> Part {
  Part {
    pose: Pose { at: from.mix(to, 0.5), forward: (to - from).normalize() else vec2(1, 0) },
    half_size: vec2((to - from).length() + width, width) / 2,
    color,
    top: height,
    bottom: height,
    rounding: width / 2,
  }
}

pub fn disk(
  at: Vec2,
  radius: F32,
  color: Rgb,
  top: F32 = 0,
  finish: Finish = :painted,
  phase: F32 = 0,
) -> Part {
  Part {
    pose: Pose { at },
    half_size: vec2(radius, radius),
    color,
    top,
    rounding: radius,
    finish,
    phase,
  }
}

fn Part.local(self, at: Vec2) -> Vec2 {
  vec2((at - @pose.at).dot(@pose.forward), (at - @pose.at).dot(@pose.forward.perpendicular()))
}

fn Part.distance_to(self, at: Vec2) -> F32 { box_distance(@local(at), @half_size, @rounding) }

// The quad that covers the part as it's swept along a vector.
fn Part.quad(self, sweep: Vec2, margin: F32) -> Quad {
  (forward, right) = (@pose.forward, @pose.forward.perpendicular())
  Quad {
    center: @pose.at + sweep / 2,
    across: forward * (@half_size.x + sweep.dot(forward).abs() / 2 + margin),
    down: right * (@half_size.y + sweep.dot(right).abs() / 2 + margin),
  }
}

// A longer shadow has a softer edge.
fn Part.blur(self, sky: Sky) -> F32 { sky.pixel_size + @top * sky.shadow.length() * 0.25 }

pub fn draw_shadows(edit pass: RenderPass, parts: gpu.Buffer<Part>, sky: Sky) {
  pass.draw_quads(
    parts,
    :max,
    part => part.quad(sky.shadow * part.top, part.blur(sky)),
    (pixel, part) => {
      var nearest: F32 = 1
      for k in 0..7 {
        height = mix(part.bottom, part.top, F32(k) / 6)
        nearest = min(nearest, part.distance_to(pixel.position_2d() - sky.shadow * height))
      }

      rgba(coverage(nearest, part.blur(sky)), 0, 0, 0)
    },
  )
}

pub fn draw(edit pass: RenderPass, parts: gpu.Buffer<Part>, sky: Sky) {
  pass.draw_quads(
    parts,
    :alpha,
    part => part.quad(Vec2.zero(), sky.pixel_size),
    (pixel, part) => part.color_at(pixel.position_2d(), sky),
  )
}

// The edge that faces the sun catches the light, and the far one is in shade.
fn Part.color_at(self, at: Vec2, sky: Sky) -> Rgba {
  outside = @distance_to(at)
  sunward = (outside - @distance_to(at + sky.shadow.normalize_or_zero() * 0.01)) / 0.01
  bevel = 1 + smoothstep(-0.04, 0, outside) * (sunward * 0.4 - 0.12)
  (@color * (bevel * @texture(at, sky))).with_alpha(coverage(outside, sky.pixel_size))
}

fn Part.texture(self, at: Vec2, sky: Sky) -> F32 {
  local = @local(at)
  match @finish {
    :painted => sky.on_slope(@pose.forward.perpendicular() * (local.y / @half_size.y * 0.14))
    :glass => 1 + smoothstep(0.5, 1, sin((local.x + local.y) * 22)) * 1.2
    :ribbed =>
      1 + clamp(sin((local.x - @phase) * tau * 11) * 2, -1, 1) * 0.55 * detail(0.07, sky.pixel_size)
    :roof => sky.on_slope(@pose.forward.perpendicular() * (sign(local.y) * 0.45))
      * (1 + sin(local.x * tau * 5) * 0.1 * detail(0.15, sky.pixel_size))
      * (0.85 + noise(local * vec2(3, 0.8)) * 0.3)
    :heap => sky.on_slope((at - @pose.at) / ((at - @pose.at).length() + 0.06) * 0.38)
      * (1 + (noise(local * 45) - 0.5) * 0.4 * detail(0.05, sky.pixel_size))
    :hollow => mix(0.45, 1, coverage(@distance_to(at - sky.shadow * @phase), 0.05 + sky.pixel_size))
  }
}
