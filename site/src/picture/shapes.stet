// Small pieces of geometry that the whole picture shares. Its unit of length is one cell.
import shading { Vec2, noise, random, saturate, vec2 }
import ../rules/grid { Area, Cell, Heading }

pub const map_size: Vec2 = vec2(F32(grid.columns), F32(grid.rows))

pub fn center_of(cell: Cell) -> Vec2 { vec2(F32(cell.x) + 0.5, F32(cell.y) + 0.5) }

pub fn between(a: Cell, b: Cell) -> Vec2 { center_of(a).mix(center_of(b), 0.5) }

pub fn middle_of(area: Area) -> Vec2 {
  vec2(F32(area.left + area.right + 1), F32(area.top + area.bottom + 1)) / 2
}

pub fn size_of(area: Area) -> Vec2 {
  vec2(F32(area.right - area.left + 1), F32(area.bottom - area.top + 1))
}

pub fn unit(heading: Heading) -> Vec2 { vec2(F32(heading.dx), F32(heading.dy)).normalize_or_zero() }

// A point on the curve that leaves `from` toward `bend`, and ends at `to`.
pub fn curve(from: Vec2, bend: Vec2, to: Vec2, t: F32) -> Vec2 {
  from.mix(bend, t).mix(bend.mix(to, t), t)
}

// Two random numbers from -1 to 1, which are always the same for the same seed.
pub fn scatter(seed: Int) -> Vec2 { vec2(random(seed *% 2), random(seed *% 2 +% 1)) * 2 - 1 }

// The distance to a rectangle with round corners that's centered on the origin. It's negative
// inside.
pub fn box_distance(at: Vec2, half_size: Vec2, radius: F32) -> F32 {
  beyond = at.abs() - half_size + radius
  beyond.max(Vec2.zero()).length() + min(max(beyond.x, beyond.y), 0) - radius
}

pub fn line_distance(at: Vec2, from: Vec2, to: Vec2) -> F32 {
  along = saturate((at - from).dot(to - from) / max((to - from).length_squared(), 0.000001))
  (at - from.mix(to, along)).length()
}

// How much of a pixel is inside a shape, given the distance to its edge.
pub fn coverage(distance: F32, pixel_size: F32) -> F32 { saturate(0.5 - distance / pixel_size) }

// Noise at three scales. Rotating by a long vector scales too, and hides the noise's grid.
pub fn mottle(at: Vec2) -> F32 {
  noise(at) * 0.55
    + noise(at.rotate(vec2(1.9, 1.2))) * 0.3
    + noise(at.rotate(vec2(2.2, 4.9))) * 0.15
}

// How strongly to draw a pattern of this size. It fades out before it's small enough to shimmer.
pub fn detail(size: F32, pixel_size: F32) -> F32 { saturate(size / pixel_size * 0.5 - 0.6) }
