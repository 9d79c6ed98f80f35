// Wheel marks, which are stamped on a lasting texture and stay until the ground is worked again.
import gpu
import graphics { RenderPass, Sampler, Texture }
import shading { Camera2d, Quad, Vec2, gray, noise, rgb, smoothstep, transparent, vec2, white }
import ../rules/farm { Ground }
import ../rules/grid { Cell, columns, rows }
import ./shapes { center_of, map_size }

const texels_per_cell = 40
const marks_kept = 100_000
const rut_tint = rgb(0.42, 0.3, 0.22)

// A wheel has rolled from one place to another, or else a strip a cell wide has been
// wiped.
pub data Mark { from: Vec2, to: Vec2, softness: F32 = 0, wipes: Bool = false }

// How deep a mark can get.
pub table softness_of(ground: Ground) -> F32 {
  :yard  => 0.16
  :track => 0.4
  else   => 1
}

// The latest marks, oldest first, since a browser may take away the GPU and the texture with it.
// The first `stamped` of them are on the texture already.
pub type Trail { marks: List<Mark> = [], stamped: Size = 0 }

pub fn Trail.new() -> Trail { Trail {} }

pub fn Trail.add(edit self, mark: Mark) { @marks.push(mark) }

// Ground that has been changed loses its marks.
pub fn Trail.wipe_changes(edit self, before: [Ground], after: [Ground]) {
  for index, ground in after {
    if ground != before[index] { @marks.push(wipe(Cell.from_index(index))) }
  }
}

// Returns the marks that are still to be stamped. It keeps at least `least_kept` of them all.
pub fn Trail.take_new(edit self, least_kept: Size = marks_kept) -> List<Mark> {
  unstamped = copy @marks[@stamped..]
  if @marks.size > 2 * least_kept { @marks.remove_range(0, @marks.size - least_kept) }
  @stamped = @marks.size
  unstamped
}

// For when the texture is blank again.
pub fn Trail.rewind(edit self) { @stamped = 0 }

fn wipe(cell: Cell) -> Mark {
  Mark { from: center_of(cell) - vec2(0.5, 0), to: center_of(cell) + vec2(0.5, 0), wipes: true }
}

pub fn blank() -> Texture {
  (width, height) = (columns * texels_per_cell, rows * texels_per_cell)
  sampler = Sampler { repeats: false, mipmaps: false }
  graphics.create_texture_by_drawing(
    width,
    height,
    transparent,
    (edit _) => {},
    format: :r8,
    sampler: sampler,
  )
}

// Each pass of a wheel deepens the mark, so the busiest ways wear into ruts.
pub fn stamp(texture: Texture, marks: [Mark]) {
  if marks.is_empty() { return }
  texture.redraw(none, (edit pass) => {
    pass.camera = Camera2d { top_left: Vec2.zero(), size: map_size }
    pass.draw_quads(
      gpu.Buffer.of(marks),
      :alpha,
      mark => mark.quad(),
      (pixel, mark) => {
        pressure = smoothstep(0.5, 0.25, (pixel.uv.y - 0.5).abs()) * 0.5
        if mark.wipes { gray(0).opaque() } else { gray(mark.softness).with_alpha(pressure) }
      },
    )
  })
}

fn Mark.quad(self) -> Quad {
  half = (@to - @from) / 2
  half_width: F32 = if @wipes { 0.5 } else { 0.075 }
  Quad {
    center: @from + half,
    across: half,
    down: half.normalize_or_zero().perpendicular() * half_width,
  }
}

pub fn draw(edit pass: RenderPass, texture: Texture) {
  pass.fill_with_alpha(:multiply, pixel => {
    at = pixel.position_2d()
    white.mix(rut_tint, texture.sample(at / map_size).r * (0.6 + noise(at * 9) * 0.4)).opaque()
  })
}
