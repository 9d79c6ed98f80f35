// How much grain a cell bears, and when it's ripe.
import shading { noise, smoothstep, vec2 }
import ./field { Field }
import ./grid { Cell }

pub const poorest_crop = 150
pub const richest_crop = 250

// The soil is better in some patches than others, so no two tanks fill in the same distance.
pub fn yield_at(cell: Cell) -> Size {
  fertility = smoothstep(0.15, 0.85, noise(vec2(F32(cell.x), F32(cell.y)) * 0.16))
  poorest_crop
    + (fertility * F32(richest_crop - poorest_crop)).to_int_clamped(0, richest_crop - poorest_crop)
}

pub fn seed_for(field: Field) -> Int { field.crop_cells().sum(yield_at) }

// The ticks at which a cell's crop was sown and will be ripe.
pub data Growth { sown_at: Int = 0, ripe_at: Int = 0 }

pub type Stage = sown(ready_at: Int) | stubble(since: Int)

// The tick from which a field counts as waiting for its next machine.
pub fn Stage.waits_from(self) -> Int {
  match self {
    :sown(tick) | :stubble(tick) => tick
  }
}

pub data Plot { field: Field, stage: Stage, squad_size: Int }
  where 1 <= squad_size <= field.squad_limit()
