// What the viewer is drawing. The land only changes when they let go.
import shading { Rgb, Vec2, srgb, vec2, white }
import ./picture/overlay { Ink, line, ring }
import ./picture/shapes { center_of }
import ./rules/farm { Farm }
import ./rules/field { Field }
import ./rules/grid { Area, Cell, columns, rows, straight_headings }
import ./rules/landscaping { Refusal }
import ./rules/world { World }
import ./stroke { Stroke }
import ./sweep { Sweep }

pub table Tool | label: Str | hint: Str {
  look         | "Look"     | "Drag to look around, or tap a machine to follow it. There's room for a field of your own."
  field        | "Field"    | "Drag across a meadow. A combine will start at the corner where you did."
  gate         | "Gate"     | "Tap a hedge to make a gate, or a gate to close it."
  track        | "Track"    | "Draw a track. Machines go three times as fast on it as on grass."
  clear        | "Clear"    | "Drag over tracks, gates or trees to remove them, or tap a field."
  squad        | "Squad"    | "Tap a field to add a combine to its squad, or to go from its limit back to one."
}

const allowed_color = srgb(0xffdc6a)
const refused_color = srgb(0xff5a48)

// Each tool keeps only what it uses. Gate and Squad act on the cell that the pointer is over. Clear
// has a `tapped` cell, which is where it went down, until it has become a drag.
pub type Sketch =
  | look
  | field(Stroke)
  | gate(Cell)
  | track(Stroke)
  | clear(Sweep, tapped: Cell?)
  | squad(Cell)

pub fn Sketch.new(tool: Tool, at: Vec2) -> Sketch {
  cell = cell_under(at)
  match tool {
    :look => :look
    :field => :field(Stroke(cell))
    :gate => :gate(cell)
    :track => :track(Stroke(cell))
    :clear => :clear(Sweep(at), cell)
    :squad => :squad(cell)
  }
}

pub fn cell_under(at: Vec2) -> Cell {
  Cell { x: at.x.to_int_clamped(0, columns - 1), y: at.y.to_int_clamped(0, rows - 1) }
}

// A move that `may_be_tap` is too small to turn a tap into a drag, but is part of one that follows.
pub fn Sketch.extend(edit self, at: Vec2, may_be_tap: Bool = false) {
  match edit self {
    :look => {}
    :field(stroke) | :track(stroke) => stroke.extend(cell_under(at))
    :gate(cell) | :squad(cell) => cell = cell_under(at)
    :clear(sweep, tapped) => {
      sweep.extend(at)
      if not may_be_tap { tapped = none }
    }
  }
}

pub fn Sketch.apply(self, edit world: World) {
  match self {
    :look => {}
    :field(stroke) => landscaping.add_field(edit world, stroke.start(), stroke.end)
    :gate(cell) => {
      hedge = nearest_hedge(world.farm, cell) else fail Refusal.no_hedge
      landscaping.change_ground(edit world, [hedge], :toggle_gate)
    }
    :track(stroke) => landscaping.change_ground(edit world, stroke.cells(), :lay_track)
    :clear(_, some(tapped)) => {
      landscaping.change_ground(edit world, [tapped], :clear)
      landscaping.remove_field(edit world, tapped)
    }
    :clear(sweep, none) => landscaping.change_ground(edit world, sweep.cells(), :clear)
    :squad(cell) => landscaping.change_squad(edit world, cell)
  }
}

// A hedge is thin, so a tap just beside one will do. A gate in its very corner would lead nowhere,
// so that goes in the next piece.
fn nearest_hedge(farm: Farm, tapped: Cell) -> Cell? {
  hedge = try nearest_to(tapped, cell => farm.ground_at(cell) is :hedge | :gate)
  if farm.ground_at(hedge) == :gate { return hedge }
  nearest_to(hedge, cell => farm.ground_at(cell) is :hedge | :gate and borders_soil(farm, cell))
}

// Looks at a cell and its eight neighbors.
fn nearest_to(middle: Cell, is_wanted: fn(Cell) -> Bool) -> Cell? {
  at = center_of(middle)
  Area.between(cell_under(at - 1), cell_under(at + 1))
    .cells()
    .filter(is_wanted)
    .min_by(cell => (center_of(cell) - at).length())
}

fn borders_soil(farm: Farm, cell: Cell) -> Bool {
  straight_headings.any(
    heading => cell.neighbor(heading).map(near => farm.ground_at(near)) == :soil
  )
}

// A preview of what letting go would do. A field has no outline while the pointer is in its first
// cell, so then its stroke is shown.
pub fn Sketch.inks(self, farm: Farm) -> List<Ink> {
  match self {
    :look => []
    :field(stroke) if stroke.start() != stroke.end => field_inks(farm, stroke.start(), stroke.end)
    :field(stroke) | :track(stroke) => rings_on(stroke.cells(), allowed_color)
    :gate(cell) => [ring(center_of(nearest_hedge(farm, cell) else return []), 0.6, allowed_color)]
    :clear(_, some(tapped)) => rings_on([tapped], refused_color)
    :clear(sweep, none) => rings_on(sweep.cells(), refused_color)
    :squad(cell) => [ring(center_of(cell), 0.6, allowed_color)]
  }
}

fn rings_on(cells: [Cell], color: Rgb) -> List<Ink> {
  cells.map(cell => ring(center_of(cell), 0.3, color))
}

fn field_inks(farm: Farm, corner: Cell, opposite: Cell) -> List<Ink> {
  is_allowed = landscaping.field_refusal(farm, corner, opposite) is none
  (from, to) = (center_of(corner), center_of(opposite))
  corners = [from, vec2(to.x, from.y), to, vec2(from.x, to.y), from]
  var inks = List.filled_by(
    4,
    k => line(corners[k], corners[k + 1], 0.1, if is_allowed { white } else { refused_color }),
  )
  if is_allowed and Field.between(corner, opposite) is some(field) {
    for row in 0..field.row_count {
      inks.push(
        line(
          center_of(field.cell(row, 0)),
          center_of(field.cell(row, field.length - 1)),
          0.3,
          allowed_color,
        )
      )
    }
  }

  inks
}
