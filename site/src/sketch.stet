// What the viewer is drawing. The land only changes when they let go.
import shading { Rgb, Vec2, srgb, vec2, white }
import ./picture/overlay { Ink, line, ring }
import ./picture/shapes { center_of }
import ./rules/farm { Farm }
import ./rules/field { Field }
import ./rules/grid { Area, Cell, columns, rows, straight_headings }
import ./rules/landscaping { Refusal }
import ./rules/world { World }
import ./sweep { Sweep }

pub table Tool | label: Str | hint: Str {
  look         | "Look"     | "Drag to look around, or tap a machine to follow it. There's room for a field of your own."
  field        | "Field"    | "Drag across a meadow. A combine will start at the corner where you did."
  gate         | "Gate"     | "Tap a hedge to make a gate, or a gate to close it."
  track        | "Track"    | "Draw a track. Machines go three times as fast on it as on grass."
  clear        | "Clear"    | "Drag over tracks, gates or trees to remove them, or tap a field."
  squad        | "Squad"    | "Tap a field to add a combine to its squad, or to go from its limit back to one."
}

const allowed_color = srgb(0xffdc6a)
const refused_color = srgb(0xff5a48)

// A track isn't extended until the pointer is this far from its end, which keeps it from
// zigzagging.
const stride: F32 = 1.9

// `path` is the track that has been drawn from `start`, which is smoother than the `sweep` that the
// pointer really made. `pointer` is the cell that it's over now.
pub type Sketch {
  pub readonly tool: Tool,
  start: Cell,
  path: List<Cell>,
  sweep: Sweep,
  pointer: Cell,
  is_drag: Bool = false,
}

pub fn Sketch.new(tool: Tool, at: Vec2) -> Sketch {
  start = cell_under(at)
  Sketch { tool, start, path: [start], sweep: Sweep(at), pointer: start }
}

pub fn cell_under(at: Vec2) -> Cell {
  Cell { x: at.x.to_int_clamped(0, columns - 1), y: at.y.to_int_clamped(0, rows - 1) }
}

// A slip is a move that's too small to turn a tap into a drag.
pub fn Sketch.extend(edit self, at: Vec2, is_slip: Bool = false) {
  @pointer = cell_under(at)
  @sweep.extend(at)
  if not is_slip { @is_drag = true }
  if (center_of(@pointer) - center_of(@end())).length() >= stride { @path = @track() }
}

fn Sketch.end(self) -> Cell { @path.last() else @start }

fn Sketch.track(self) -> List<Cell> { @path + @end().line_to(@pointer)[1..] }

fn Sketch.cells_to_clear(self) -> List<Cell> {
  if @is_drag { @sweep.cells() } else { [@start] }
}

pub fn Sketch.apply(self, edit world: World) {
  match @tool {
    :look => {}
    :field => landscaping.add_field(edit world, @start, @pointer)
    :gate => {
      hedge = @nearest_hedge(world.farm) else fail Refusal.no_hedge
      landscaping.change_ground(edit world, [hedge], :toggle_gate)
    }
    :track => landscaping.change_ground(edit world, @track(), :lay_track)
    :clear => {
      landscaping.change_ground(edit world, @cells_to_clear(), :clear)
      if not @is_drag { landscaping.remove_field(edit world, @start) }
    }
    :squad => landscaping.change_squad(edit world, @pointer)
  }
}

// A hedge is thin, so a tap just beside one will do. A gate in its very corner would lead nowhere,
// so that goes in the next piece.
fn Sketch.nearest_hedge(self, farm: Farm) -> Cell? {
  hedge = try nearest_to(@pointer, cell => farm.ground_at(cell) is :hedge | :gate)
  if farm.ground_at(hedge) == :gate { return hedge }
  nearest_to(hedge, cell => farm.ground_at(cell) is :hedge | :gate and borders_soil(farm, cell))
}

// Looks at a cell and its eight neighbors.
fn nearest_to(middle: Cell, is_wanted: fn(Cell) -> Bool) -> Cell? {
  at = center_of(middle)
  Area.between(cell_under(at - 1), cell_under(at + 1))
    .cells()
    .filter(is_wanted)
    .min_by(cell => (center_of(cell) - at).length())
}

fn borders_soil(farm: Farm, cell: Cell) -> Bool {
  straight_headings.any(
    heading => cell.neighbor(heading).map(near => farm.ground_at(near)) == :soil
  )
}

// A preview of what letting go would do.
pub fn Sketch.inks(self, farm: Farm) -> List<Ink> {
  match @tool {
    :look => []
    :gate => [ring(center_of(@nearest_hedge(farm) else return []), 0.6, allowed_color)]
    :field if @start != @pointer => @field_inks(farm)
    :field | :track => rings_on(@track(), allowed_color)
    :clear => rings_on(@cells_to_clear(), refused_color)
    :squad => [ring(center_of(@pointer), 0.6, allowed_color)]
  }
}

fn rings_on(cells: [Cell], color: Rgb) -> List<Ink> {
  cells.map(cell => ring(center_of(cell), 0.3, color))
}

fn Sketch.field_inks(self, farm: Farm) -> List<Ink> {
  is_allowed = landscaping.field_refusal(farm, @start, @pointer) is none
  (from, to) = (center_of(@start), center_of(@pointer))
  corners = [from, vec2(to.x, from.y), to, vec2(from.x, to.y), from]
  var inks = List.filled_by(
    4,
    k => line(corners[k], corners[k + 1], 0.1, if is_allowed { white } else { refused_color }),
  )
  if is_allowed and Field.between(@start, @pointer) is some(field) {
    for row in 0..field.row_count {
      inks.push(
        line(
          center_of(field.cell(row, 0)),
          center_of(field.cell(row, field.length - 1)),
          0.3,
          allowed_color,
        )
      )
    }
  }

  inks
}
