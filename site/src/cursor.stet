// The keyboard's way to draw. The arrows move a cursor, and Enter starts and ends a sketch.
import shading { Vec2, white }
import ./picture/overlay { Ink, ring }
import ./picture/shapes { center_of }
import ./rules/farm { Farm }
import ./rules/grid { Cell, Heading }
import ./sketch { Sketch, Tool, cell_under }

pub table heading_for(key: Str) -> Heading? {
  "ArrowRight" => :east
  "ArrowDown"  => :south
  "ArrowLeft"  => :west
  "ArrowUp"    => :north
  else         => none
}

pub type Cursor { cell: Cell, begun: Sketch? = none }

pub fn Cursor.new(at: Vec2) -> Cursor { Cursor { cell: cell_under(at) } }

pub fn Cursor.place(self) -> Vec2 { center_of(@cell) }

pub fn Cursor.step(edit self, heading: Heading) {
  @cell = @cell.neighbor(heading) else return
  at = @place()
  if edit @begun is some(sketch) { sketch.extend(at) }
}

// Returns the sketch that this finishes, if any. A gate or a squad takes only one press.
pub fn Cursor.press(edit self, tool: Tool) -> Sketch? {
  if @begun.take() is some(finished) { return finished }
  if tool is :gate | :squad { return Sketch(tool, @place()) }
  @begun = Sketch(tool, @place())
  none
}

pub fn Cursor.drop_sketch(edit self) { @begun = none }

pub fn Cursor.inks(self, tool: Tool, farm: Farm) -> List<Ink> {
  (@begun else Sketch(tool, @place())).inks(farm) + [ring(@place(), 0.8, white)]
}
