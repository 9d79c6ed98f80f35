// The line that a drag draws, which is smoother than the way that the pointer really went.
import ./picture/shapes { center_of }
import ./rules/grid { Cell }

// The line isn't extended until the pointer is this far from its end, which keeps it from
// zigzagging.
const stride: F32 = 1.9

// `settled` is the part of the line that won't move again, and the pointer is now over `end`.
pub type Stroke { settled: List<Cell>, pub readonly end: Cell } where settled.size > 0

pub fn Stroke.new(start: Cell) -> Stroke { Stroke { settled: [start], end: start } }

pub fn Stroke.start(self) -> Cell { @settled[0] }

fn Stroke.last_settled(self) -> Cell { @settled[@settled.size - 1] }

pub fn Stroke.cells(self) -> List<Cell> { @settled + @last_settled().line_to(@end)[1..] }

pub fn Stroke.extend(edit self, to: Cell) {
  @end = to
  if (center_of(to) - center_of(@last_settled())).length() >= stride { @settled = @cells() }
}
