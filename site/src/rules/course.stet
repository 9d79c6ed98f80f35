// The way that one machine goes through a field: a row in each pass, from headland to headland.
//
// Its steps are numbered as the field's are. If its next row isn't beside its last, the cells of
// headland between the two all count as the first step of the new pass.
import ./field { Field }
import ./grid { Cell }

// `rows` has one for each pass, starting from `first_pass`.
pub data Course { field: Field, first_pass: Size, rows: List<Int> }
  where rows.size > 0 and rows.all(row => 0 <= row < field.row_count)

// Keeps the rows up to and including one pass, and replaces the rest.
pub fn Course.replan(edit self, pass: Int, later_rows: [Int]) {
  @rows = @rows[..min(pass - @first_pass + 1, @rows.size)] + later_rows
}

pub fn Course.row_in(self, pass: Int) -> Int? { @rows.get(pass - @first_pass) }

fn Course.last_row(self) -> Int { @rows[@rows.size - 1] }

// After its last pass, a machine turns along the headland as if to the next row.
pub fn Course.row_at(self, step: Int) -> Int { @row_in(@field.pass_at(step)) else @last_row() + 1 }

pub fn Course.ends_field(self) -> Bool { @last_row() == @field.row_count - 1 }

pub fn Course.first_step(self) -> Int { @field.first_step_of(@first_pass) }

// After the field's last row there's one more step, so that the machine is clear of it.
pub fn Course.last_step(self) -> Int {
  @field.first_step_of(@first_pass + @rows.size) + (if @ends_field() { 1 } else { 0 })
}

pub fn Course.is_in_row(self, step: Int) -> Bool {
  0 <= @field.offset_at(step) < @field.length and @row_in(@field.pass_at(step)) is not none
}

pub fn Course.cell_at(self, step: Int) -> Cell {
  require @first_step() <= step <= @last_step()

  // The course never leaves the field or touches its hedge.
  claim @field.area.surrounds(result)
  claim never panics

  @field.level_with(step, @row_at(step))
}
