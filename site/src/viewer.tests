// What the page's tests share that needs no GPU. Without one the farm stands still, and the
// dashboard tells one farm from another.
import json
import test_tabs { BrowserTab, css }
import ./rules/grid { Cell }
import ./rules/helpers { at, run_until }
import ./rules/home_farm
import ./rules/land { Land }
import ./rules/world { World }
import ./sketch { Tool }

pub fn saved_in(tab: BrowserTab) -> Land? { json.try_decode<Land>(try tab.stored(:local, "land")) }

pub fn press_keys(tab: BrowserTab, key: Str, times: Int = 1) {
  for _ in 0..times { tab.press_in(css("canvas"), key) }
}

// The cursor starts in the middle of the farm, at (38, 22).
pub fn move_cursor(tab: BrowserTab, east: Int, south: Int) {
  press_keys(tab, if east < 0 { "left" } else { "right" }, times: east.abs())
  press_keys(tab, if south < 0 { "up" } else { "down" }, times: south.abs())
}

// Works the farm by keyboard, and keeps track of where the cursor is.
pub data Viewer { tab: BrowserTab, cursor: Cell = at(38, 22) }

pub fn Viewer.go_to(edit self, cell: Cell) {
  move_cursor(@tab, cell.x - @cursor.x, cell.y - @cursor.y)
  @cursor = cell
}

// Presses Enter at each of the cells in turn.
pub fn Viewer.draw(edit self, tool: Tool, cells: [Cell]) {
  @tab.click(tool.label)
  for cell in cells {
    @go_to(cell)
    press_keys(@tab, "enter")
  }
}

pub fn Viewer.reload(edit self) {
  @tab.reload()
  @cursor = at(38, 22)
}

// Whether the dashboard has the figures that it should when the page has opened on a farm.
pub fn Viewer.has_opened_on(self, take world: World) -> Bool {
  run_until(edit world, home_farm.is_time_to_open)
  tally = world.farm.tally()
  figures = [tally.standing, tally.in_tanks, tally.in_carts, tally.in_silos, 360_000]
  @tab.texts(css("dd")) == figures.map(grain => grain.with_commas())
}

pub fn Viewer.start_over(self) {
  @tab.click("Start over")
  @tab.click("Yes, start over")
}

pub fn Viewer.squad_sizes(self) -> Text {
  @tab.click("Squad")
  @tab.texts(css(".squad-sizes li")).join(" ")
}

pub fn Viewer.tap_clear(edit self, cell: Cell) { @draw(:clear, [cell, cell]) }

pub fn Viewer.drag_clear(edit self, way: [Cell]) {
  @draw(:clear, way[..1])
  for cell in way { @go_to(cell) }
  press_keys(@tab, "enter")
}

pub fn Viewer.can_undo(self) -> Bool { @tab.is_enabled("Undo clear") }
