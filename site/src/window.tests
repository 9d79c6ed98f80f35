// Opens the page in a window that has a GPU, so that the farm and the camera run, and works it by
// pointer. An offset is in pixels from the middle of the gap between the bars.
import json
import shading { Vec2, vec2 }
import test_tabs { BrowserTab, css, open_blank_tab, wait }
import ./picture/shapes { center_of }
import ./rules/grid { Cell }
import ./rules/land { Land }

// In a window of the usual size a cell is 12 pixels wide, and the offsets below count on that. A
// test's GPU is slow, so it draws the first two frames at most.
pub fn open_farm(
  size: (Int, Int) = (912, 700),
  saved: Land? = none,
  is_drawn: Bool = true,
) -> BrowserTab {
  tab = open_blank_tab()
  if saved is some(land) { tab.store(:local, "land", json.encode(land)) }
  tab.add_gpu()
  tab.resize(size.0, size.1)
  tab.visit("/")
  tab.set_gpu_drawing(is_drawn)
  wait(35ms)
  tab.set_gpu_drawing(false)
  tab
}

// Where a place on the map is, while the whole map is in sight.
pub fn offset_of(place: Vec2) -> Vec2 { (place - vec2(38, 22)) * 12 }

pub fn middle_of(cell: Cell) -> Vec2 { offset_of(center_of(cell)) }

pub fn from_middle(tab: BrowserTab, offset: Vec2) -> (F64, F64) {
  gap = tab.bounding_box(css(".gap"))
  (456.0 + F64(offset.x), gap.y + gap.height / 2 + F64(offset.y))
}

// Presses at the first offset, and moves through the rest without letting go.
pub fn press_along(tab: BrowserTab, offsets: [Vec2]) {
  (x, y) = from_middle(tab, Vec2.zero())
  for k, offset in offsets {
    tab.point_at(css("canvas"), x + F64(offset.x), y + F64(offset.y))
    if k == 0 { tab.pointer_down() }
  }
}

// With only one offset, this is a tap.
pub fn stroke(tab: BrowserTab, offsets: [Vec2]) {
  press_along(tab, offsets)
  tab.pointer_up()
}

// This picks Squad, and goes by the labels of two of the opening farm's fields, whose middles are
// 41.5 cells apart.
pub fn is_zoomed_in(tab: BrowserTab) -> Bool {
  tab.click("Squad")
  labels = tab.bounding_boxes(css(".squad-sizes li"))
  labels[5].x - labels[3].x > 42 * 12
}
