// These tabs have a GPU, so that the camera runs, but they draw nothing. They find out where the
// map is by laying track at points of the window, and seeing which cells are saved.
import json
import test_tabs { BrowserTab, css, open_blank_tab, wait }
import ./rules/land { Land }

with test_tabs

const overlays = ".panel, .hint p, button"

fn open_window(width: Int, height: Int) -> BrowserTab {
  tab = open_blank_tab()
  tab.add_gpu()
  tab.resize(width, height)
  tab.visit("/")
  tab.set_gpu_drawing(false)
  wait(35ms)
  tab
}

// The top and bottom of the strip of the window that's between the dashboard and all the rest.
fn clear_strip(tab: BrowserTab) -> (F64, F64) {
  edges = tab.bounding_boxes(css(".dashboard .panel")).map(box => box.y + box.height)
  top = edges.max() else panic("there's no dashboard")
  tops = tab.bounding_boxes(css(overlays)).filter(box => box.y >= top).map(box => box.y)
  (top, tops.min() else panic("there's no toolbar"))
}

fn tap_corners(tab: BrowserTab, strip: (F64, F64), tool_key: Str) {
  tab.press(tool_key)
  right = tab.bounding_box(css("canvas")).width
  for (x, y) in [(1.0, strip.0 + 1), (right - 1, strip.1 - 1)] {
    tab.point_at(css("canvas"), x, y)
    tab.pointer_down()
    tab.pointer_up()
  }
}

// A tap beyond the map goes to its nearest cell, so the whole map is in a strip if taps in that
// strip's corners reach the first cell and the last.
fn has_whole_map_in(tab: BrowserTab, strip: (F64, F64)) -> Bool {
  tap_corners(tab, strip, "t")
  land = json.try_decode<Land>(tab.stored(:local, "land") else "") else return false
  tap_corners(tab, strip, "c")
  land.ground.first() == :track and land.ground.last() == :track
}

test "the page opens with the whole map clear of the bars" {
  set_time_limit(720s)
  (width, height) = each((912, 584), (390, 800))
  tab = open_window(width, height)
  expect has_whole_map_in(tab, clear_strip(tab))
}
