// These tabs have a GPU, so that the camera runs, but they draw nothing. They find out where the
// map is by laying track at points of the window, and seeing which cells are saved.
import test_tabs { BrowserTab, css, wait }
import ./viewer { Viewer, saved_in }
import ./window { is_zoomed_in, open_farm }

with test_tabs

const overlays = ".panel, .hint p, button"

// The top and bottom of the strip of the window that's between the dashboard and all the rest.
fn clear_strip(tab: BrowserTab) -> (F64, F64) {
  edges = tab.bounding_boxes(css(".dashboard .panel")).map(box => box.y + box.height)
  top = edges.max() else panic("there's no dashboard")
  tops = tab.bounding_boxes(css(overlays)).filter(box => box.y >= top).map(box => box.y)
  (top, tops.min() else panic("there's no toolbar"))
}

fn tap_corners(tab: BrowserTab, strip: (F64, F64), tool_key: Str) {
  tab.press(tool_key)
  right = tab.bounding_box(css("canvas")).width
  for (x, y) in [(1.0, strip.0 + 1), (right - 1, strip.1 - 1)] {
    tab.point_at(css("canvas"), x, y)
    tab.pointer_down()
    tab.pointer_up()
  }
}

// A tap beyond the map goes to its nearest cell, so the whole map is in a strip if taps in that
// strip's corners reach the first cell and the last.
fn has_whole_map_in(tab: BrowserTab, strip: (F64, F64)) -> Bool {
  tap_corners(tab, strip, "t")
  land = saved_in(tab) else return false
  tap_corners(tab, strip, "c")
  land.ground.first() == :track and land.ground.last() == :track
}

test "the page opens with the whole map clear of the bars" {
  set_time_limit(720s)
  (width, height) = each((912, 584), (390, 800))
  tab = open_farm(size: (width, height), is_drawn: false)
  expect has_whole_map_in(tab, clear_strip(tab))
}

// Common windows, the smallest, long and thin ones, and both sides of each change of layout.
const windows = [
  (1280, 760), (1024, 700), (912, 584), (390, 800), (390, 580), (390, 1400), (2400, 580),
  (640, 580), (641, 580), (899, 580), (900, 580), (1189, 580), (1190, 580),
]

test "in any window and with any tool, Show all leaves nothing over the map or off the screen" {
  set_time_limit(2880s)
  tab = open_farm(size: (640, 580), is_drawn: false)
  for (width, height) in windows {
    tab.resize(width, height)
    wait(35ms)
    tab.click("Zoom in")
    tab.click("Show all")

    // With the focus on the farm, there's a hint about the keys too.
    var strip = clear_strip(tab)
    for tool in Tool.all {
      tab.press_in(css("canvas"), tool.name.first_bytes(1))
      wait(17ms)
      expect tab.texts(css(".hint .keys")).size == 1
      (top, bottom) = clear_strip(tab)
      strip = (max(strip.0, top), min(strip.1, bottom))
    }

    expect has_whole_map_in(tab, strip)
    boxes = tab.bounding_boxes(css(".panel, .hint p, .zoom button"))
    for k, box in boxes {
      expect 0 <= box.x <= F64(width) - box.width and 0 <= box.y <= F64(height) - box.height
      expect not boxes[..k].any(other => other.overlaps(box))
    }
  }
}

test "however the view was moved, Show all is only greyed out while the whole map is in sight" {
  set_time_limit(720s)
  tab = open_farm(size: (912, 584), is_drawn: false)
  for keys in ["up", "left", "+ up up 0", "+ down down - - - -"] {
    tab.press("l")
    for key in keys.words() { tab.press_in(css("canvas"), key) }
    if tab.is_enabled("Show all") { tab.click("Show all") }
    expect has_whole_map_in(tab, clear_strip(tab))
  }
}

test "on a phone and on a laptop, all six tools fit, and a tap on a field's size changes that size" {
  set_time_limit(720s)
  (width, height) = each((390, 580), (1280, 760))
  tab = open_farm(size: (width, height), is_drawn: false)
  tools = tab.bounding_boxes(css("[aria-label=Tools] button"))
  expect tools.size == 6 and tools.all(box => 8 <= box.x <= F64(width) - 8 - box.width)
  expect tools.all(box => box.y + box.height <= F64(height))

  tab.click("Squad")
  (top, bottom) = clear_strip(tab)
  labels = tab.bounding_boxes(css(".squad-sizes li"))
  for k, box in labels {
    expect box.height >= 20 and top <= box.y <= bottom - box.height
    expect 0 <= box.x <= F64(width) - box.width
      and not labels[..k].any(other => other.overlaps(box))
  }

  // The last field is too small for a squad.
  for k, box in labels[..5] {
    tab.point_at(css("canvas"), box.x + box.width / 2, box.y + box.height / 2)
    tab.pointer_down()
    tab.pointer_up()
    expect tab.texts(css(".squad-sizes li"))
      == List<Text>.filled_by(6, other => if other <= k { "2" } else { "1" })
  }
}

test "on a phone and on a laptop, Undo clear is beside Start over, and can be reached by keyboard" {
  set_time_limit(720s)
  (width, height) = each((390, 580), (1280, 760))
  tab = open_farm(size: (width, height), is_drawn: false)
  (start_over, undo) = (tab.bounding_box("Start over"), tab.bounding_box("Undo clear"))
  expect undo.y == start_over.y and 0 <= undo.x - start_over.x - start_over.width < 10
  expect undo.x + undo.width <= F64(width) and undo.y + undo.height <= F64(height)

  // The two corners get a piece of track each, and the second is the last to be cleared.
  expect has_whole_map_in(tab, clear_strip(tab))
  tab.press_in("Start over", "tab")
  expect tab.is_focused("Undo clear")
  tab.press("enter")
  land = saved_in(tab) else panic("nothing is saved")
  expect land.ground.first() == :meadow and land.ground.last() == :track

  // The keys still work, though the button that had the focus is greyed out.
  tab.press("g")
  expect tab.is_disabled("Undo clear") and tab.attribute("Gate", "aria-pressed") == "true"
}

test "Start over stops the drone, and leaves the view and the other settings as they are" {
  set_time_limit(720s)
  tab = open_farm(is_drawn: false)
  for button in ["Pause", "Plans", "Speed 1×", "Speed 2×", "Zoom in", "Drone"] { tab.click(button) }
  expect tab.attribute("Drone", "aria-pressed") == "true"
  Viewer { tab }.start_over()
  wait(35ms)
  expect ["Drone", "Plans", "Pause"].map(button => tab.attribute(button, "aria-pressed"))
    == [some("false"), some("false"), some("true")]
  expect tab.is_visible("Speed 4×") and is_zoomed_in(tab)

  tab.click("Speed 4×")
  tab.click("Speed 8×")
  expect tab.is_visible("Speed 1×")
}
