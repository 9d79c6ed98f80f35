// The Clear tool on the page, by pointer and by keyboard. Random drags are in sketch.tests.
import shading { vec2 }
import test_tabs { BrowserTab, css, open_tab }
import ./rules/grid { Area, Cell }
import ./rules/helpers { at }
import ./rules/home_farm
import ./rules/land { Land }
import ./viewer { Viewer, saved_in }
import ./window { from_middle, is_zoomed_in, middle_of, offset_of, open_farm, stroke }

with test_tabs

fn paused_with_clear() -> BrowserTab {
  tab = open_farm(is_drawn: false)
  tab.click("Pause")
  tab.click("Clear")
  tab
}

test "a scribble with Clear leaves a field alone, and a drag through a copse takes every tree" {
  set_time_limit(720s)
  tab = paused_with_clear()
  stroke(
    tab,
    [at(8, 32), at(7, 32), at(7, 31), at(9, 31), at(9, 33), at(7, 33), at(8, 32)].map(middle_of),
  )
  expect saved_in(tab) is none and tab.is_disabled("Undo clear")

  var felled = Land.of(home_farm.new())
  copse = Area { left: 52, top: 23, right: 54, bottom: 25 }
  for cell in copse.cells() { felled.ground[cell.index()] = :meadow }
  ways: List<List<Cell>> = [
    [at(53, 24), at(52, 24), at(52, 23), at(54, 23), at(54, 25), at(52, 25)],
    [at(52, 23), at(54, 23), at(54, 24), at(52, 24), at(52, 25), at(54, 25)],
  ]
  for way in ways {
    stroke(tab, way.map(middle_of))
    expect saved_in(tab) == felled
    tab.click("Undo clear")
    expect saved_in(tab) == Land.of(home_farm.new())
  }
}

test "a tap with Clear that slips into the next cell acts on the one where it went down" {
  set_time_limit(720s)
  tab = paused_with_clear()
  middle = middle_of(at(10, 10))
  expect tab.texts(css("dd"))[0] == "134,658"
  stroke(tab, [middle + vec2(5, 0), middle + vec2(6, 0)])
  expect tab.texts(css("dd"))[0] == "113,211"
  tab.click("Undo clear")

  var shut = Land.of(home_farm.new())
  shut.ground[Cell { x: 6, y: 17 }.index()] = :hedge
  gate = middle_of(at(6, 17))

  // There's a field to the north of the gate, and a track to the south.
  for (down, up) in [(vec2(0, -6), vec2(0, -7)), (vec2(0, 5), vec2(0, 6))] {
    stroke(tab, [gate + down, gate + up])
    expect saved_in(tab) == shut
    tab.click("Undo clear")
  }
}

// Presses just west of the middle of the view, or `south` pixels below that, and goes east by each
// of some distances in turn.
fn stray(tab: BrowserTab, is_finger: Bool, south: F64, distances: [F64]) {
  if not is_finger {
    return stroke(tab, ([0.0] + distances).map(east => vec2(F32(east - 1), F32(south))))
  }

  (x, y) = from_middle(tab, vec2(-1, F32(south)))
  tab.finger_down(css("canvas"), x, y)
  for east in distances { tab.finger_move(css("canvas"), x + east, y) }
  tab.finger_up()
}

test "at any zoom, a press with Clear is a tap just if it would be one with Look" {
  set_time_limit(1440s)
  (tab, is_finger) = (paused_with_clear(), each(false, true))
  distances = [1.0, 3.0, 4.0, 5.0, 6.0, 8.0, 10.0, 11.0, 20.0]
  var is_tap = List<Bool>()
  tab.click("Look")
  for distance in distances {
    stray(tab, is_finger, 0.0, [distance])
    is_tap.push(tab.is_disabled("Show all"))
    tab.press_in(css("canvas"), "0")
  }

  expect is_tap.first() == true and is_tap.last() == false

  // Each press is in the field that's south of the yard.
  for (keys, south) in [("c", 126.0), ("l + + down down down down down down down + c", 0.0)] {
    for key in keys.words() { tab.press_in(css("canvas"), key) }
    for k, distance in distances {
      for end in [distance, 0.0] {
        stray(tab, is_finger, south, [distance, end])
        expect tab.is_enabled("Undo clear") == is_tap[k]
        tab.press("ctrl+z")
      }
    }
  }
}

test "a mouse that moves while a finger is dragging Clear adds nothing to the drag" {
  set_time_limit(720s)
  tab = paused_with_clear()
  (x, y) = from_middle(tab, middle_of(at(52, 24)))
  tab.finger_down(css("canvas"), x, y)
  tab.finger_move(css("canvas"), x + 24, y)
  tab.point_at(css("canvas"), x, y - 48)
  tab.finger_up()

  var felled = Land.of(home_farm.new())
  for column in 52..=54 { felled.ground[Cell { x: column, y: 24 }.index()] = :meadow }
  expect saved_in(tab) == felled
}

test "a pinch with Clear only zooms, and beyond the map only a tap clears anything" {
  set_time_limit(720s)
  tab = paused_with_clear()
  for k, cell in [at(10, 10), at(20, 10)] {
    (x, y) = from_middle(tab, middle_of(cell))
    tab.finger_down(css("canvas"), x, y, finger: k + 1)
  }

  (east, south) = from_middle(tab, middle_of(at(20, 10)) + vec2(120, 0))
  tab.finger_move(css("canvas"), east, south, finger: 2)
  for finger in 1..=2 { tab.finger_up(finger: finger) }
  expect saved_in(tab) is none and tab.texts(css("dd"))[0] == "134,658"
  expect is_zoomed_in(tab)
  tab.click("Show all")
  expect not is_zoomed_in(tab)

  tab.click("Clear")
  stroke(tab, [vec2(73.5, 45.5), vec2(70.5, 45.5)].map(offset_of))
  expect saved_in(tab) is none

  var felled = Land.of(home_farm.new())
  expect felled.ground[at(73, 43).index()] == :wood
  felled.ground[at(73, 43).index()] = :meadow
  stroke(tab, [offset_of(vec2(73.5, 45.5))])
  expect saved_in(tab) == felled
}

test "by keyboard, a drag through a copse takes every tree, and one undo brings them all back" {
  set_time_limit(240s)
  var viewer = Viewer { tab: open_tab("/") }, felled = Land.of(home_farm.new())
  for cell in Area.between(at(52, 23), at(54, 25)).cells() { felled.ground[cell.index()] = :meadow }
  for way in [
    [at(53, 24), at(52, 24), at(52, 23), at(54, 23), at(54, 25), at(52, 25)],
    [at(52, 23), at(54, 23), at(54, 24), at(52, 24), at(52, 25), at(54, 25)],
  ] {
    viewer.drag_clear(way)
    expect saved_in(viewer.tab) == felled
    viewer.tab.click("Undo clear")
    expect saved_in(viewer.tab) == Land.of(home_farm.new())
  }
}

test "by keyboard, Clear only takes a field if the cursor hasn't moved" {
  set_time_limit(240s)
  var viewer = Viewer { tab: open_tab("/") }
  viewer.drag_clear([at(8, 32), at(7, 32), at(8, 32)])
  expect saved_in(viewer.tab) is none
  viewer.tap_clear(at(8, 32))
  expect saved_in(viewer.tab)?.fields.size == 5
}
