// Undo clear, on the page. What comes back, and when it's refused, are in rules/undoing.tests.
import test_tabs { css, open_tab }
import ./rules/helpers { as_page_opens, at }
import ./rules/home_farm
import ./rules/land { Land }
import ./rules/landscaping
import ./sketch { Tool }
import ./viewer { Viewer, saved_in }

with test_tabs

test "Undo clear brings back a field and its grain, saves that at once, and is then greyed out" {
  set_time_limit(240s)
  var viewer = Viewer { tab: open_tab("/") }
  expect viewer.tab.is_disabled("Undo clear")
  viewer.tab.click("Pause")
  figures = viewer.tab.texts(css("dd"))
  viewer.tap_clear(at(8, 32))
  standing = as_page_opens().farm.tally().standing
  expect viewer.tab.texts(css("dd"))[0] == (standing - 24_367).with_commas()

  viewer.tab.click("Undo clear")
  expect viewer.tab.texts(css("dd")) == figures and viewer.tab.is_disabled("Undo clear")
  expect saved_in(viewer.tab) == Land.of(home_farm.new())
}

test "Ctrl+Z or Cmd+Z undoes with any tool picked, wherever the focus is" {
  set_time_limit(480s)
  var viewer = Viewer { tab: open_tab("/") }
  for k, tool in Tool.all {
    viewer.tap_clear(at(49, 35))
    viewer.tab.click(tool.label)
    if k == 0 { viewer.tab.focus("Carts on duty") }
    if k == 1 { viewer.tab.focus(css("canvas")) }
    for other in ["z", "ctrl+shift+z"] { viewer.tab.press(other) }
    expect viewer.can_undo()

    viewer.tab.press(if k % 2 == 0 { "ctrl+z" } else { "meta+z" })
    expect saved_in(viewer.tab) == Land.of(home_farm.new()) and not viewer.can_undo()
    expect viewer.tab.attribute(tool.label, "aria-pressed") == "true"
  }
}

test "only the last drag with Clear is taken back, and only once" {
  set_time_limit(240s)
  var viewer = Viewer { tab: open_tab("/") }, left = home_farm.new()
  viewer.draw(:clear, [at(6, 19), at(6, 17)])
  expect saved_in(viewer.tab) != Land.of(left)
  viewer.tab.click("Undo clear")
  expect saved_in(viewer.tab) == Land.of(left)

  viewer.draw(:clear, [at(6, 19), at(6, 17), at(50, 24), at(56, 24)])
  landscaping.change_ground(edit left, at(6, 19).line_to(at(6, 17)), :clear)
  expect saved_in(viewer.tab) != Land.of(left) and left.farm.ground_at(at(6, 17)) == :hedge
  for _ in 0..2 {
    viewer.tab.press("ctrl+z")
    expect saved_in(viewer.tab) == Land.of(left) and viewer.tab.count(css(".toast")) == 0
  }
}

test "after an undo, what's saved is what was before the Clear, and a reload shows it" {
  set_time_limit(240s)
  var viewer = Viewer { tab: open_tab("/") }
  viewer.draw(:field, [at(58, 25), at(73, 31), at(58, 31), at(73, 37)])
  text = viewer.tab.stored(:local, "land")
  viewer.tap_clear(at(65, 28))
  expect viewer.tab.stored(:local, "land") != text
  viewer.tab.click("Undo clear")
  expect viewer.tab.stored(:local, "land") == text
  viewer.reload()
  expect viewer.squad_sizes() == "1 1 1 1 1 1 2 2"
}

test "a drawing that's refused or changes nothing leaves Undo clear on offer, and so does a no" {
  set_time_limit(240s)
  var viewer = Viewer { tab: open_tab("/") }
  viewer.tap_clear(at(49, 35))
  viewer.tap_clear(at(60, 30))
  viewer.draw(:field, [at(58, 25), at(60, 27)])
  viewer.draw(:squad, [at(60, 27)])
  viewer.tab.click("Start over")
  viewer.tab.press("ctrl+z")
  viewer.tab.click("No, keep my farm")
  viewer.tab.click("Undo clear")
  expect saved_in(viewer.tab) == Land.of(home_farm.new())
}

test "any other change to the land ends the offer, and so do Start over and a reload" {
  set_time_limit(480s)
  var viewer = Viewer { tab: open_tab("/") }
  viewer.tap_clear(at(49, 35))
  expect viewer.can_undo()
  match each("squad", "track", "gate", "field", "start over", "reload") {
    "squad" => viewer.draw(:squad, [at(10, 10)])
    "track" => viewer.draw(:track, [at(60, 30), at(62, 30)])
    "gate" => viewer.draw(:gate, [at(6, 17)])
    "field" => viewer.draw(:field, [at(58, 25), at(73, 31)])
    "start over" => viewer.start_over()
    else => viewer.reload()
  }

  (saved, figures) = (saved_in(viewer.tab), viewer.tab.texts(css("dd")))
  viewer.tab.press("ctrl+z")
  expect not viewer.can_undo() and saved_in(viewer.tab) == saved
  expect viewer.tab.texts(css("dd")) == figures
}
