// The Squad tool, on the page.
import test_tabs { css, open_tab }
import ./rules/helpers { at }
import ./viewer { Viewer, saved_in }

with test_tabs

test "the Squad tool shows each field's size, and a tap adds one or goes back to 1" {
  set_time_limit(240s)
  var viewer = Viewer { tab: open_tab("/") }
  expect viewer.tab.count(css(".squad-sizes li")) == 0 and viewer.squad_sizes() == "1 1 1 1 1 1"
  for (cell, sizes) in [
    (at(10, 10), "2 1 1 1 1 1"), (at(10, 10), "3 1 1 1 1 1"), (at(10, 10), "1 1 1 1 1 1"),
    (at(38, 8), "1 2 1 1 1 1"), (at(38, 8), "1 1 1 1 1 1"),
  ] {
    viewer.draw(:squad, [cell])
    expect viewer.squad_sizes() == sizes and viewer.tab.count(css(".toast")) == 0
  }

  viewer.draw(:field, [at(57, 24), at(75, 43)])
  expect viewer.squad_sizes() == "1 1 1 1 1 1 2"
}

test "a tap where no squad can change gives a message, and nothing is saved" {
  set_time_limit(240s)
  (cell, message) = each(
    (at(49, 35), "This field's rows are too short for more than one combine."),
    (at(60, 30), "There's no field there. Tap inside one to change its squad."),
  )
  var viewer = Viewer { tab: open_tab("/") }
  viewer.draw(:squad, [cell])
  expect viewer.tab.is_visible(message)
  expect viewer.squad_sizes() == "1 1 1 1 1 1" and saved_in(viewer.tab) is none
}

test "a squad's size comes back after a reload, and Start over puts it back to 1" {
  set_time_limit(240s)
  var viewer = Viewer { tab: open_tab("/") }
  viewer.draw(:squad, [at(10, 10), at(10, 10)])
  viewer.reload()
  expect viewer.squad_sizes() == "3 1 1 1 1 1"
  viewer.start_over()
  expect viewer.squad_sizes() == "1 1 1 1 1 1"
}
