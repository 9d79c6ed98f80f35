// These open the page in a tab that has a GPU, and look at its picture. The simulation always runs
// the same way, so a second copy of the world says where things ought to be.
import shading { Vec2, vec2 }
import test_tabs { BrowserTab, TestColor, css, open_blank_tab, open_tab, wait }

with test_tabs

// In a window of this size the farm is drawn at 12 pixels to a cell, 28 pixels from the top.
fn open_farm() -> BrowserTab {
  tab = open_blank_tab()
  tab.add_gpu()
  tab.resize(912, 584)
  tab.visit("/")
  wait(50ms)
  tab
}

fn color(tab: BrowserTab, at: Vec2) -> TestColor {
  tab.color_at(css("canvas"), F64(at.x) * 12.0, F64(at.y) * 12.0 + 28.0)
}

fn is_gold(c: TestColor) -> Bool { c.r > c.g and c.g > c.b + 70 }

fn is_stubble(c: TestColor) -> Bool { c.r > c.g > c.b and c.b > 95 and c.g < c.b + 70 }

fn is_green(c: TestColor) -> Bool { c.g > c.r and c.g > c.b }

test "the farm opens with gold crop, striped stubble, green crop, tracks and a pond" {
  set_time_limit(120s)
  tab = open_farm()
  expect is_gold(color(tab, vec2(10, 7)))
  (pale, dark) = (color(tab, vec2(10, 15.1)), color(tab, vec2(10, 14.9)))
  expect is_stubble(pale) and is_stubble(dark) and pale.g > dark.g + 10
  expect is_green(color(tab, vec2(50, 35)))
  expect is_green(color(tab, vec2(65, 30))) and not is_green(color(tab, vec2(65, 22.3)))
  pond = color(tab, vec2(22.5, 25.5))
  expect pond.b > pond.r + 30
}

test "without a GPU the page says what it needs" {
  expect open_tab("/").is_visible("This page needs WebGPU.")
}

test "hedges have gaps at their gates, and the silos show how full they are" {
  set_time_limit(120s)
  tab = open_farm()

  // Some bushes are as pale as the grass, but most are darker.
  hedge = List.filled_by(10, k => color(tab, vec2(8.5 + F32(k), 17.5)))
  expect hedge.count(bush => is_green(bush) and bush.r < 75) > 5
  expect not is_green(color(tab, vec2(6.5, 17.2)))
  (first_silo, last_silo) = (color(tab, vec2(35.1, 17.8)), color(tab, vec2(44.2, 18.5)))
  expect is_gold(first_silo) and last_silo.b > last_silo.r
}
