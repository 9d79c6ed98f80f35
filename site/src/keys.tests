// Works the farm by keyboard, which needs no GPU.
import test_tabs { BrowserTab, css }

pub fn press_keys(tab: BrowserTab, key: Str, times: Int = 1) {
  for _ in 0..times { tab.press_in(css("canvas"), key) }
}

// The cursor starts in the middle of the farm, at (38, 22).
pub fn move_cursor(tab: BrowserTab, east: Int, south: Int) {
  press_keys(tab, if east < 0 { "left" } else { "right" }, times: east.abs())
  press_keys(tab, if south < 0 { "up" } else { "down" }, times: south.abs())
}
