// What the browser keeps of the land, in one tab or several, and Start over.
import random
import test_tabs { css, open_blank_tab, open_tab, wait }
import ./rules/grid { Cell }
import ./rules/helpers { at, reloaded }
import ./rules/land { Outline }
import ./rules/landscaping
import ./viewer { Viewer, press_keys, saved_in }
import ./window { middle_of, open_farm, stroke }

with test_tabs

const unreadable = "Your saved farm couldn't be read, so this is the opening farm."
const not_kept = "This browser won't store your farm, so what you draw won't be kept."
const out_of_date = "Your farm was changed in another tab. Reload to carry on with it."

fn with_new_field() -> World {
  var world = home_farm.new()
  landscaping.add_field(edit world, at(72, 38), at(58, 26))
  world
}

test "each change is saved at once, even while paused, and the page opens on what was left" {
  set_time_limit(240s)
  var viewer = Viewer { tab: open_tab("/") }, left = with_new_field()
  expect viewer.has_opened_on(home_farm.new()) and viewer.tab.stored_keys(:local).is_empty()
  viewer.tab.click("Pause")
  viewer.draw(:field, [at(72, 38), at(58, 26)])
  expect saved_in(viewer.tab) == Land.of(left)

  viewer.draw(:track, [at(60, 22), at(60, 26)])
  landscaping.change_ground(edit left, at(60, 22).line_to(at(60, 26)), :lay_track)
  expect saved_in(viewer.tab) == Land.of(left)

  viewer.draw(:gate, [at(6, 17)])
  landscaping.change_ground(edit left, [at(6, 17)], :toggle_gate)
  expect saved_in(viewer.tab) == Land.of(left)

  viewer.draw(:clear, [at(49, 35), at(49, 35), at(53, 24), at(53, 24)])
  landscaping.remove_field(edit left, at(49, 35))
  landscaping.change_ground(edit left, [at(53, 24)], :clear)
  expect saved_in(viewer.tab) == Land.of(left)

  viewer.reload()
  expect viewer.has_opened_on(reloaded(left)) and viewer.tab.count(css(".toast")) == 0
  expect viewer.tab.attribute("Pause", "aria-pressed") == "false"

  // The next save shows that the page has the same land, cell for cell.
  viewer.draw(:track, [at(38, 27), at(38, 27)])
  landscaping.change_ground(edit left, [at(38, 27)], :lay_track)
  expect saved_in(viewer.tab) == Land.of(left)
}

fn with_field_over_yard() -> Text {
  var land = Land.of(home_farm.new())
  land.fields.push(Outline { corner: at(30, 17), opposite: at(45, 26) })
  write(land)
}

fn with_squad(plot: Int, size: Int) -> Text {
  var land = Land.of(with_new_field())
  land.fields[plot].squad_size = size
  write(land)
}

test "if what's saved is no good, the opening farm appears with a message, and can be saved" {
  set_time_limit(240s)
  var viewer = Viewer { tab: open_blank_tab() }
  viewer.tab.store(
    :local,
    key,
    each("oats", with_field_over_yard(), with_squad(0, 0), with_squad(5, 2)),
  )
  viewer.tab.visit("/")
  expect viewer.has_opened_on(home_farm.new()) and viewer.tab.is_visible(unreadable)

  viewer.draw(:field, [at(72, 38), at(58, 26)])
  viewer.reload()
  expect viewer.has_opened_on(reloaded(with_new_field())) and not viewer.tab.is_visible(unreadable)
}

test "text that's been cut short or tampered with is refused" {
  text = write(Land.of(home_farm.new()))
  expect read(text) is not none
  expect read(
    each(
      "",
      "null",
      `{"fields":[],"ground":[]}`,
      text[..text.size / 2],
      text.replace(`"x":25`, `"x":76`),
      text.replace(`"y":3}`, `"y":-3}`),
      text.replace(`"gate"`, `"stile"`),
      text.replace(`"water"`, `"meadow"`),
    )
  ) is none
}

test "if the browser won't store anything, drawing still works, and the page says so once" {
  set_time_limit(240s)
  var viewer = Viewer { tab: open_tab("/") }, left = home_farm.new()
  viewer.tab.set_storage_full(true)
  for y in [24, 25] {
    viewer.draw(:track, [at(58, y), at(62, y)])
    landscaping.change_ground(edit left, at(58, y).line_to(at(62, y)), :lay_track)
    expect viewer.tab.count(css(".toast"), showing: not_kept) == 1
  }

  wait(1m)
  viewer.draw(:gate, [at(6, 17)])
  expect viewer.tab.count(css(".toast")) == 0 and saved_in(viewer.tab) is none

  // Both tracks are there, as a save shows once there's room.
  viewer.tab.set_storage_full(false)
  viewer.draw(:gate, [at(6, 17)])
  expect saved_in(viewer.tab) == Land.of(left)
}

// Whether the page says that this tab is out of date. This also waits for the message to go.
fn Viewer.was_turned_away(self) -> Bool {
  is_shown = @tab.is_visible(out_of_date)
  wait(1m)
  expect not @tab.is_visible(out_of_date)
  is_shown
}

test "a tab can't change the land once another has, until it's reloaded or starts over" {
  set_time_limit(480s)
  var first = Viewer { tab: open_tab("/") }, second = Viewer { tab: open_tab("/") }
  var left = with_new_field()
  second.draw(:field, [at(72, 38), at(58, 26)])
  first.draw(:gate, [at(6, 17)])
  expect first.was_turned_away()
  first.draw(:squad, [at(10, 10)])
  expect first.was_turned_away() and first.squad_sizes() == "1 1 1 1 1 1"

  // Nor is anything saved by a field that's too small, or a tap on nothing.
  first.draw(:field, [at(60, 30), at(61, 31)])
  first.tap_clear(at(60, 30))
  expect saved_in(first.tab) == Land.of(left) and first.has_opened_on(home_farm.new())

  first.reload()
  expect first.has_opened_on(reloaded(left)) and first.squad_sizes() == "1 1 1 1 1 1 1"
  first.draw(:gate, [at(6, 17)])
  landscaping.change_ground(edit left, [at(6, 17)], :toggle_gate)
  expect not first.was_turned_away() and saved_in(first.tab) == Land.of(left)

  second.draw(:gate, [at(30, 14)])
  expect second.was_turned_away()
  second.tab.click("Start over")
  second.tab.click("No, keep my farm")
  expect saved_in(second.tab) == Land.of(left)

  second.start_over()
  second.draw(:field, [at(72, 38), at(58, 26)])
  expect not second.was_turned_away() and saved_in(second.tab) == Land.of(with_new_field())
}

test "a tab that's out of date says only that, even of a drawing that it would refuse or ignore" {
  set_time_limit(720s)
  first = open_farm(is_drawn: false)
  var second = Viewer { tab: open_tab("/") }
  second.draw(:field, [at(72, 38), at(58, 26)])

  // The farm needn't move while each message fades.
  first.click("Pause")
  first.set_frame_rate(1)
  drawings: List<(Text, List<Cell>)> = [
    ("Field", [at(60, 30), at(62, 32)]),
    ("Clear", [at(60, 30)]),
    ("Squad", [at(60, 30)]),
  ]
  for (tool, cells) in drawings {
    first.click(tool)
    stroke(first, cells.map(middle_of))
    expect first.is_visible(out_of_date) and first.count(css(".toast")) == 1
    wait(20s)
    expect first.count(css(".toast")) == 0 and saved_in(first) == Land.of(with_new_field())
  }
}

test "a tab that's out of date can't undo, even while paused, but its settings still work" {
  set_time_limit(240s)
  var viewer = Viewer { tab: open_tab("/") }
  viewer.tab.click("Pause")
  viewer.tap_clear(at(49, 35))
  figures = viewer.tab.texts(css("dd"))
  viewer.tab.store(:local, key, write(Land.of(with_new_field())), is_heard: false)
  viewer.tab.click("Undo clear")
  expect viewer.was_turned_away() and viewer.tab.texts(css("dd")) == figures
  expect saved_in(viewer.tab) == Land.of(with_new_field())

  viewer.tab.type("Carts on duty", "2")
  viewer.tab.click("Speed 1×")
  expect viewer.tab.has_text(css(".carts"), "2 carts") and viewer.tab.is_visible("Speed 2×")

  // The other tab starts over, so there's nothing left to lose.
  viewer.tab.store(:local, key, none)
  viewer.tab.click("Undo clear")
  expect not viewer.was_turned_away() and saved_in(viewer.tab) == Land.of(home_farm.new())
}

// A tab, with the land that it should be showing, and the land that it last loaded or saved.
data TabModel { viewer: Viewer, shown: Land, known: Land }

// The cursor starts above this strip of meadow, so there are few keys to press.
const spare_cells = at(30, 27).line_to(at(40, 27)) + at(30, 28).line_to(at(40, 28))

test "whatever three tabs do, only a yes to Start over discards land that a tab hasn't seen" {
  set_time_limit(1800s)
  opening = Land.of(home_farm.new())
  var rng = random.new(each(0..6)), saved: Land? = none, is_full = false
  var tabs = List.filled_by(3, _ => TabModel {
    viewer: Viewer { tab: open_tab("/") },
    shown: opening,
    known: opening,
  })

  for cell in spare_cells {
    edit it = tabs[rng.below(3)]
    match rng.below(12) {
      0 | 1 => {
        it.viewer.reload()
        (it.shown, it.known) = (saved else opening, saved else opening)
      }
      2 => {
        it.viewer.start_over()
        (it.shown, it.known, saved) = (opening, opening, none)
      }
      3 if not is_full => {
        it.viewer.tab.store(:local, key, "oats")
        saved = none
      }
      4 => {
        is_full = not is_full
        it.viewer.tab.set_storage_full(is_full)
      }
      else => {
        it.viewer.draw(:track, [cell, cell])
        is_out_of_date = saved is some(land) and land != it.known
        expect it.viewer.was_turned_away() == is_out_of_date
        if not is_out_of_date {
          it.shown.ground[cell.index()] = :track
          if not is_full { (it.known, saved) = (it.shown, it.shown) }
        }
      }
    }

    expect saved_in(it.viewer.tab) == saved
  }
}

test "Start over asks first, and only a yes brings back the opening farm and forgets the land" {
  set_time_limit(480s)
  var viewer = Viewer { tab: open_tab("/") }
  viewer.draw(:field, [at(72, 38), at(58, 26)])
  figures = viewer.tab.texts(css("dd"))
  viewer.tab.click("Start over")
  viewer.tab.click("No, keep my farm")
  expect viewer.tab.texts(css("dd")) == figures
  viewer.reload()
  expect viewer.has_opened_on(reloaded(with_new_field()))

  viewer.tab.type("Carts on duty", "2")
  viewer.start_over()
  expect viewer.has_opened_on(home_farm.new()) and viewer.tab.stored_keys(:local).is_empty()
  expect viewer.tab.value("Carts on duty") == "2"
  viewer.reload()
  expect viewer.has_opened_on(home_farm.new())
}

test "Start over works by keyboard, and drops a drawing that was begun" {
  set_time_limit(480s)
  var viewer = Viewer { tab: open_tab("/") }
  viewer.draw(:track, [at(38, 27), at(38, 28), at(39, 27)])
  for answer in ["escape", "enter"] {
    viewer.tab.press_in("Start over", "enter")
    expect viewer.tab.is_focused("No, keep my farm")
    viewer.tab.press(answer)
    expect saved_in(viewer.tab) is not none and viewer.tab.is_focused("Start over")
  }

  viewer.tab.press("space")
  viewer.tab.press("tab")
  viewer.tab.press("enter")
  press_keys(viewer.tab, "enter")
  expect saved_in(viewer.tab) is none and viewer.has_opened_on(home_farm.new())
}

test "a farm that was saved before there were squads opens cell for cell, with every size at 1" {
  set_time_limit(240s)
  var left = home_farm.new()
  landscaping.add_field(edit left, at(57, 24), at(75, 43), squad_size: 1)
  text = write(Land.of(left)).replace(`,"squad_size":1`, "")
  expect text.starts_with(`{"fields":[{"corner":{"x":25,"y":17},"opposite":{"x":2,"y":3}},`)
  expect not text.contains("squad") and read(text).map(world => Land.of(world)) == Land.of(left)

  var viewer = Viewer { tab: open_blank_tab() }
  viewer.tab.store(:local, key, text)
  viewer.tab.visit("/")
  expect viewer.has_opened_on(reloaded(left)) and viewer.tab.count(css(".toast")) == 0
  expect viewer.squad_sizes() == "1 1 1 1 1 1 1"
}
