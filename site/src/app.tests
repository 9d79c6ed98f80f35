// These open the page in a tab that has a GPU, and look at its picture. The simulation always runs
// the same way, so a second copy of the world says where things ought to be.
import shading { Vec2, vec2 }
import test_tabs { BrowserTab, TestColor, css, open_tab, wait }
import ./picture/animation { Animation }
import ./picture/machines { combine_pose, spout, trailer_pose }
import ./picture/plans
import ./picture/shapes { between, center_of }
import ./rules/grid { Cell }
import ./rules/helpers { run_until }
import ./rules/home_farm
import ./rules/land { Land }
import ./rules/machine { fleet_size }
import ./rules/rendezvous
import ./rules/world { World, ticks_per_second }
import ./sketch { Tool }
import ./status
import ./viewer { move_cursor, press_keys }
import ./window { from_middle, offset_of, open_farm, press_along, stroke }

with test_tabs

const first_cart = 6

// The world as it is some ticks after the page has opened.
fn replica(ticks: Int) -> (World, Animation) {
  var world = home_farm.new()
  var animation = Animation(world)
  for _ in 0..home_farm.opening_seconds * ticks_per_second + ticks {
    world.tick()
    animation.tick(world)
  }

  (world, animation)
}

// How many ticks after the page has opened something first happens.
fn ticks_until(happens: fn(World) -> Bool) -> Int {
  var world = replica(0).0
  opened = world.now
  run_until(edit world, later => not happens(later))
  run_until(edit world, happens)
  world.now - opened
}

fn stops_of(world: World) -> List<Vec2> {
  calls = world.ids_of(:combine).filter_map(id => rendezvous.call_from(world, id))
  calls.map(call => center_of(call.meeting.course.cell_at(call.stop)))
}

fn color_from_middle(tab: BrowserTab, offset: Vec2) -> TestColor {
  (x, y) = from_middle(tab, offset)
  tab.color_at(css("canvas"), x, y)
}

fn color(tab: BrowserTab, at: Vec2) -> TestColor { color_from_middle(tab, offset_of(at)) }

// Zooms in to 48 pixels a cell, and drags a place to the middle of the view.
fn close_in(tab: BrowserTab, at: Vec2) {
  for _ in 0..2 { tab.click("Zoom in") }
  pull = (vec2(38, 22) - at) * 48 / 8
  for _ in 0..8 { stroke(tab, [vec2(0, 0), pull]) }
}

// The color at some offset from the place that was closed in on.
fn close_color(tab: BrowserTab, offset: Vec2) -> TestColor { color_from_middle(tab, offset * 48) }

// Lets some ticks go by, and only draws the last two, since a test's GPU is slow.
fn skip(tab: BrowserTab, ticks: Int) {
  if ticks > 2 {
    tab.set_frame_rate(20)
    wait(1s * (ticks - 2) / ticks_per_second)
    tab.set_frame_rate(60)
  }

  tab.set_gpu_drawing(true)
  wait(34ms)
  tab.set_gpu_drawing(false)
}

fn drag(tab: BrowserTab, from: Vec2, to: Vec2) { press_along(tab, [from, to].map(offset_of)) }

// The land's own textures are made on the frame after a change, so that one has to be drawn.
fn let_go(tab: BrowserTab) {
  tab.set_gpu_drawing(true)
  tab.pointer_up()
  skip(tab, 2)
}

fn is_gold(c: TestColor) -> Bool { c.r > c.g and c.g > c.b + 70 }

fn is_stubble(c: TestColor) -> Bool { c.r > c.g > c.b and c.b > 95 and c.g < c.b + 70 }

fn is_green(c: TestColor) -> Bool { c.g > c.r and c.g > c.b }

fn is_red(c: TestColor) -> Bool { c.r > c.g + 50 and c.g < c.b + 30 }

fn is_blue(c: TestColor) -> Bool { c.b > c.r + 30 }

// Whether there's such a color within a pixel of a place.
fn shows(tab: BrowserTab, at: Vec2, is_wanted: fn(TestColor) -> Bool) -> Bool {
  List
    .filled_by(9, k => at + vec2(F32(k % 3 - 1), F32(k / 3 - 1)) / 12)
    .any(near => is_wanted(color(tab, near)))
}

test "the farm opens with gold crop, striped stubble, green crop, tracks and a pond" {
  set_time_limit(720s)
  tab = open_farm()
  expect is_gold(color(tab, vec2(10, 7)))
  (pale, dark) = (color(tab, vec2(10, 15.1)), color(tab, vec2(10, 14.9)))
  expect is_stubble(pale) and is_stubble(dark) and pale.g > dark.g + 10
  expect is_green(color(tab, vec2(50, 35)))
  expect is_green(color(tab, vec2(65, 30))) and not is_green(color(tab, vec2(65, 22.3)))
  expect is_blue(color(tab, vec2(22.5, 25.5)))
}

test "without a GPU the page says what it needs" {
  expect open_tab("/").is_visible("This page needs WebGPU.")
}

test "hedges have gaps at their gates, and the silos show how full they are" {
  set_time_limit(720s)
  tab = open_farm()

  // Some bushes are as pale as the grass, but most are darker.
  hedge = List.filled_by(10, k => color(tab, vec2(8.5 + F32(k), 17.5)))
  expect hedge.count(bush => is_green(bush) and bush.r < 75) > 5
  expect not is_green(color(tab, vec2(6.5, 17.2)))
  (first_silo, last_silo) = (color(tab, vec2(35.1, 17.8)), color(tab, vec2(44.2, 18.5)))
  expect is_gold(first_silo) and last_silo.b > last_silo.r
}

test "every machine and gull is drawn where it is" {
  set_time_limit(720s)
  tab = open_farm()
  (world, animation) = replica(1)
  for id, machine in world.farm.machines {
    rig = animation.rigs[id]
    expect (rig.nose - center_of(machine.footprint.cell)).length() < 1
    expect match machine.kind {
      :combine => shows(tab, combine_pose(rig).point(-1, 0), is_red)
      :cart => shows(tab, rig.point_behind(0.2), is_blue)
      :drill => shows(tab, rig.point_behind(0.2), is_green)
    }
  }

  expect animation.gulls.all(gull => shows(tab, gull.pose.at, c => min(c.r, c.b) > 170))
}

test "the viewer can zoom in, drag the farm about, and go back to the whole of it" {
  set_time_limit(720s)
  tab = open_farm()
  tab.click("Zoom in")

  // A cell is now 24 pixels wide. The pond is dragged to the middle of the view.
  stroke(tab, [vec2(-372, 84), vec2(0, 0)])
  skip(tab, 2)
  expect is_blue(color_from_middle(tab, vec2(0, 0)))

  tab.click("Show all")
  skip(tab, 2)
  expect is_blue(color(tab, vec2(22.5, 25.5)))
}

test "wheel marks remain on a row that was cut a minute ago" {
  set_time_limit(720s)
  tab = open_farm()
  close_in(tab, vec2(28, 31.5))
  skip(tab, 2)
  for side in [F32(-1), 1] {
    expect close_color(tab, vec2(0, 0.22 * side)).g < close_color(tab, vec2(0, 0.38 * side)).g - 12
  }
}

test "grain streams from a combine's spout, and heaps up in the cart beside it" {
  set_time_limit(720s)
  ticks = ticks_until(later => rendezvous.is_pouring(later, first_cart)) + 150
  (world, animation) = replica(ticks)
  combine = world.drivers[first_cart].job.meeting()?.combine else panic("the cart has left")
  at = spout(animation.rigs[combine])
  tab = open_farm()
  close_in(tab, at)
  skip(tab, ticks - 1)

  // The spout is black, unless grain is hiding it.
  expect is_gold(close_color(tab, vec2(0, 0)))
  trailer = trailer_pose(animation.rigs[first_cart])
  expect is_gold(close_color(tab, trailer.point(-0.3, 0) - at))
  expect is_blue(close_color(tab, trailer.point(-0.3, 0.2) - at))
}

test "grain runs up the conveyor while a cart is tipping" {
  set_time_limit(720s)
  ticks = ticks_until(later => later.drivers.any(driver => driver.job == :tipping))
  tab = open_farm()
  close_in(tab, vec2(37.8, 19.85))
  skip(tab, ticks - 5)
  expect not is_gold(close_color(tab, vec2(0, 0)))
  skip(tab, 40)
  expect is_gold(close_color(tab, vec2(0, 0)))
}

test "the dashboard shows where the grain is and what each combine is doing, at any speed" {
  set_time_limit(720s)
  tab = open_farm()
  world = replica(1).0
  tally = world.farm.tally()
  figures = [tally.standing, tally.in_tanks, tally.in_carts, tally.in_silos, 360_000].map(
    grain => grain.with_commas()
  )
  expect tab.texts(css("dt")) == ["Standing", "In tanks", "In carts", "In silos", "Total kg"]
  expect tab.texts(css(".activity")) == world.ids_of(:combine).map(id => status.describe(world, id))

  tab.click("Pause")
  wait(2s)
  expect tab.texts(css("dd")) == figures

  // With no carts every tank fills within a minute, which takes 8 seconds at top speed.
  tab.click("Pause")
  tab.type("Carts on duty", "0")
  for speed in [1, 2, 4] { tab.click("Speed {speed}×") }
  wait(8s)
  expect tab.texts(css(".activity")).count(text => text == "Full, stopped") == 4
  expect tab.texts(css("dd")).last() == "360,000"

  // The place where each has stopped is marked in red.
  skip(tab, 2)
  var stalled = World { ..world, carts_on_duty: 0 }
  stalled.run(64)
  expect stops_of(stalled).count(stop => is_red(color(tab, stop))) == 4
}

test "the camera follows the combine whose button is pressed" {
  set_time_limit(720s)
  tab = open_farm()
  tab.click("Pause")
  tab.click(css(".fleet button:nth-child(6)"))
  skip(tab, 420)

  // The drone's view has 54 pixels to a cell.
  body = combine_pose(replica(1).1.rigs[5])
  tail = (body.point(-1.03, 0.12) - body.at) * 54
  expect is_red(color_from_middle(tab, tail))
}

test "the plans mark where each tank will fill and where a cart will meet it, until they're hidden" {
  set_time_limit(720s)
  tab = open_farm()
  world = replica(1).0
  stops = stops_of(world)
  expect stops.count(stop => color(tab, stop).b > 230) == 4
  meetings = world.drivers.filter_map(driver => driver.job.meeting())
  expect meetings.count(
    meeting => shows(tab, plans.meeting_place(meeting) + vec2(0, 0.36), is_blue)
  ) == 2

  tab.click("Plans")
  skip(tab, 2)
  expect stops.all(stop => is_gold(color(tab, stop)))
}

test "the plans show the route of a cart that's on its way" {
  set_time_limit(720s)
  ticks = ticks_until(later => later.drivers.any(driver => driver.job is :to_meeting(_))) + 5
  world = replica(ticks).0
  cart =
    world.drivers.find_where(driver => driver.job is :to_meeting(_)) else panic("it has arrived")
  from = world.footprint(cart).next
  to = from.neighbor(world.drivers[cart].route.last() else panic("it has no route"))
    else panic("it leaves the map")
  tab = open_farm()
  close_in(tab, between(from, to))
  skip(tab, ticks - 1)
  expect is_blue(close_color(tab, vec2(0, 0)))
}

test "a field that's drawn is previewed, is sown, ripens, and has a combine sent to it" {
  set_time_limit(1440s)
  tab = open_farm()
  tab.click("Field")
  drag(tab, vec2(58.5, 25.5), vec2(72.5, 35.5))
  skip(tab, 2)
  expect color(tab, vec2(65, 25.5)).b > 200

  let_go(tab)
  expect not tab.texts(css(".activity")).has("Off to a field")
  skip(tab, ticks_per_second)
  earth = color(tab, vec2(65, 30))
  expect earth.r > earth.g > earth.b and earth.g < 110
  skip(tab, 7 * ticks_per_second)
  expect is_gold(color(tab, vec2(65, 30)))
  expect tab.texts(css(".activity")).has("Off to a field")
}

test "a track that's drawn appears, and a field that doesn't fit is refused with a reason" {
  set_time_limit(720s)
  tab = open_farm()
  tab.press("t")
  drag(tab, vec2(65.5, 23.5), vec2(65.5, 33.5))
  let_go(tab)
  expect not is_green(color(tab, vec2(65.3, 30)))

  tab.press("f")
  drag(tab, vec2(50, 25), vec2(70, 35))
  tab.pointer_up()
  expect tab.is_visible("A field can't overlap another field, the yard or the pond.")
}

test "a field can be drawn with only the keyboard, and Escape drops one that's been begun" {
  set_time_limit(120s)
  tab = open_tab("/")
  before = tab.texts(css("dd"))
  tab.press("f")
  move_cursor(tab, 20, 3)
  press_keys(tab, "enter")
  move_cursor(tab, 14, 10)
  press_keys(tab, "escape")
  press_keys(tab, "enter")
  expect tab.texts(css("dd")) == before

  move_cursor(tab, -14, -10)
  press_keys(tab, "enter")
  var world = replica(0).0
  landscaping.add_field(edit world, Cell { x: 72, y: 35 }, Cell { x: 58, y: 25 })
  expect tab.texts(css("dd")).first() == world.farm.tally().standing.with_commas()
}

// Presses Enter for the last time. As with `let_go`, the next frame has to be drawn.
fn finish_by_key(tab: BrowserTab) {
  tab.set_gpu_drawing(true)
  press_keys(tab, "enter")
  skip(tab, 2)
}

test "every tool can be used with only the keyboard" {
  set_time_limit(2880s)
  tab = open_farm()
  tab.click("Pause")
  for tool in reverse Tool.all {
    tab.press(tool.name.first_bytes(1))
    match tool {
      :squad => {
        move_cursor(tab, 0, 10)
        press_keys(tab, "enter")
        expect tab.texts(css(".squad-sizes li")) == ["1", "1", "1", "1", "2", "1"]
      }
      :clear => {
        move_cursor(tab, 12, 2)
        press_keys(tab, "enter")
        before = tab.texts(css("dd"))
        finish_by_key(tab)
        expect tab.texts(css("dd")) != before and is_green(color(tab, vec2(50.3, 30)))
      }
      :track => {
        press_keys(tab, "enter")
        move_cursor(tab, 0, -7)
        finish_by_key(tab)
        expect not is_green(color(tab, vec2(50.3, 30)))
      }
      :gate => {
        expect is_green(color(tab, vec2(34.5, 29.7)))
        move_cursor(tab, -16, 2)
        finish_by_key(tab)
        expect not is_green(color(tab, vec2(34.5, 29.7)))
      }
      :field => {
        move_cursor(tab, 12, 0)
        press_keys(tab, "enter")
        move_cursor(tab, 10, 6)
        before = tab.texts(css("dd"))
        finish_by_key(tab)
        expect tab.texts(css("dd")) != before
      }
      :look => {
        press_keys(tab, "enter", times: 2)
        expect tab.texts(css(".fleet [aria-pressed=true] small")) == ["Combine 2"]
        press_keys(tab, "enter", times: fleet_size - 1)
        expect tab.texts(css(".fleet [aria-pressed=true] small")) == ["Combine 1"]
      }
    }
  }
}

test "at night the farm is dark, apart from the ground in front of the headlights" {
  set_time_limit(720s)
  tab = open_farm()
  for speed in [1, 2, 4] { tab.click("Speed {speed}×") }
  skip(tab, 1_020)
  (world, animation) = replica(8 * 1_020)
  expect color(tab, vec2(65, 32)).g < 80
  busy = world.ids_of(:combine).filter(id => world.drivers[id].job is :working(_, _))
  expect not busy.is_empty()
  for id in busy {
    expect color(tab, combine_pose(animation.rigs[id]).point(0.4, 0)).g > 130
  }
}

test "the controls fit on a phone without covering each other" {
  set_time_limit(720s)
  tab = open_tab("/")
  tab.resize(390, 800)
  boxes = tab.bounding_boxes(css(".toolbar .panel, .hint")) + [tab.bounding_box("Zoom in")]
  for k, box in boxes {
    expect box.x >= 0 and box.x + box.width <= 390
    expect not boxes[..k].any(other => other.overlaps(box))
  }
}

test "a combine has gold before its header and in its tank, and stubble and dust behind it" {
  set_time_limit(720s)
  body = combine_pose(replica(3).1.rigs[0])
  tab = open_farm()
  close_in(tab, body.at)
  skip(tab, 2)
  expect is_gold(close_color(tab, body.point(0.15, 0) - body.at))
  expect not is_gold(close_color(tab, body.point(-0.28, 0.4) - body.at))
  expect close_color(tab, body.forward * -2).b > close_color(tab, body.forward * -8).b + 12
  expect is_gold(close_color(tab, body.forward * -0.72))

  // A white gatepost is in the same view.
  expect close_color(tab, vec2(6.03, 17.5) - body.at).b > 190

  stroke(tab, [vec2(0, 0)])
  expect tab.texts(css(".fleet [aria-pressed=true] small")) == ["Combine 1"]
}

test "the harvest goes on after the GPU has been lost" {
  set_time_limit(720s)
  tab = open_farm()
  tab.lose_gpu(missing_for: 1s)
  before = tab.texts(css("dd"))
  skip(tab, 3 * ticks_per_second)
  expect is_gold(color(tab, vec2(10, 7))) and tab.texts(css("dd")) != before
}

// The page tries for a GPU again after two seconds. The first frames with that have to be drawn.
fn lose_gpu_for_a_while(tab: BrowserTab) {
  tab.lose_gpu(missing_for: 1s)
  wait(1990ms)
  tab.set_gpu_drawing(true)
  wait(70ms)
  tab.set_gpu_drawing(false)
}

test "wheel marks remain after the GPU has been lost" {
  set_time_limit(720s)
  tab = open_farm()
  close_in(tab, vec2(28, 31.5))
  lose_gpu_for_a_while(tab)
  expect is_stubble(close_color(tab, vec2(0, 0.38)))
  expect close_color(tab, vec2(0, 0.22)).g < close_color(tab, vec2(0, 0.38)).g - 12
}

test "a paused picture is the same after the GPU has been lost, with what the viewer has changed" {
  set_time_limit(720s)
  tab = open_farm()
  tab.click("Pause")

  // Clearing a field wipes out the marks that were in it.
  tab.press("c")
  drag(tab, vec2(30, 35), vec2(30, 35))
  let_go(tab)

  places = List.filled_by(400, k => vec2(F32(k * 37 % 760) / 10, 8 + F32(k) * 0.07))
  before = places.map(at => color(tab, at))
  lose_gpu_for_a_while(tab)
  for k, at in places { expect color(tab, at) == before[k] }
}

test "the picture opens on the saved land, and starting over leaves no trace of that" {
  set_time_limit(1440s)
  var left = home_farm.new()
  landscaping.add_field(edit left, Cell { x: 72, y: 38 }, Cell { x: 58, y: 26 })
  landscaping.remove_field(edit left, Cell { x: 49, y: 35 })
  tab = open_farm(saved: Land.of(left))
  tab.click("Pause")
  expect is_stubble(color(tab, vec2(65, 36.5))) and is_green(color(tab, vec2(49.5, 40.5)))

  tab.click("Start over")

  // The new scene's textures are made at once, so drawing has to be on.
  tab.set_gpu_drawing(true)
  tab.click("Yes, start over")
  skip(tab, 2)
  expect is_green(color(tab, vec2(65, 36.5))) and is_gold(color(tab, vec2(10, 7)))

  // A new GPU gets only the new farm's wheel marks, so it would show up any that were left over.
  places = List.filled_by(200, k => vec2(F32(k * 37 % 760) / 10, 8 + F32(k) * 0.16))
  before = places.map(at => color(tab, at))
  lose_gpu_for_a_while(tab)
  for k, at in places { expect color(tab, at) == before[k] }
}

test "an undo says when a machine is in the way, and later brings back the field as it looked" {
  set_time_limit(1440s)
  tab = open_farm()
  tab.press("c")
  drag(tab, vec2(10.5, 10.5), vec2(10.5, 10.5))
  let_go(tab)
  expect is_green(color(tab, vec2(10, 7))) and is_green(color(tab, vec2(10, 15.1)))

  // The machines are now crossing the line of the hedge, on their way home.
  skip(tab, 5 * ticks_per_second)
  saved = tab.stored(:local, "land")
  tab.click("Undo clear")
  expect tab.is_visible("A machine is in the way. Try again once it has passed.")
  expect tab.is_enabled("Undo clear") and tab.stored(:local, "land") == saved

  skip(tab, 5 * ticks_per_second)
  tab.set_gpu_drawing(true)
  tab.press("ctrl+z")
  skip(tab, 2)
  expect is_gold(color(tab, vec2(10, 7))) and is_stubble(color(tab, vec2(10, 15.1)))
  expect tab.is_disabled("Undo clear")
}
