// Predicts where a combine's tank will fill, and chooses where a cart should meet it before then.
import ./course { Course }
import ./crop { richest_crop }
import ./field { Field }

// A cart can't get alongside until the combine is this many cells out of its turn.
const cells_to_straighten = 2
pub const room_to_turn = cells_to_straighten * richest_crop

// A good meeting leaves the cart room to line up, and enough of the row to unload in. It's also a
// little early, in case the cart is delayed.
const cells_to_line_up = 4
const cells_to_unload = 6
const cells_to_spare = 3

// The room that a combine needs in its tank before it takes a step. To finish any row but its last
// it needs enough to get well into the next, so that it never stops where a cart couldn't come
// alongside.
pub fn room_needed(course: Course, crop: [Int], step: Int) -> Int {
  field = course.field
  turns_next =
    field.offset_at(step) == field.length - 1 and course.row_in(field.pass_at(step) + 1) is not none
  crop[course.cell_at(step).index()] + (if turns_next { room_to_turn } else { 0 })
}

// The grain on the steps from `from` up to, but not including, `to`.
spec fn grain_between(course: Course, crop: [Int], from: Int, to: Int) -> Int {
  require course.first_step() <= from and to <= max(from, course.last_step())

  if to <= from { return 0 }
  grain_between(course, crop, from, to - 1) + (crop.get(course.cell_at(to - 1).index()) else 0)
}

// The first step that a combine won't have room for, or none if it can finish its course.
pub fn stopping_step(course: Course, crop: [Int], next_step: Size, room: Int) -> Int? {
  require course.first_step() <= next_step

  claim if result is some(stop) {
    next_step <= stop < course.last_step()
      and grain_between(course, crop, next_step, stop) + room_needed(course, crop, stop) > room
  }

  claim every step in next_step..(result else course.last_step()) {
    grain_between(course, crop, next_step, step) + room_needed(course, crop, step) <= room
  }

  // A combine is never expected to cut more than fits, or to stop while it has plenty of room.
  claim grain_between(course, crop, next_step, result else course.last_step()) <= max(room, 0)
  claim if result is some(stop) {
    grain_between(course, crop, next_step, stop + 1) > room - 2 * richest_crop
  }

  var room_left = room
  for step in next_step..course.last_step() {
    invariant room_left == room - grain_between(course, crop, next_step, step)

    if room_left < room_needed(course, crop, step) { return step }
    room_left -= crop[course.cell_at(step).index()]
  }

  none
}

// The last good place to start unloading before the combine stops, or else the stop itself.
pub fn meeting_step(field: Field, next_step: Int, stop: Int) -> Int {
  claim if next_step <= stop { next_step <= result <= stop }

  for step in reverse next_step..=(stop - cells_to_spare) {
    if suits_meeting(field, step) { return step }
  }

  for step in next_step..stop {
    if suits_meeting(field, step) { return step }
  }

  stop
}

fn suits_meeting(field: Field, step: Int) -> Bool {
  latest = max(field.length - cells_to_unload, cells_to_straighten)
  min(cells_to_line_up, latest) <= field.offset_at(step) <= latest
}
