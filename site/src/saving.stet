// Keeps the land in the browser. It's all under one key and is only loaded as the page opens, so
// two tabs' farms can never be mixed.
import json
import widgets/toasts
import ./rules/home_farm
import ./rules/land { Land }
import ./rules/world { World }

const key = "land"

// These messages are easy to miss, since they don't follow from anything that the viewer did wrong.
const message_time = 12s

// A change to the land is refused with this once another tab has saved some that this hasn't seen.
pub data OutOfDate {}

pub const out_of_date_reason = "Your farm was changed in another tab. Reload to carry on with it."

var has_warned = false

// The land that this tab last loaded or saved, which is the only land that it may save over.
var known: Land? = none

// The farm that the page is to open with, before any work has begun.
pub fn load() -> World {
  world = saved_or_opening_farm()
  @known = Land.of(world)
  world
}

fn saved_or_opening_farm() -> World {
  text = Storage.get(:local, key) else return home_farm.new()
  if read(text) is some(world) { return world }
  toasts.show(
    "Your saved farm couldn't be read, so this is the opening farm.",
    kind: :warning,
    duration: message_time,
  )
  home_farm.new()
}

fn read(text: Str) -> World? { (try json.try_decode<Land>(text)).new_world() }

fn write(land: Land) -> Text {
  claim json.try_decode<Land>(result) == land

  json.encode(land)
}

// Text that can't be read counts as no land, since a reload wouldn't bring any back.
fn saved_land() -> Land? { Land.of(try read(try Storage.get(:local, key))) }

pub fn is_out_of_date() -> Bool { saved_land() is some(land) and land != @known }

pub fn save(land: Land) {
  if Storage.set(:local, key, write(land)) { @known = land } else { warn_once() }
}

// Returns the opening farm. If the browser holds on to the land, this tab may still save over it.
pub fn forget() -> World {
  if not Storage.set(:local, key, none) { warn_once() }
  opening = home_farm.new()
  @known = saved_land() else Land.of(opening)
  opening
}

fn warn_once() {
  if @has_warned { return }
  @has_warned = true
  toasts.show(
    "This browser won't store your farm, so what you draw won't be kept.",
    kind: :warning,
    duration: message_time,
  )
}
