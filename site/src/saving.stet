// Keeps the land in the browser. It's all under one key and is only read as the page opens, so each
// tab goes on with its own farm, and two can never be mixed.
import json
import widgets/toasts
import ./rules/home_farm
import ./rules/land { Land }
import ./rules/world { World }

const key = "land"

// These messages are easy to miss, since they don't follow from anything that the viewer did wrong.
const message_time = 12s

var has_warned = false

// The farm that the page is to open with, before any work has begun.
pub fn load() -> World {
  text = Storage.get(:local, key) else return home_farm.new()
  if read(text) is some(world) { return world }
  toasts.show(
    "Your saved farm couldn't be read, so this is the opening farm.",
    kind: :warning,
    duration: message_time,
  )
  home_farm.new()
}

fn read(text: Str) -> World? { (try json.try_decode<Land>(text)).new_world() }

fn write(land: Land) -> Text {
  claim json.try_decode<Land>(result) == land

  json.encode(land)
}

pub fn save(land: Land) { store(write(land)) }

pub fn forget() { store(none) }

fn store(text: Str?) {
  if Storage.set(:local, key, text) or @has_warned { return }
  @has_warned = true
  toasts.show(
    "This browser won't store your farm, so what you draw won't be kept.",
    kind: :warning,
    duration: message_time,
  )
}
