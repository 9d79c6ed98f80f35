import ../rules/grid { Cell }
import ../rules/home_farm
import ../rules/rendezvous
import ../rules/squads
import ../rules/world { World, ticks_per_second }
import ./animation { Animation }

// Checks every fifth tick of the home farm's first five minutes, with lone combines and with
// squads.
fn watch(check: fn(World, Animation)) {
  var world = home_farm.new()
  if each(false, true) {
    for edit plot in world.plots { plot.squad_size = plot.field.squad_limit() }
  }

  var animation = Animation(world)
  for tick in 0..300 * ticks_per_second {
    world.tick()
    animation.tick(world)
    if tick % 5 == 0 { check(world, animation) }
  }
}

test "no wheel or other part of a cart is centered over standing crop" {
  set_time_limit(120s)
  watch((world, animation) => {
    var parts = List<Part>()
    for cart in world.ids_of(:cart) {
      add(edit parts, world.farm.machines[cart], animation.rigs[cart])
    }

    for part in parts {
      under = Cell { x: part.pose.at.x.to_int_clamped(), y: part.pose.at.y.to_int_clamped() }
      expect world.farm.crop_at(under) == 0
    }
  })
}

test "the spout is over the trailer whenever grain is pouring" {
  set_time_limit(120s)
  watch((world, animation) => {
    for cart in world.ids_of(:cart).filter(id => rendezvous.is_pouring(world, id)) {
      meeting = world.drivers[cart].job.meeting() else panic("it's pouring with no meeting")
      trailer = trailer_pose(animation.rigs[cart])
      off_center = spout(animation.rigs[meeting.combine]) - trailer.point(-0.42, 0)
      expect off_center.dot(trailer.forward).abs() < 0.43
        and off_center.cross(trailer.forward).abs() < 0.24
    }
  })
}

test "squad mates at work are never drawn over each other" {
  set_time_limit(120s)
  watch((world, animation) => {
    for plot in world.plots {
      mates = squads.at_work(world, plot.field).map(place => animation.rigs[place.id])
      for k, rig in mates {
        for ahead in mates[..k] {
          expect [F32(0), 0.5, 1, 1.5].all(
            back => (ahead.point_behind(back) - rig.nose).length() > 0.5
          )
        }
      }
    }
  })
}
