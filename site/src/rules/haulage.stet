// Sends carts out to the combines that need them, and frees those that are no use there. The way
// back is in homeward.stet.
import ./dispatch { Trip }
import ./formation
import ./machine { MachineId, cart_capacity, fleet_size, tank_capacity }
import ./rendezvous { Call }
import ./routes { Survey, has_way_to, is_quickest }
import ./traffic
import ./world { World, ticks_per_second }
import ./yard

// A cart sets off this much sooner than it strictly has to, for corners and traffic.
const spare_ticks = 4 * ticks_per_second

// README.md's meaning of "free". No cart is ever given a field to work, or is in the crop.
spec fn is_free_cart(world: World, id: MachineId) -> Bool {
  machine = world.farm.machines[id]
  job = world.drivers[id].job
  is_on_duty = yard.number_of(id) <= world.carts_on_duty
  is_busy = job.meeting() is not none or job is :tipping | :leaving_crop or job.field() is not none
  machine.kind == :cart
    and is_on_duty
    and not is_busy
    and 3 * (cart_capacity - machine.grain) >= 2 * tank_capacity
}

pub fn is_free(world: World, cart: MachineId) -> Bool {
  claim if world.farm.machines[cart].kind == :cart { result == is_free_cart(world, cart) }

  yard.number_of(cart) <= world.carts_on_duty
    and world.drivers[cart].job is :idle | :parking | :to_silos
    and world.farm.machines[cart].room() >= tank_capacity * 2 / 3
}

// The call that a cart could answer. The cart has to be free and have a way there, and the combine
// mustn't have a cart already.
spec fn open_call(world: World, cart: MachineId, combine: MachineId) -> Call? {
  call = try rendezvous.call_from(world, combine)
  is_served = any driver in world.drivers { driver.job.meeting()?.combine == combine }
  is_in_reach = has_way_to(world.farm, call.goal(world), world.footprint(cart).next)
  if is_free_cart(world, cart) and is_in_reach and not is_served { call } else { none }
}

spec fn is_possible(world: World, trip: Trip) -> Bool {
  open_call(world, trip.cart, trip.combine) is some(call)
    and trip.stops_in == call.stops_in
    and is_quickest(world.farm, call.goal(world), world.footprint(trip.cart).next, trip.drive_time)
}

spec fn is_sent(world: World, cart: MachineId, call: Call) -> Bool {
  world.drivers[cart].job == :to_meeting(call.meeting)
    and world.drivers[cart].goal == call.goal(world)
}

// The cart could go to the combine, and has either been sent there or been left free to go later.
spec fn is_kept_for(before: World, after: World, cart: MachineId, combine: MachineId) -> Bool {
  open_call(before, cart, combine) is some(call)
    and (is_sent(after, cart, call) or after.drivers[cart] == before.drivers[cart])
}

// Rule 3. The cart has been sent to a combine that it could go to, and if it could have gone to one
// that will stop sooner, then another cart is kept for that.
spec fn is_sent_by_rule(before: World, after: World, cart: MachineId, combine: MachineId) -> Bool {
  call = open_call(before, cart, combine) else return false
  is_sent(after, cart, call) and every rival: MachineId {
    if open_call(before, cart, rival) is some(other) and other.stops_in < call.stops_in {
      any spare: MachineId { spare != cart and is_kept_for(before, after, spare, rival) }
    }
  }
}

// Whether a cart has to set off now to be at the meeting in good time.
fn is_due(call: Call, trip: Trip) -> Bool {
  claim if trip.drive_time >= 0 and call.meets_in <= trip.drive_time + ticks_per_second { result }

  call.meets_in <= trip.drive_time * 5 / 4 + spare_ticks
}

spec fn is_carried_out(before: World, after: World, trip: Trip) -> Bool {
  open_call(before, trip.cart, trip.combine) is some(call)
    and is_sent(after, trip.cart, call) == is_due(call, trip)
}

// The plan is made afresh each time, and a cart is only bound to it once it's time to set off.
pub fn dispatch_carts(edit world: World) {
  claim world.farm == old world.farm
  claim every id: MachineId {
    world.drivers[id] == old world.drivers[id] or any trip in plan_trips(old world) {
      trip.cart == id and is_sent_by_rule(old world, world, id, trip.combine)
    }
  }

  // Each trip of the plan is begun if it's due, unless the search for a route comes back empty.
  claim Survey.route returned none
    or every trip in plan_trips(old world) { is_carried_out(old world, world, trip) }

  plan = plan_trips(world)
  for done, trip in plan {
    invariant world.farm == old world.farm
    invariant every id: MachineId {
      world.drivers[id] == old world.drivers[id] or any k in 0..done { plan[k].cart == id }
    }

    invariant every k in 0..done { is_kept_for(old world, world, plan[k].cart, plan[k].combine) }
    invariant Survey.route returned none
      or every k in 0..done { is_carried_out(old world, world, plan[k]) }

    prove is_possible(old world, trip)
    prove world.drivers[trip.cart] == old world.drivers[trip.cart]
    prove world.drivers[trip.combine] == old world.drivers[trip.combine]
    call = rendezvous.call_from(world, trip.combine) else panic("a trip was planned without a call")
    prove open_call(old world, trip.cart, trip.combine) == call
    if is_due(call, trip) { answer(edit world, trip.cart, call) }
  }

  // Every cart in the plan is still there for its combine, so the others may pass that one by.
  prove every trip in plan { is_kept_for(old world, world, trip.cart, trip.combine) }
  prove every trip in plan {
    world.drivers[trip.cart] == old world.drivers[trip.cart]
      or is_sent_by_rule(old world, world, trip.cart, trip.combine)
  }

  // Only the carts in the plan have been touched.
  prove every id: MachineId {
    world.drivers[id] == old world.drivers[id] or any trip in plan { trip.cart == id }
  }

  prove every id: MachineId {
    every trip in plan {
      if trip.cart == id and world.drivers[id] != old world.drivers[id] {
        is_sent_by_rule(old world, world, id, trip.combine)
      }
    }
  }
}

// Which cart is to go to which combine, now or later.
fn plan_trips(world: World) -> List<Trip> {
  claim every trip in result { is_possible(world, trip) }
  claim every later in 0..result.size {
    every earlier in 0..later {
      result[earlier].cart != result[later].cart
        and result[earlier].combine != result[later].combine
    }
  }

  // A combine only goes without if every cart that could go to it is needed at least as soon
  // elsewhere.
  claim every cart: MachineId {
    every combine: MachineId {
      if open_call(world, cart, combine) is some(call) {
        any trip in result {
          trip.combine == combine or (trip.cart == cart and trip.stops_in <= call.stops_in)
        }
      }
    }
  }

  // Each gets the nearest cart that isn't.
  claim every trip in result {
    every other in possible_trips(world) {
      if other.combine == trip.combine and other.drive_time < trip.drive_time {
        any chosen in result {
          chosen.cart == other.cart and chosen.stops_in <= trip.stops_in
        }
      }
    }
  }

  dispatch.choose(possible_trips(world))
}

fn possible_trips(world: World) -> List<Trip> {
  claim every trip in result { is_possible(world, trip) }
  claim every combine: MachineId { lists_trips_to(world, combine, result) }

  free = world.ids_of(:cart).filter(cart => is_free(world, cart))
  var trips = List<Trip>()
  for combine in 0..fleet_size { trips.append(trips_to(world, combine, free)) }

  trips
}

spec fn lists_trips_to(world: World, combine: MachineId, trips: [Trip]) -> Bool {
  every cart: MachineId {
    if open_call(world, cart, combine) is not none {
      any trip in trips { trip.cart == cart and trip.combine == combine }
    }
  }
}

fn trips_to(world: World, combine: MachineId, free: [MachineId]) -> List<Trip> {
  proved require every cart: MachineId { free.has(cart) == is_free_cart(world, cart) }
  claim every trip in result { is_possible(world, trip) }
  claim lists_trips_to(world, combine, result)

  if free.is_empty() or world.cart_serving(combine) is not none { return [] }
  call = rendezvous.call_from(world, combine) else return []
  survey = Survey(world.farm, call.goal(world))
  var trips = List<Trip>()
  for done, cart in free {
    // No cart so far has been overlooked.
    invariant every earlier in free[..done] {
      survey.ticks_from(world.footprint(earlier).next) is none
        or any trip in trips { trip.cart == earlier and trip.combine == combine }
    }

    drive_time = survey.ticks_from(world.footprint(cart).next) else continue
    trips.push(Trip { cart, combine, stops_in: call.stops_in, drive_time })
  }

  trips
}

fn answer(edit world: World, cart: MachineId, call: Call) -> ignorable Bool {
  goal = call.goal(world)
  traffic.send_to(edit world, cart, :to_meeting(call.meeting), goal)
}

// A cart's goal moves when its lane is cut, or when it's late and the combine has gone on.
pub fn update_meeting(edit world: World, cart: MachineId) {
  // The cart gives up the job, unless it's bound for the meeting as that's now planned. It only
  // takes a new goal if it has a way there.
  spec before = old world.drivers[cart]
  claim if before.job is :to_meeting(planned) and world.drivers[cart].job != :idle {
    rendezvous.call_from(old world, planned.combine) is some(latest)
      and is_sent(world, cart, latest)
      and (before.goal == latest.goal(world)
        or has_way_to(world.farm, latest.goal(world), world.footprint(cart).next))
  }

  :to_meeting(meeting) = world.drivers[cart].job else return
  call = rendezvous.call_from(world, meeting.combine) else return world.drivers[cart].stand_down()
  if world.drivers[cart].goal == call.goal(world) and meeting == call.meeting { return }
  if not answer(edit world, cart, call) { world.drivers[cart].stand_down() }
}

// Frees a cart that would otherwise wait for good. Its combine may be held up while a full mate has
// no cart, or may have been given other rows, so that it will fill before it gets to the cart.
pub fn release_cart(edit world: World, cart: MachineId) {
  // It only stays with a held-up combine to finish unloading it, or if every full mate has a cart.
  claim if world.drivers[cart].job.meeting() is some(kept)
      and formation.is_held_up(old world, kept.combine)
      and not rendezvous.is_pouring(old world, cart) {
    every mate: MachineId {
      driver = old world.drivers[mate]
      if world.farm.machines[mate].kind == :combine
          and driver.job.field() == kept.course.field
          and driver.full_for > 0 {
        any other in old world.drivers { other.job.meeting()?.combine == mate }
      }
    }
  }

  meeting = world.drivers[cart].job.meeting() else return
  if rendezvous.is_pouring(world, cart) { return }
  is_needed = formation.is_held_up(world, meeting.combine)
    and world.ids_of(:combine).any(
      mate => world.drivers[mate].job.field() == meeting.course.field
        and world.drivers[mate].full_for > 0
        and world.cart_serving(mate) is none
    )
  is_too_far = world.drivers[cart].job is :alongside(_)
    and rendezvous.call_from(world, meeting.combine) is some(call)
    and call.stop < meeting.step
  if is_needed or is_too_far { world.drivers[cart].stand_down() }
}
