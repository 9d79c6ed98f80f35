// The dispatcher's rule for which cart goes to which combine.
import ./machine { MachineId }

// A trip that a free cart could make, to a combine that it can reach. Times are in ticks from now.
pub data Trip { cart: MachineId, combine: MachineId, stops_in: Int, drive_time: Int }

// Serves the combines in the order that they'd have to stop, each with the nearest cart that's
// left.
pub fn choose(possible: [Trip]) -> List<Trip> {
  claim every trip in result { possible.has(trip) }

  // A cart only passes over a combine that would stop sooner if another cart is going there.
  claim every trip in result {
    every other in possible {
      if other.cart == trip.cart and other.stops_in < trip.stops_in {
        any chosen in result { chosen.combine == other.combine }
      }
    }
  }

  // A combine only goes without a nearer cart if that one is needed at least as urgently elsewhere.
  claim every trip in result {
    every other in possible {
      if other.combine == trip.combine
          and other.stops_in == trip.stops_in
          and other.drive_time < trip.drive_time {
        any chosen in result {
          chosen.cart == other.cart and chosen.stops_in <= trip.stops_in
        }
      }
    }
  }

  // No cart is sent two ways, and no combine gets two carts.
  claim every later in 0..result.size {
    every earlier in 0..later {
      result[earlier].cart != result[later].cart
        and result[earlier].combine != result[later].combine
    }
  }

  // No combine is left to stop while a cart that could reach it has nothing to do.
  claim every trip in possible {
    any chosen in result { chosen.cart == trip.cart or chosen.combine == trip.combine }
  }

  var orders = List<Trip>()
  by_urgency = possible.sorted_by(trip => (trip.stops_in, trip.drive_time))
  for trip in by_urgency {
    is_taken = orders.any(order => order.cart == trip.cart or order.combine == trip.combine)
    if not is_taken { orders.push(trip) }
  }

  orders
}
