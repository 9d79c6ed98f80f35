test "a cart goes to the combine that will stop soonest, though another is nearer" {
  near = Trip { cart: 6, combine: 0, stops_in: 900, drive_time: 10 }
  urgent = Trip { cart: 6, combine: 1, stops_in: 600, drive_time: 500 }
  expect choose([near, urgent]) == [urgent]
}

test "the most urgent combine gets the nearest cart, and the next gets the one that's left" {
  trips = [
    Trip { cart: 6, combine: 0, stops_in: 100, drive_time: 80 },
    Trip { cart: 7, combine: 0, stops_in: 100, drive_time: 30 },
    Trip { cart: 6, combine: 1, stops_in: 500, drive_time: 90 },
    Trip { cart: 7, combine: 1, stops_in: 500, drive_time: 10 },
  ]
  expect choose(trips) == [trips[1], trips[2]]
}

test "of two combines that will stop together, a cart goes to the nearer" {
  far = Trip { cart: 6, combine: 0, stops_in: 0, drive_time: 300 }
  near = Trip { cart: 6, combine: 1, stops_in: 0, drive_time: 200 }
  expect choose([far, near]) == [near]
}

expect choose([]).is_empty()
