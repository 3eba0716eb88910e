import ./sample_flights { flown }

test "a pilot who keeps up with the count gets the winner cheered" {
  expect flown(:puddle, each(0..4)).is_read_right()
}

test "the windier villages can be won too" {
  expect flown(:bramble, 4).is_read_right() and flown(:bluster, 4).is_read_right()
}

test "if the first letter is left up, the crowd cheers for it though it lost" {
  first_leader = Flight(:puddle, 2).leader()
  flight = flown(:puddle, 2, piloted_seconds: 29)
  expect flight.crowds_pick() == first_leader and flight.leader() != first_leader
  expect flight.bulletins == [true, true, false, false]
}
