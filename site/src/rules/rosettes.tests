import ./autopilot { flown }

test "a clean, timely flight earns all three rosettes" {
  expect earned_by(flown(:puddle, 2)) == [:true_result, :town_crier, :copperplate]
}

test "a beautiful letter earns nothing if it's the wrong one" {
  flight = flown(:puddle, 2, piloted_seconds: 29)
  expect flight.reading.matches[1] >= 80 and earned_by(flight).is_empty()
}

test "a ragged letter that's read rightly isn't copperplate" {
  expect earned_by(flown(:bluster, 4)) == [:true_result, :town_crier]
}

test "three bulletins make a town crier, even if the final letter is wrong" {
  flight = flown(:puddle, 2, piloted_seconds: 44)
  expect flight.bulletins == [true, true, true, false] and earned_by(flight) == [:town_crier]
}
