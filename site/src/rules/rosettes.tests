import ./sample_flights { flown, straight_line }
import ./villages { Village }

test "a clean, timely flight earns all three rosettes" {
  expect earned_by(flown(:puddle, 2)) == [:true_result, :town_crier, :copperplate]
}

test "a beautiful letter earns nothing if it's the wrong one" {
  flight = flown(:puddle, 2, piloted_seconds: 29)
  expect flight.reading.matches[1] >= 80 and earned_by(flight).is_empty()
}

test "a ragged letter that's read rightly isn't copperplate" {
  expect earned_by(flown(:bluster, 4)) == [:true_result, :town_crier]
}

test "three bulletins make a town crier, even if the final letter is wrong" {
  flight = flown(:puddle, 2, piloted_seconds: 44)
  expect flight.bulletins == [true, true, true, false] and earned_by(flight) == [:town_crier]
}

test "a straight line earns nothing, in any village and whoever wins" {
  set_time_limit(2m)
  expect earned_by(straight_line(each(Village.all), each(0..9))).is_empty()
}

test "the winner at 40% is a true result, and at 39% only the town crier is kept" {
  (read, guessed) =
    (flown(:bluster, 11, piloted_seconds: 42), flown(:bluster, 11, piloted_seconds: 43))
  expect read.crowds_pick() == read.leader() and read.reading.matches.max() == 40
  expect guessed.crowds_pick() == guessed.leader() and guessed.reading.matches.max() == 39
  expect earned_by(read) == [:true_result, :town_crier]
  expect earned_by(guessed) == [:town_crier]
}
