// Landing before time is up.
import ./flight { Controls, Flight, Trail }
import ./rosettes { earned_by }
import ./sample_flights { landed, staged_flight, straight_line }
import ./tour { Tour, rank_for }

test "landing with 12 s on the clock keeps the wages and the scoop, and adds the cheer" {
  flight = landed(staged_flight(78 * 60 + 30))
  expect flight.fee.rows.map(row => flight.mascot(row.leader)) == [:cow, :cow, :owl, :owl, :goose]
  expect flight.is_over() and flight.count.seconds_left() == 12
  expect flight.fee.rows.map(row => row.wages) == [40, 120, 42, 105, 72]
  expect flight.fee.rows.map(row => row.scoop) == [0, 0, 50, 0, 0]
  expect flight.fee.cheer == 180 and flight.fee.total() == 609
  expect earned_by(flight) == [:true_result, :town_crier, :copperplate]
}

test "landing under the wrong letter gets no cheer, and loses the open scoop" {
  var flight = staged_flight(64 * 60 + 30)
  expect flight.count.seconds_left() == 26 and flight.fee.scoop_seconds_left == 6
  flight.land_early()
  expect flight.crowds_pick() == :owl and flight.fee.scoop_seconds_left == 0
  expect (flight.fee.latest_row().wages, flight.fee.latest_row().scoop) == (0, 0)
  expect flight.fee.cheer == 0 and flight.fee.total() == 357
  expect earned_by(flight) == [:town_crier]
}

test "the last second is paid only if it's flown to its end" {
  (ticks, fee, is_early) =
    each((89 * 60 + 30, 708, true), (90 * 60 - 1, 708, true), (90 * 60, 717, false))
  flight = landed(staged_flight(ticks))
  expect flight.is_over() and flight.has_landed_early == is_early and flight.fee.total() == fee
}

test "the cheer is for the smoke as it was left, though the crowd last read something else" {
  var flight = staged_flight(70 * 60 + 1)
  expect flight.crowds_pick() == :owl
  flight.land_early()
  expect flight.crowds_pick() == :goose and flight.fee.total() == 357 + 180
}

test "a flight can't be landed until the last box is in" {
  flight = staged_flight(each(0, 30 * 60, 60 * 60 - 1))
  expect not flight.can_land() and landed(flight) == flight
}

test "a flight can be landed as the last box comes" {
  flight = landed(staged_flight(60 * 60))
  expect flight.is_over() and flight.count.seconds_left() == 30 and flight.fee.total() == 357
}

test "after a landing, no smoke, scrubbing, wind or second landing changes anything" {
  left = landed(each(straight_line(:bluster, 1, seconds: 70), staged_flight(78 * 60 + 30)))
  var flight = copy left
  trail = each(Trail.all)
  for _ in 0..60 * 60 {
    flight.tick(Controls { trail })
    flight.land_early()
  }

  expect flight.smoke.puffs == left.smoke.puffs and flight.reading == left.reading
  expect flight.fee == left.fee and flight.count == left.count
}

test "a straight line that's landed in Bluster Head earns 56, and no rosette" {
  flight = landed(straight_line(:bluster, 1, seconds: 70))
  expect flight.count.seconds_left() == 10 and flight.fee.total() == 56
  expect flight.is_over() and earned_by(flight).is_empty()
}

test "landed flights count toward a tour" {
  var tour = Tour(), empty = Flight(:bramble, 1)
  for _ in 0..80 * 60 { empty.tick(Controls {}) }
  tour.add(landed(staged_flight(78 * 60 + 30)))
  tour.add(landed(empty))
  expect empty.count.seconds_left() == 5 and landed(empty).crowds_pick() is none
  expect tour.total() == 609 and tour.next_village() == :bluster

  tour.add(landed(straight_line(:bluster, 1, seconds: 70)))
  expect tour.is_finished() and tour.total() == 665 and rank_for(tour.total()) == "Barnstormer"
}
