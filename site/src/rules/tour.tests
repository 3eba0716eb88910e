import ./sample_flights { flown, straight_line }

test rank_for {
  0    => "Puddle Jumper"
  599  => "Puddle Jumper"
  600  => "Barnstormer"
  1399 => "Barnstormer"
  1400 => "Skywriter"
  2199 => "Skywriter"
  2200 => "County Ace"
}

test "a tour goes on after a flight that earned nothing, and one coin can decide its rank" {
  partway = Tour { fees: [717, 0] }
  expect partway.total() == 717 and partway.next_village() == :bluster and not partway.is_finished()

  (last_fee, total, rank) = each((683, 1400, "Skywriter"), (682, 1399, "Barnstormer"))
  tour = Tour { fees: [717, 0, last_fee] }
  expect tour.is_finished() and tour.total() == total and rank_for(tour.total()) == rank
}

test "a tour counts each village's finished flight once, and in its turn" {
  (puddle, bramble, bluster) = (flown(:puddle, 2), flown(:bramble, 4), straight_line(:bluster, 1))
  var tour = Tour()
  for flight in [bramble, straight_line(:puddle, 1, seconds: 89)] { tour.add(flight) }
  expect tour.total() == 0 and tour.next_village() == :puddle

  for flight in [puddle, puddle, bluster, bramble, bramble, bluster, bluster] { tour.add(flight) }
  expect tour.fees == [puddle.fee.total(), bramble.fee.total(), 56] and tour.is_finished()
  expect tour.fees.all(fee => fee > 0)
}
