import ./sample_flights { straight_line }
import ./smoke { Puff }
import ./ticks { tick_seconds }

// Only this module may write a flight's smoke.
pub fn replace_smoke(edit flight: Flight, take puffs: List<Puff>) { flight.smoke.puffs = puffs }

fn fly(edit flight: Flight, seconds: Int, trail: Trail) {
  for _ in 0..seconds * 60 { flight.tick(Controls { stick: Stick { pull: 1.0 }, trail }) }
}

test "smoke has the color of whoever led when it was laid" {
  var flight = Flight(:puddle, 1)
  first = flight.count.leader()
  fly(edit flight, 1, :smoke)
  early = flight.smoke.puffs.size
  fly(edit flight, 30, :clear)
  expect flight.smoke.puffs.size == early and flight.count.leader() != first
  fly(edit flight, 1, :smoke)
  expect 0 < early < flight.smoke.puffs.size
  expect flight.smoke.puffs[..early].all(puff => puff.color == first)
  expect flight.smoke.puffs[early..].all(puff => puff.color == flight.count.leader())
}

test "a loop flown again with Scrub held is scrubbed out" {
  var flight = Flight(:puddle, 1)
  fly(edit flight, 1, :smoke)
  expect flight.crowds_pick() is not none
  fly(edit flight, 3, :scrub)
  expect flight.smoke.puffs.is_empty() and flight.crowds_pick() is none
}

test "a pilot who writes nothing until time is up gets no cheer" {
  var flight = Flight(:bluster, 1)
  fly(edit flight, 80, :clear)
  expect flight.is_over()
  fly(edit flight, 2, :smoke)
  expect flight.crowds_pick() is none and flight.bulletins == [false, false, false, false]
}

test "a gale takes the smoke that leaves the writing area, and no other" {
  var flight = Flight(:bluster, 1), boundless = Smoke {}, have_left = Set<Int>()
  for tick in 0..80 * 60 {
    flight.tick(Controls { trail: if tick < 6 * 60 { :smoke } else { :clear } })
    if tick < 6 * 60 {
      boundless.write_to(flight.plane.tail(), flight.count.leader())
    }

    boundless.drift(flight.village.wind, F64(tick) * tick_seconds)
    for puff in boundless.puffs {
      if not is_in_writing_area(puff.position) { have_left.add(puff.number) }
    }
  }

  stayed = boundless.puffs.filter(puff => not have_left.has(puff.number))
  expect flight.is_over() and stayed.size > 90 and have_left.size > 20
  expect flight.smoke.puffs.size == stayed.size
  expect flight.smoke.puffs == stayed
  expect flight.reading == read_sky(stayed.map(puff => puff.position), :bluster)
}

type Moves = List<(i8, Bool, Trail, u8)> where it.size <= 12

test "the plane flies by the stick alone, whatever the village or the trail" (
  village: Village,
  moves: Moves,
) {
  var flight = Flight(village, 1), alone = Plane {}
  for (pull, is_rolled, trail, ticks) in moves {
    stick = Stick { pull: F64(pull) / 128.0, is_rolled }
    for _ in 0..Int(ticks) {
      flight.tick(Controls { stick, trail })
      alone.tick(stick)
    }
  }

  expect flight.plane == alone
}

test "puffs are laid just behind the plane, one for each 7 that it flies with Smoke held" (
  village: Village,
  moves: Moves,
) {
  var flight = Flight(village, 1)
  for (pull, is_rolled, trail, ticks) in moves {
    var flown = 0.0
    laid_before = flight.smoke.puffs_laid
    for _ in 0..Int(ticks) {
      from = flight.plane.tail()
      flight.tick(Controls { stick: Stick { pull: F64(pull) / 128.0, is_rolled }, trail })
      if trail == :smoke { flown += from.distance_to(flight.plane.tail()) }

      behind = flight.plane.position - flight.plane.velocity() * (16.0 / flight.plane.speed)
      fresh = flight.smoke.puffs.filter(puff => puff.age == tick_seconds)
      expect fresh.all(puff => puff.position.distance_to(behind) < 2.5)
    }

    // A stroke's first tick only marks where it starts, and its last puff can be up to 7 short.
    expect -7.0 < flown - 7.0 * F64(flight.smoke.puffs_laid - laid_before) < 13.0
  }
}

test "in Upper Bramble, a straight line is a guess at every box, even when it's the leader's" {
  matches = [15, 30, 45, 60].map(
    seconds => straight_line(:bramble, 1, seconds: seconds).reading.matches.max() else 0
  )
  expect matches == [29, 26, 23, 21]
  expect straight_line(:bramble, 1).bulletins == [false, false, false, false]
}

test "a box counts at exactly 40%, and not at 31% with the same leader" {
  (second, third) =
    (straight_line(:bluster, 1, seconds: 15), straight_line(:bluster, 1, seconds: 30))
  expect Flight(:bluster, 1).leader() == :hen and second.leader() == :hen
  expect second.crowds_pick() == :hen and second.reading.matches[0] == 40
  expect third.crowds_pick() == :hen and third.reading.matches[0] == 31
  expect third.bulletins == [true, false]
}
