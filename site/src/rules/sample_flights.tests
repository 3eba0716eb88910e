// The flights that the tests of the rules share.
import ./autopilot { Autopilot }
import ./ballot { Candidate }
import ./crowd { read_sky }
import ./flight { Controls, Flight, replace_smoke }
import ./letters { dots_of }
import ./smoke { Puff }
import ./villages { Village, mascots_of }

// A flight with no steering, and with Smoke held for the first six seconds.
pub fn straight_line(village: Village, seed: Int, seconds: Int = 90) -> Flight {
  var flight = Flight(village, seed)
  while not flight.is_over() and flight.count.ticks_flown < seconds * 60 {
    flight.tick(Controls { trail: if flight.count.ticks_flown < 6 * 60 { :smoke } else { :clear } })
  }

  flight
}

// A whole flight, in which the pilot lets go of the controls after a while.
pub fn flown(village: Village, seed: Int, piloted_seconds: Int = 90) -> Flight {
  var flight = Flight(village, seed), pilot = Autopilot()
  while not flight.is_over() {
    is_piloted = flight.count.ticks_flown < piloted_seconds * 60
    flight.tick(if is_piloted { pilot.controls(flight) } else { Controls {} })
  }

  flight
}

// A letter over Little Puddle, with just enough of a gap in it to be picked at this match.
fn sky_read_as(pick: Candidate, percent: Int) -> List<Puff> {
  dots = dots_of(mascots_of(:puddle)[pick])
  for start in 0..dots.size by 10 {
    for end in start..dots.size {
      places = dots[..start] + dots[end..]
      reading = read_sky(places, :puddle)
      if reading.pick == pick and reading.matches[pick] == percent {
        return places.map(position => Puff { position, color: pick })
      }
    }
  }

  panic("no gap gives that match")
}

// Cow leads after boxes 1 and 2, Owl after 3 and 4, and Goose after 5. The sky is empty for ten
// seconds, and is then a C at 85%, from second 40 an O at 79%, and from second 71 a G at 90%.
pub fn staged_flight(ticks: Int) -> Flight {
  (c, o, g) = (sky_read_as(0, 85), sky_read_as(1, 79), sky_read_as(2, 90))
  var flight = Flight(:puddle, 6)
  for tick in 0..ticks {
    puffs: List<Puff> = match tick / 60 + 1 {
      1..=10 => []
      11..=39 => c
      40..=70 => o
      else => g
    }

    replace_smoke(edit flight, puffs)
    flight.tick(Controls {})
  }

  flight
}

pub fn landed(take flight: Flight) -> Flight {
  flight.land_early()
  flight
}
