import ./flight { Controls }
import ./sample_flights { flown, landed, staged_flight, straight_line }

// In this election, the leaders have 34, 72, 96, 119 and 143 votes: Owl twice, Unicorn, Goose
// twice.
test "each box is announced with what it means for the pilot" {
  var flight = Flight(:puddle, 2)
  var heard: List<Text> = [announcement(flight)]
  while not flight.is_over() {
    flight.tick(Controls {})
    if not heard.has(announcement(flight)) { heard.push(announcement(flight)) }
  }

  expect heard == [
    "Box 1: Owl leads. Write the O!",
    "Box 2: Owl holds on. Keep the O tidy!",
    "Box 3: Unicorn takes the lead. Change it to U!",
    "Box 4: Goose takes the lead. Change it to G!",
    "Last box, in with 30 seconds to fly: Goose holds on. Keep the G tidy!",
  ]
}

test "the paper names the real winner, and whoever was cheered" {
  expect report(flown(:puddle, 2)) == Report {
    headline: "Three cheers for Goose!",
    story: "Goose won with 143 votes, and the crowd read the G in the sky.",
  }

  mistaken = report(flown(:puddle, 2, piloted_seconds: 29))
  expect mistaken.headline == "Owl cheered by mistake"
  expect mistaken.story.starts_with("Goose won with 143 votes, but the crowd read the smoke as O.")
}

test "a winner who's cheered on a guess is lucky, and a loser is still a mistake" {
  expect report(straight_line(:puddle, 2)) == Report {
    headline: "Lucky guess for Goose",
    story: "Goose won with 143 votes, but the crowd only guessed the G. Its match was 9%, and 40% was needed.",
  }

  expect report(straight_line(:puddle, 0)).headline == "Goose cheered by mistake"
}

test "three cheers need a match of 40%" {
  expect report(flown(:bluster, 11, piloted_seconds: 42)).headline.starts_with("Three cheers")
  expect report(flown(:bluster, 11, piloted_seconds: 43)).headline.starts_with("Lucky guess")
}

test "the paper gives the clock's figure for an early landing, and for no other flight" {
  expect [78, 89].map(seconds => landing_note(landed(staged_flight(seconds * 60 + 30))))
    == [some("Landed with 12 seconds to spare"), some("Landed with 1 second to spare")]
  expect landing_note(landed(staged_flight(90 * 60))) is none
}
