import ./flight { Controls }

// In this election, the leaders have 34, 72, 96, 119 and 143 votes: Owl twice, Unicorn, Goose
// twice.
test "each box is announced with what it means for the pilot" {
  var flight = Flight(:puddle, 2)
  var heard: List<Text> = [announcement(flight)]
  while not flight.is_over() {
    flight.tick(Controls {})
    if not heard.has(announcement(flight)) { heard.push(announcement(flight)) }
  }

  expect heard == [
    "Box 1: Owl leads. Write the O!",
    "Box 2: Owl holds on. Keep the O tidy!",
    "Box 3: Unicorn takes the lead. Change it to U!",
    "Box 4: Goose takes the lead. Change it to G!",
    "Last box, in with 30 seconds to fly: Goose holds on. Keep the G tidy!",
  ]
}
