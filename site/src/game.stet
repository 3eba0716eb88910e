// The flight that's on screen, and who is flying it.
import ./rules/autopilot { Autopilot }
import ./rules/flight { Flight }
import ./rules/ticks { tick_seconds }

pub var flight = Flight(:puddle, 2)
var autopilot = Autopilot()

// Time that has passed, but doesn't yet make a whole tick.
var spare_seconds = 0.0

pub fn advance(seconds: F64) {
  @spare_seconds += seconds
  while @spare_seconds >= tick_seconds {
    @spare_seconds -= tick_seconds
    @flight.tick(@autopilot.controls(@flight))
  }
}
