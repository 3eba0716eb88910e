// The flight that's on screen, and who is flying it.
import ./input
import ./logbook
import ./rules/autopilot { Autopilot }
import ./rules/flight { Flight }
import ./rules/rosettes { earned_by }
import ./rules/ticks { tick_seconds, ticks_per_second }
import ./rules/villages { Village }

// The display behind the menu starts partway through, so that there's already a letter to see.
const display_head_start = 9 * ticks_per_second

pub type Phase = menu | flying | paused | landed

pub var phase = Phase.menu
pub var flight = new_flight(:puddle)
var autopilot = Autopilot()

pub live is_in_flight = @phase is :flying | :paused

// Time that has passed, but doesn't yet make a whole tick.
pub var spare_seconds = 0.0
pub var seconds_cheered = 0.0

task open_menu { show_menu(:puddle) }

pub fn show_menu(village: Village) {
  @phase = :menu
  @flight = new_flight(village)
  @autopilot = Autopilot()
  for _ in 0..display_head_start { @flight.tick(@autopilot.controls(@flight)) }
}

pub fn take_off(village: Village) {
  @phase = :flying
  @flight = new_flight(village)
  @spare_seconds = 0.0
  input.let_go()
}

pub fn pause() {
  if @phase == :flying { @phase = :paused }
  input.let_go()
}

pub fn resume() {
  if @phase == :paused { @phase = :flying }
}

pub fn advance(seconds: F64) {
  if @phase == :paused { return }
  if @phase == :landed { @seconds_cheered += seconds }
  @spare_seconds += seconds
  while @spare_seconds >= tick_seconds {
    @spare_seconds -= tick_seconds
    if @phase == :menu { tick_display() } else { tick_flight() }
  }
}

fn tick_flight() {
  @flight.tick(input.take_controls(@flight.plane))
  if @phase == :flying and @flight.is_over() { land() }
}

fn land() {
  @phase = :landed
  @seconds_cheered = 0.0
  logbook.record(@flight.village, earned_by(@flight).size)
}

fn tick_display() {
  @flight.tick(@autopilot.controls(@flight))
  if @flight.is_over() { show_menu(@flight.village) }
}

fn new_flight(village: Village) -> Flight { Flight(village, Random.below(1_000_000)) }
