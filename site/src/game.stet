// The flight that's on screen, who is flying it, and any tour that it's part of.
import ./input
import ./logbook
import ./rules/autopilot { Autopilot }
import ./rules/flight { Flight }
import ./rules/rosettes { earned_by }
import ./rules/ticks { tick_seconds, ticks_per_second }
import ./rules/tour { Tour }
import ./rules/villages { Village }
import ./sound
import ./zoom

// The display behind the menu starts partway through, so that there's already a letter to see.
const display_head_start = 9 * ticks_per_second

// By this time, any scrubbed smoke has thinned away, and any balloons have finished rising.
const seconds_until_still = 10.0

// Before take-off, the menu or a tour's briefing shows. A flight is finished when its time is up,
// or when it's landed, which always means early.
pub type Phase = preflight | flying | paused | finished

pub var phase = Phase.preflight
pub var flight = new_flight(:puddle)
var autopilot = Autopilot()

// While there's a tour, its briefing for the next village takes the menu's place.
pub var tour: Tour? = none

pub live is_in_flight = @phase is :flying | :paused

// A zoom would hide the controls, so the flight waits until it's undone.
pub live is_waiting = @phase == :flying and zoom.closeup is not none

// Time that has passed, but doesn't yet make a whole tick.
pub var spare_seconds = 0.0
pub var seconds_cheered = 0.0

// The flying time at which this flight's latest scoop was won.
pub var scooped_at: F64? = none

// Whether the latest finished flight beat its village's best fee, and finished the best tour.
pub var is_best_fee = false
pub var is_best_tour = false

task open_menu { show_menu(:puddle) }

live engine_speed = @flight.plane.speed.round()

live engine_loudness = if @phase != :flying or @is_waiting {
  0.0
} else if @flight.trail == :scrub {
  0.09
} else {
  0.04
}

task drone {
  restart on @engine_speed, @engine_loudness, sound.is_on

  sound.run_engine(@engine_speed, @engine_loudness)
}

// This ends any tour.
pub fn show_menu(village: Village) {
  @tour = none
  start_display(village)
}

pub fn start_tour() {
  @tour = Tour()
  show_briefing()
}

pub fn show_briefing() {
  if @tour?.next_village() is some(village) { start_display(village) }
}

fn start_display(village: Village) {
  @phase = :preflight
  @flight = new_flight(village)
  @autopilot = Autopilot()
  for _ in 0..display_head_start { @flight.tick(@autopilot.controls(@flight)) }
}

pub fn take_off(village: Village) {
  @phase = :flying
  @flight = new_flight(village)
  @spare_seconds = 0.0
  @scooped_at = none
  input.let_go()
  sound.start()
}

pub fn pause() {
  if @phase == :flying { @phase = :paused }
  input.let_go()
}

pub fn resume() {
  if @phase == :paused { @phase = :flying }
}

pub fn land_now() {
  if not @is_in_flight or not @flight.can_land() { return }
  @flight.land_early()
  finish()
}

pub fn advance(seconds: F64) {
  if @phase == :paused or @is_waiting { return }
  if @phase == :finished { @seconds_cheered += seconds }
  @spare_seconds += seconds
  while @spare_seconds >= tick_seconds {
    @spare_seconds -= tick_seconds
    if @phase == :preflight { tick_display() } else { tick_flight() }
  }
}

// Skips to a moment of the last screen that's fit to be kept as a still picture.
pub fn let_cheer_settle() {
  if @phase == :finished and @seconds_cheered < seconds_until_still { advance(seconds_until_still) }
}

fn tick_flight() {
  (opened_before, scoops_before) = (@flight.count.opened, @flight.fee.scoops())
  @flight.tick(input.take_controls(@flight.plane))
  if @flight.count.opened > opened_before { sound.ring_bell() }
  if @flight.fee.scoops() > scoops_before {
    @scooped_at = @flight.count.seconds_flown()
    sound.jingle_coins()
  }

  if @phase == :flying and @flight.is_over() { finish() }
}

fn finish() {
  @phase = :finished
  @seconds_cheered = 0.0
  @is_best_fee = logbook.record(@flight.village, earned_by(@flight).size, @flight.fee.total())
  if edit @tour is some(tour) { tour.add(@flight) }
  @is_best_tour = @tour is some(tour) and tour.is_finished() and logbook.record_tour(tour.total())
  if @flight.crowds_pick() is some(pick) { sound.strike_up_band(pick == @flight.leader()) }
}

fn tick_display() {
  @flight.tick(@autopilot.controls(@flight))
  if @flight.is_over() { start_display(@flight.village) }
}

fn new_flight(village: Village) -> Flight { Flight(village, Random.below(1_000_000)) }
