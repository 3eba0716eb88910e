// The plane, seen from the side. Pulling turns it toward its canopy, so to turn hard the other way
// it has to roll over first.
import math { pi }
import ./ticks { tick_seconds }
import ./vector { Vector, turn_between }

const cruise_speed = 150.0
const stall_speed = 50.0
const recovery_speed = 85.0

const gravity = 58.0

// The share of the gap to cruising speed that the engine, or the drag, makes up in a second.
const engine_rate = 0.5
const drag_rate = 0.75

// These are in radians a second.
const pull_rate = 3.4
const roll_rate = 13.0
const nose_drop_rate = 2.4

const push_strength = 0.55

// Outside this box, the pilot ignores the stick and turns back.
const airspace_side = 390.0
const airspace_top = -320.0
const airspace_bottom = 310.0

// The plane never leaves this box. It's room enough to turn back in, except from the very fastest
// dives, which skim along the bottom.
const sky_side = 519.0
const sky_top = -419.0
const sky_bottom = 439.0

// A pull of 1 is the stick hard back, and -1 is hard forward. A plane that isn't rolled is upright
// when it flies to the right, and a rolled one is upright when it flies to the left.
pub data Stick { pull: F64 = 0.0, is_rolled: Bool = false }

pub data Plane {
  position: Vector = Vector { x: -330.0, y: -160.0 },
  heading: F64 = 0.0,
  speed: F64 = cruise_speed,
  is_rolled: Bool = false,
  // This follows `is_rolled`, from 0 to pi.
  bank: F64 = 0.0,
  is_stalled: Bool = false,
}

pub spec fn is_in_sky(place: Vector) -> Bool { place.x.abs() < 520.0 and -420.0 < place.y < 440.0 }

pub fn Plane.velocity(self) -> Vector { Vector.polar(@heading, @speed) }

pub fn Plane.tail(self) -> Vector { @position - Vector.polar(@heading, 14.0) }

pub fn Plane.tick(edit self, stick: Stick) {
  claim is_in_sky(@position)

  obeyed = if is_in_airspace(@position) { stick } else { @stick_toward(Vector {}) }
  @roll(obeyed.is_rolled)
  if @is_stalled { @drop_nose() } else { @pitch(obeyed.pull) }
  @trade_height_for_speed()
  @position = nearest_in_sky(@position + @velocity() * tick_seconds)
}

// The rolling and pulling that a pilot would do to head for a place.
pub fn Plane.stick_toward(self, target: Vector) -> Stick {
  turn = turn_between(@heading, @position.angle_to(target))
  pull = if @is_rolled { turn } else { -turn }

  // A push will do for a small correction, and a pull for a place that's straight behind.
  if pull < -3.0 { return Stick { pull: 1.0, is_rolled: @is_rolled } }
  if pull < -0.35 { return Stick { pull: 1.0, is_rolled: not @is_rolled } }
  Stick { pull: (pull * 4.0).clamp(-1.0, 1.0), is_rolled: @is_rolled }
}

fn is_in_airspace(place: Vector) -> Bool {
  place.x.abs() <= airspace_side and airspace_top <= place.y <= airspace_bottom
}

fn nearest_in_sky(place: Vector) -> Vector {
  Vector(
    place.x.max_ignoring_nan(-sky_side).min_ignoring_nan(sky_side),
    place.y.max_ignoring_nan(sky_top).min_ignoring_nan(sky_bottom),
  )
}

fn Plane.roll(edit self, is_rolled: Bool) {
  @is_rolled = is_rolled
  change = if is_rolled { roll_rate } else { -roll_rate }
  @bank = (@bank + change * tick_seconds).clamp(0.0, pi)
}

// The wings bite only once a roll is more than half done.
fn Plane.pitch(edit self, pull: F64) {
  bite = if @is_rolled { max(0.0, -@bank.cos()) } else { min(0.0, -@bank.cos()) }
  strength = if pull < 0.0 { push_strength } else { 1.0 }
  @heading += pull * strength * bite * pull_rate * tick_seconds
}

fn Plane.drop_nose(edit self) {
  most = nose_drop_rate * tick_seconds
  @heading += turn_between(@heading, pi / 2.0).clamp(-most, most)
}

fn Plane.trade_height_for_speed(edit self) {
  rate = if @speed < cruise_speed { engine_rate } else { drag_rate }
  @speed += ((cruise_speed - @speed) * rate + gravity * @heading.sin()) * tick_seconds
  @is_stalled = @speed < (if @is_stalled { recovery_speed } else { stall_speed })
}
