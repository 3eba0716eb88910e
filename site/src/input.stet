// What the player is holding and pointing at, and the controls that this amounts to. keys.stet and
// pointers.stet hear the browser's events, and report them here.
import ./rules/flight { Controls, Trail }
import ./rules/plane { Plane, Stick }
import ./rules/vector { Vector }

pub type Command = pull | push | roll | trail(Trail)

// A pen counts as a finger.
pub type Holder = key(code: Text) | finger(id: Int) | left_button | right_button

// All that's being held, and what each asks for.
var held = Map<Holder, Command>()

// After a pause or a take-off, the mouse's buttons ask for nothing until it's next used in flight.
var is_mouse_heeded = false

var wants_roll = false

// The plane is led to this place, until a key takes over the stick.
pub var target: Vector? = none

pub fn hold(holder: Holder, command: Command) {
  if @held.get(holder) == command { return }  // A key's repeat is no new press.
  @held[holder] = command
  if command == :roll { @wants_roll = true }
  if command is :pull | :push | :roll { @target = none }
}

pub fn release(holder: Holder) { _ = @held.swap_remove(holder) }
pub fn heed_mouse() { @is_mouse_heeded = true }

pub fn point_at(place: Vector) {
  if not is_asked(:pull) and not is_asked(:push) { @target = place }
}

// The mouse's buttons stay on record, since only its press tells what the left one is for.
pub fn let_go() {
  @held.retain((holder, _) => holder.is_button())
  @is_mouse_heeded = false
  @wants_roll = false
  @target = none
}

// This uses up a press of the roll key, so that each press rolls the plane once.
pub fn take_controls(plane: Plane) -> Controls {
  stick = match @target {
    some(place) => plane.stick_toward(place)
    none => Stick { pull: pull_from_keys(), is_rolled: plane.is_rolled != @wants_roll }
  }

  @wants_roll = false
  Controls { stick, trail: chosen_trail() }
}

fn pull_from_keys() -> F64 {
  (if is_asked(:pull) { 1.0 } else { 0.0 }) - (if is_asked(:push) { 1.0 } else { 0.0 })
}

fn chosen_trail() -> Trail {
  if is_asked(:trail(:scrub)) { return :scrub }
  if is_asked(:trail(:smoke)) { :smoke } else { :clear }
}

fn is_asked(command: Command) -> Bool {
  @held.any((holder, asked) => asked == command and (@is_mouse_heeded or not holder.is_button()))
}

fn Holder.is_button(self) -> Bool { self is :left_button | :right_button }
