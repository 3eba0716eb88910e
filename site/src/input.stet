// What the player is holding and pointing at, and the controls that this amounts to.
import ./rules/flight { Controls, Trail }
import ./rules/plane { Plane, Stick }
import ./rules/vector { Vector }

pub type Command = pull | push | roll | smoke | scrub

// Keys go by their place on the keyboard, so neither its layout nor Shift changes them.
pub table command_for(code: Str) -> Command? {
  "ArrowUp" or "KeyW"                   => :pull
  "ArrowDown" or "KeyS"                 => :push
  "ArrowLeft" or "ArrowRight" or "KeyA" or "KeyD" => :roll
  "Space"                               => :smoke
  "KeyX" or "ShiftLeft" or "ShiftRight" => :scrub
  else                                  => none
}

var held_keys = Set<Text>()

// The lever that each finger or pen is holding, by the pointer's id.
var held_levers = Map<Int, Trail>()
var mouse_trail = Trail.clear
var wants_roll = false

// The plane is led to this place, until a key takes over the stick.
pub var target: Vector? = none

pub fn press_key(code: Str) {
  command = command_for(code) else return
  if @held_keys.has(code) { return }
  @held_keys.add(code)
  if command == :roll { @wants_roll = true }
  if command is :pull | :push | :roll { @target = none }
}

// A held key's repeats would work whichever control the first press brought up, such as Fly on.
pub fn ignore_repeat(event: KeyEvent) {
  if event.repeat and event.key is "Escape" | "Enter" | " " { event.prevent_default() }
}

// L goes by its place too. Its repeats don't count, or a held key would land as the last box came.
pub fn asks_to_land(event: KeyEvent) -> Bool {
  event.code == "KeyL" and not (event.repeat or event.ctrl or event.meta or event.alt)
}

pub fn release_key(code: Str) { @held_keys.swap_remove(code) }
pub fn hold_lever(pointer: Int, trail: Trail) { @held_levers[pointer] = trail }
pub fn release_lever(pointer: Int) { _ = @held_levers.swap_remove(pointer) }
pub fn set_mouse_trail(trail: Trail) { @mouse_trail = trail }

pub fn point_at(place: Vector) {
  if not is_held(:pull) and not is_held(:push) { @target = place }
}

pub fn let_go() {
  @held_keys = Set<Text>()
  @held_levers = Map<Int, Trail>()
  @mouse_trail = :clear
  @wants_roll = false
  @target = none
}

// This uses up a press of the roll key, so that each press rolls the plane once.
pub fn take_controls(plane: Plane) -> Controls {
  stick = match @target {
    some(place) => plane.stick_toward(place)
    none => Stick { pull: pull_from_keys(), is_rolled: plane.is_rolled != @wants_roll }
  }

  @wants_roll = false
  Controls { stick, trail: chosen_trail() }
}

fn pull_from_keys() -> F64 {
  (if is_held(:pull) { 1.0 } else { 0.0 }) - (if is_held(:push) { 1.0 } else { 0.0 })
}

fn chosen_trail() -> Trail {
  if is_held(:scrub) or is_lever_held(:scrub) or @mouse_trail == :scrub { return :scrub }
  if is_held(:smoke) or is_lever_held(:smoke) or @mouse_trail == :smoke { return :smoke }
  :clear
}

fn is_held(command: Command) -> Bool { @held_keys.any(code => command_for(code) == command) }
fn is_lever_held(trail: Trail) -> Bool { @held_levers.any((_, lever) => lever == trail) }
