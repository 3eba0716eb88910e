// What each key does, on every screen.
import ./game
import ./input { Command }

// Keys go by their place on the keyboard, so neither its layout nor Shift changes them.
table command_for(code: Str) -> Command? {
  "ArrowUp" or "KeyW"                   => :pull
  "ArrowDown" or "KeyS"                 => :push
  "ArrowLeft" or "ArrowRight" or "KeyA" or "KeyD" => :roll
  "Space"                               => :trail(:smoke)
  "KeyX" or "ShiftLeft" or "ShiftRight" => :trail(:scrub)
  else                                  => none
}

pub fn press(event: KeyEvent) {
  // A held key's repeats would work whichever control the first press brought up, such as Fly on.
  if event.repeat and event.key is "Escape" | "Enter" | " " { event.prevent_default() }
  if not game.is_in_flight or event.ctrl or event.meta or event.alt { return }

  // L's repeats don't count, or a held key would land as the last box came.
  if event.code == "KeyL" and not event.repeat {
    event.prevent_default()
    game.land_now()
    return
  }

  if game.phase == :paused { return }  // The other keys work the pause's buttons, or close it.
  if event.key == "Escape" and not event.repeat {
    event.prevent_default()
    game.pause()
  } else if command_for(event.code) is some(command) {
    event.prevent_default()
    input.hold(:key(event.code), command)
  }
}

pub fn release(event: KeyEvent) { input.release(:key(event.code)) }
