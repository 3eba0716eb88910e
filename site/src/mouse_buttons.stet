// What the mouse's buttons ask for. They're heard on the window, since a second button's press or
// release comes as a move, and goes to whichever part of the page the first was pressed on.
import browser
import ./game
import ./input
import ./rules/flight { Trail }

// The left button asks for the `data-trail` of the part that it was pressed on.
var left_trail = Trail.clear

pub fn listen() {
  window.on_pointerdown(event => hear(event))
  window.on_pointermove(event => hear(event))
  window.on_pointerup(event => hear(event))
  window.on_pointercancel(event => hear(event))
}

fn hear(event: browser.PointerEvent) {
  if event.pointer_type != "mouse" { return }
  (is_left_down, is_right_down) = ((event.buttons & 1) != 0, (event.buttons & 2) != 0)
  if not is_left_down {
    @left_trail = :clear
  } else if event.button == 0 {
    @left_trail = trail_at(event.client_x, event.client_y) else :clear
  }

  if game.phase != :flying { return }
  input.set_mouse_trail(if is_right_down { :scrub } else { @left_trail })

  // The sky takes a mouse that's scrubbing, so that it steers wherever it was pressed.
  if is_right_down {
    document.element("canvas#sky").set_pointer_capture(event.pointer_id)
  }
}

fn trail_at(x: F64, y: F64) -> Trail? {
  part = try document.element_from_point(x, y)?.closest("[data-trail]")
  Trail.from_name(try part.get_attribute("data-trail"))
}
