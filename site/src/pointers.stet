// What the mouse's buttons and the fingers are holding. A part of the page says what a press on it
// asks for by its `data-trail`. That holds for the left button on any part, and for a finger only
// on a lever.
import browser
import ./game
import ./input { Holder }
import ./rules/flight { Trail }

// Pointers are heard on the window, since a second mouse button's press or release comes as a move,
// and goes to whichever part of the page the first was pressed on.
pub fn listen() {
  window.on_pointerdown(event => if is_mouse(event) { hear_mouse(event) } else { touch(event) })
  window.on_pointermove(event => if is_mouse(event) { hear_mouse(event) })
  window.on_pointerup(event => if is_mouse(event) { hear_mouse(event) } else { lift(event) })
  window.on_pointercancel(event => if is_mouse(event) { hear_mouse(event) } else { lift(event) })
}

pub fn is_mouse(event: browser.PointerEvent) -> Bool { event.pointer_type == "mouse" }

fn touch(event: browser.PointerEvent) {
  press_on(event.target?.as<Element>()?.closest(".lever"), :finger(event.pointer_id))
}

fn lift(event: browser.PointerEvent) { input.release(:finger(event.pointer_id)) }

fn hear_mouse(event: browser.PointerEvent) {
  (is_left_down, is_right_down) = ((event.buttons & 1) != 0, (event.buttons & 2) != 0)
  if not is_left_down {
    input.release(:left_button)
  } else if event.button == 0 {
    under = document.element_from_point(event.client_x, event.client_y)
    press_on(under?.closest("[data-trail]"), :left_button)
  }

  if is_right_down {
    input.hold(:right_button, :trail(:scrub))
  } else {
    input.release(:right_button)
  }

  if game.phase != :flying { return }
  input.heed_mouse()

  // The sky takes a mouse that's scrubbing, so that it steers wherever it was pressed.
  if is_right_down {
    document.element("canvas#sky").set_pointer_capture(event.pointer_id)
  }
}

fn press_on(part: Element?, holder: Holder) {
  if part?.get_attribute("data-trail") is some(name) and Trail.from_name(name) is some(trail) {
    input.hold(holder, :trail(trail))
  } else {
    input.release(holder)
  }
}
