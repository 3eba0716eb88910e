import browser

// A browser makes no click of a tap while another finger is down, so this hears the touch itself.
pub view TapButton(on.press, children: view(), ...button) {
  // The browser has taken the finger, to pinch or drag a page that's zoomed in.
  var is_taken = false

  <button
    class="plain"
    on.click={on.press()}
    on.touchstart={@is_taken = false}
    on.pointercancel={@is_taken = true}
    on.touchend={
      if not @is_taken and is_lifted_inside(event.handle) {
        event.prevent_default()  // Or a lone finger would go on to click whatever is there by then.
        on.press()
      }
    }
    ...
  >
    children()
  </button>
}

// A touch ends at the element where it began, wherever it has slid to.
fn is_lifted_inside(handle: EventHandle) -> Bool {
  event = browser.event_of(handle)?.as<TouchEvent>() else return false
  box = event.current_target?.as<HTMLElement>()?.get_bounding_client_rect() else return false
  event.changed_touches.any(touch => {
    box.left <= touch.client_x <= box.right and box.top <= touch.client_y <= box.bottom
  })
}
