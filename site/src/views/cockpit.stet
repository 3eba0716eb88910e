// The controls that are on screen during a flight.
import browser
import icons { Icon }
import ../game
import ../rules/flight { Trail }
import ../sound

// This makes the cruising speed one that suits a biplane.
const knots_per_speed = 0.5

pub view Cockpit() {
  live knots = (game.flight.plane.speed * knots_per_speed).round()

  <div class="cockpit">
    <Lever trail={:smoke} label="Smoke" hint="Left button or Space"/>
    <Lever trail={:scrub} label="Scrub" hint="Right button or X"/>
    <p class="airspeed" class.stalled={game.flight.plane.is_stalled}>
      <strong id="knots">{@knots.to_fixed(0)}</strong>
      " knots"
    </p>
    <TapButton aria-label="Sound" aria-pressed={sound.is_on} on.press={sound.toggle()}>
      <Icon name={if sound.is_on { icons.volume_2 } else { icons.volume_x }}/>
    </TapButton>
    <TapButton aria-label="Pause" on.press={game.pause()}><Icon name={icons.pause}/></TapButton>
  </div>
}

// pointers.stet works a lever, by its `data-trail`. The two empty handlers make it keep a pointer
// that slides off, which would otherwise steer.
view Lever(trail: Trail, label: Str, hint: Str) {
  <button
    class="plain lever"
    tabindex="-1"
    aria-label={label}
    aria-pressed={game.flight.trail == trail}
    data-trail={trail.name}
    on.pointerdown={}
    on.pointermove={}
  >
    <strong>{label}</strong>
    <small class="with-mouse">{hint}</small>
    <small class="with-touch">"Hold"</small>
  </button>
}

// A browser makes no click of a tap while another finger is down, so this hears the touch itself.
view TapButton(on.press, children: view(), ...button) {
  // The browser has taken the finger, to pinch or drag a page that's zoomed in.
  var is_taken = false

  <button
    class="plain"
    on.click={on.press()}
    on.touchstart={@is_taken = false}
    on.pointercancel={@is_taken = true}
    on.touchend={
      if not @is_taken and is_lifted_inside(event.handle) {
        event.prevent_default()  // Or a lone finger would go on to click whatever is there by then.
        on.press()
      }
    }
    ...
  >
    children()
  </button>
}

// A touch ends at the element where it began, wherever it has slid to.
fn is_lifted_inside(handle: EventHandle) -> Bool {
  event = browser.event_of(handle)?.as<TouchEvent>() else return false
  box = event.current_target?.as<HTMLElement>()?.get_bounding_client_rect() else return false
  event.changed_touches.any(touch => {
    box.left <= touch.client_x <= box.right and box.top <= touch.client_y <= box.bottom
  })
}
