// The canvas, and the loop that moves the game on and paints it.
import browser
import page { Rect }
import ../game
import ../input
import ../pointers
import ../scene/camera { Camera }
import ../scene/picture { Art, Frame, paint }

// A longer gap between frames counts as this long, so that a hiccup can't cost a letter.
const longest_frame_ms = 250.0

pub view Sky() {
  // In a tall window the canvas stops short of the panels, so this hears the mouse under them.
  <div
    id="surround"
    data-trail="smoke"
    on.pointerdown={steer_by_mouse(event)}
    on.pointermove={steer_by_mouse(event)}
  ></div>
  <canvas
    id="sky"
    role="img"
    aria-label="The sky over the village"
    data-trail="smoke"
    on.mount={await animate(element)}
    on.pointerdown={steer_toward(event)}
    on.pointermove={steer_toward(event)}
    on.contextmenu.prevent={}
  ></canvas>

  // The page's grid gives this whatever room the panels leave.
  if game.phase != :preflight { <div id="clearing"></div> }
}

fn measure_camera() -> Camera? {
  sky = try page.rect("#sky")
  Camera { width: sky.width, height: sky.height, clearing: rect_over_sky("#clearing") }
}

fn rect_over_sky(selector: Str) -> Rect? {
  (sky, rect) = (try page.rect("#sky"), try page.rect(selector))
  Rect { ..rect, x: rect.x - sky.x, y: rect.y - sky.y }
}

fn steer_by_mouse(event: PointerEvent) {
  pointer = browser.event_of(event.handle)?.as<browser.PointerEvent>() else return
  if pointers.is_mouse(pointer) { steer_toward(event) }
}

fn steer_toward(event: PointerEvent) {
  if game.is_waiting { return }  // These are the fingers of a pinch.
  camera = measure_camera() else return
  sky = page.rect("#sky") else return
  input.point_at(camera.place_at(event.client_x - sky.x, event.client_y - sky.y))
}

fn frame_at(seconds: F64) -> Frame {
  if is_still() { return Frame { seconds_cheered: game.seconds_cheered } }
  Frame {
    seconds,
    seconds_since_tick: game.spare_seconds,
    seconds_cheered: game.seconds_cheered,
    seconds_since_scoop: seconds_since_scoop(),
    shows_hints: game.is_in_flight,
    target: input.target,
    panels: [".count", ".crowd", ".purse", ".news", ".cockpit"].filter_map(
      panel => rect_over_sky(panel)
    ),
  }
}

fn seconds_since_scoop() -> F64? {
  if not game.is_in_flight or wants_less_motion() { return none }
  game.flight.count.seconds_flown() - try game.scooped_at
}

// For someone who has asked for less motion, nothing moves except during their own flight.
fn is_still() -> Bool { not game.is_in_flight and wants_less_motion() }

fn wants_less_motion() -> Bool { Window.matches_media("(prefers-reduced-motion: reduce)") }

fn animate(canvas: HTMLCanvasElement) {
  pen = canvas.get_context("2d") else return
  art = Art()
  var last_frame = await Window.next_frame()
  loop {
    camera = measure_camera() else return
    if is_still() { game.let_cheer_settle() }
    paint(pen, art, camera, game.flight, frame_at(last_frame / 1000.0))
    now = await Window.next_frame()
    seconds = min(now - last_frame, longest_frame_ms) / 1000.0
    if not is_still() { game.advance(seconds) }
    last_frame = now
  }
}
