// Paints one frame, from the back of the scene to the front.
import browser
import page { Rect }
import ../rules/flight { Flight }
import ../rules/vector { Vector }
import ./backdrop { draw_backdrop }
import ./biplane { draw_plane }
import ./camera { Camera }
import ./celebration { Faces, draw_balloons, draw_coins, draw_confetti, load_faces }
import ./hints { cross_out_strays, draw_letter_guide, draw_target, outline_writing_area }
import ./marker { draw_marker, is_out_of_sight }
import ./shapes { Pen, placed }
import ./skywriting { Stamps, draw_smoke, make_stamps }
import ./street { draw_street }
import ./villagers { draw_crowd, draw_van }

// The pictures that are prepared once, and used in every frame.
pub type Art { stamps: Stamps, faces: Faces }

pub fn Art.new() -> Art { Art { stamps: make_stamps(), faces: load_faces() } }

pub data Frame {
  // This only drives what's for show, such as the clouds and the propeller.
  seconds: F64 = 0.0,
  seconds_since_tick: F64 = 0.0,
  seconds_cheered: F64 = 0.0,
  seconds_since_scoop: F64? = none,
  shows_hints: Bool = false,
  target: Vector? = none,
  // What lies over the canvas, in the camera's pixels.
  panels: List<Rect> = [],
}

pub fn paint(pen: Pen, art: Art, camera: Camera, flight: Flight, frame: Frame) {
  seconds = frame.seconds
  fit_to_screen(pen, camera)
  draw_backdrop(pen, camera, flight.village, seconds)
  draw_street(pen, flight.village, camera.side(), seconds)
  draw_van(pen, flight.count)
  if flight.is_over() and flight.crowds_pick() is some(pick) {
    draw_balloons(pen, art.faces, pick, frame.seconds_cheered)
    draw_confetti(pen, camera, pick, frame.seconds_cheered)
  }

  if frame.seconds_since_scoop is some(since) { draw_coins(pen, since) }
  draw_crowd(pen, flight, camera.side(), seconds)
  if frame.shows_hints {
    outline_writing_area(pen)
    draw_letter_guide(pen, flight)
  }

  draw_smoke(pen, art.stamps, flight)
  if frame.shows_hints {
    is_plane_hidden = is_out_of_sight(flight.plane.position, camera, frame.panels)
    if is_plane_hidden { draw_marker(pen, flight.plane, seconds) }
    cross_out_strays(pen, flight)
    if frame.target is some(target) { draw_target(pen, target) }
  }

  // Frames fall between ticks, so the plane would judder if it weren't carried on a little.
  ahead = flight.plane.velocity() * frame.seconds_since_tick
  placed(pen, ahead.x, ahead.y, () => draw_plane(pen, flight.plane, flight.trail, seconds))
}

fn fit_to_screen(pen: Pen, camera: Camera) {
  canvas = pen.canvas
  (width, height) = (device_pixels(canvas.client_width), device_pixels(canvas.client_height))
  if canvas.width != width { canvas.width = width }
  if canvas.height != height { canvas.height = height }

  pen.reset_transform()
  pen.scale(F64(width) / camera.width, F64(height) / camera.height)
  pen.scale(camera.scale(), camera.scale())
  pen.translate(camera.side(), -camera.top())
  pen.line_cap = :round
  pen.line_join = :round
}

// Soft smoke gains nothing from more than twice the pixels.
fn device_pixels(length: Int) -> Int {
  (F64(length) * min(window.device_pixel_ratio, 2.0)).round().to_int_clamped(low: 1)
}
