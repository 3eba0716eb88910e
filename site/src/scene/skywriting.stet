// The smoke, which is stamped from one small picture of a puff for each color.
import browser
import ../rules/flight { Flight }
import ../rules/smoke { Puff, wisp_seconds }
import ../rules/vector { Vector }
import ../rules/villages { Mascot }
import ./shapes { Pen, scatter }

pub type Stamps = Map<Mascot, OffscreenCanvas>

pub fn make_stamps() -> Stamps {
  Map.of(Mascot.all, mascot => (mascot, make_stamp(mascot.color)))
}

fn make_stamp(color: Literal) -> OffscreenCanvas {
  stamp = OffscreenCanvas(64, 64)
  paint_stamp(stamp, color)

  // A canvas comes back blank when the browser's graphics restart.
  stamp.on_contextrestored(_ => paint_stamp(stamp, color))
  stamp
}

fn paint_stamp(stamp: OffscreenCanvas, color: Str) {
  pen = stamp.get_context("2d") else return
  glow = pen.create_radial_gradient(32, 32, 0, 32, 32, 32)
  glow.add_color_stop(0, color)
  glow.add_color_stop(0.55, "{color}bb")
  glow.add_color_stop(1, "{color}00")
  pen.fill_style = glow
  pen.fill_rect(0, 0, 64, 64)

  daylight = pen.create_linear_gradient(38, 6, 26, 58)
  daylight.add_color_stop(0, "#ffffffcc")
  daylight.add_color_stop(0.5, "#ffffff00")
  daylight.add_color_stop(0.55, "#40205000")
  daylight.add_color_stop(1, "#40205055")
  pen.global_composite_operation = :source_atop
  pen.fill_style = daylight
  pen.fill_rect(0, 0, 64, 64)
}

pub fn draw_smoke(pen: Pen, stamps: Stamps, flight: Flight) {
  for puff in flight.smoke.puffs { draw_puff(pen, stamps[flight.mascot(puff.color)], puff) }
  for wisp in flight.smoke.wisps {
    spent = wisp.age / wisp_seconds
    pen.global_alpha = 0.5 * (1.0 - spent)
    press(pen, stamps[flight.mascot(wisp.color)], wisp.position, 14.0 + 20.0 * spent)
  }

  pen.global_alpha = 1
}

// A puff billows out quickly, and then slowly grows wider, thinner and more ragged.
fn draw_puff(pen: Pen, stamp: OffscreenCanvas, puff: Puff) {
  billow = 1.0 - (-puff.age * 2.2).exp()
  wear = min(1.0, puff.age / 60.0)
  radius = (5.0 + 13.0 * billow + 8.0 * wear) * (0.75 + 0.55 * scatter(puff.number, 1))
  curl = Vector.polar(scatter(puff.number, 2) * 6.3 + puff.age * 0.5, 7.0 * billow + 7.0 * wear)
  pen.global_alpha = 0.8 - 0.35 * wear
  press(pen, stamp, puff.position + curl, radius)
}

fn press(pen: Pen, stamp: OffscreenCanvas, middle: Vector, radius: F64) {
  pen.draw_image(stamp, middle.x - radius, middle.y - radius, radius * 2.0, radius * 2.0)
}
