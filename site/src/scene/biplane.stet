// The plane. It's drawn pointing right, and squashed as it rolls, while its wings come into view.
import browser
import ../rules/flight { Trail }
import ../rules/plane { Plane }
import ../rules/smoke { wash_radius }
import ./shapes { Pen, cream, disc, ink, lettering, line, oval, placed, polygon }

const red = "#e8402f"

pub fn draw_plane(pen: Pen, plane: Plane, trail: Trail, seconds: F64) {
  placed(pen, plane.position.x, plane.position.y, () => {
    if trail == :scrub { draw_wash(pen, seconds) }
    if plane.is_stalled { lettering(pen, cream, 24, "Stall!", 0.0, -44.0) }
    pen.rotate(plane.heading)
    pen.scale(1.2, 1.2)
    draw_wing(pen, plane.bank, -19.0, 0.0, 4.5, 11.0)
    placed(pen, 0.0, 0.0, () => draw_body(pen, plane.bank, seconds))
    draw_wing(pen, plane.bank, 6.0, 5.0, 9.0, 24.0)
    draw_wing(pen, plane.bank, 8.0, -13.0, 10.0, 28.0)
    oval(pen, "#ffffffaa", 23.0, 0.0, 1.6, 5.0 + 9.0 * (seconds * 47.0).sin().abs())
    disc(pen, "#ffcf4a", 22.0, 0.0, 2.4)
  })
}

fn draw_body(pen: Pen, bank: F64, seconds: F64) {
  pen.scale(1, max(0.55, bank.cos().abs()).copysign(bank.cos()))
  draw_pilot(pen, seconds)
  line(pen, ink, 1.2, [(3.0, 4.0), (4.0, -13.0), (11.0, 4.0), (13.0, -13.0)])
  line(pen, ink, 1.4, [(6.0, 5.0), (11.0, 13.0), (14.0, 5.0)])
  disc(pen, ink, 11.0, 13.0, 3.8)
  disc(pen, cream, 11.0, 13.0, 1.4)
  polygon(pen, cream, [(-14.0, -2.0), (-21.0, -13.0), (-26.0, -12.0), (-25.0, 1.0)])
  polygon(pen, red, [(-25.0, -2.0), (8.0, -6.5), (8.0, 6.5), (-25.0, 2.0)])
  oval(pen, red, 9.0, 0.0, 12.5, 6.6)
  disc(pen, cream, -8.0, 0.0, 2.6)
}

fn draw_pilot(pen: Pen, seconds: F64) {
  flutter = 1.6 * (seconds * 22.0).sin()
  line(pen, "#ffffff", 1.8, [(-4.0, -6.0), (-10.0, -8.0 + flutter), (-16.0, -8.0 - flutter)])
  disc(pen, "#7a4a2b", -3.5, -8.5, 3.6)
  disc(pen, "#f6c9a0", -2.0, -7.8, 2.3)
}

// A wing is a sliver from the side, and shows its whole span halfway through a roll.
fn draw_wing(pen: Pen, bank: F64, x: F64, y: F64, chord: F64, span: F64) {
  oval(pen, cream, x, y * bank.cos(), chord * (1.0 - 0.3 * bank.sin()), 2.0 + span * bank.sin())
}

// The swirl is just as wide as the patch of sky that it scrubs.
fn draw_wash(pen: Pen, seconds: F64) {
  disc(pen, "#ffffff1c", 0.0, 0.0, wash_radius)
  pen.stroke_style = "#ffffff99"
  pen.line_width = 2
  for gust in 0..6 {
    start = seconds * 11.0 + F64(gust) * 2.3
    pen.begin_path()
    pen.arc(0, 0, wash_radius - F64(gust % 3) * 6.0, start, start + 1.1)
    pen.stroke()
  }
}
