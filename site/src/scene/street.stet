// The village street: cottages and trees, a church, a windmill, and the hall where the count is
// held.
import browser
import math { tau }
import ../rules/villages { Village, mascots_of }
import ./backdrop { street_level }
import ./shapes {
  Pen, block, count_to_side, cream, disc, ink, line, placed, polygon, scatter, scatter_among,
}

const plot_width = 74.0
const wall_colors: List<Str> = ["#fbeed5", "#f4d3b4", "#f2c4c0", "#dfe6d8", "#f6e2a4"]
const roof_colors: List<Str> = ["#b5503c", "#8c4a3f", "#55597a", "#c39552"]
const slate = "#4b4f70"
const timber = "#6b4433"

pub fn draw_street(pen: Pen, village: Village, side: F64, seconds: F64) {
  plots = count_to_side(side, plot_width)
  for plot in -plots..=plots {
    if plot.abs() == 1 { continue }  // The hall takes up three plots.
    number = plot + 100 * Int(village)
    placed(pen, F64(plot) * plot_width, street_level, () => match plot {
      0 => draw_hall(pen)
      -4 => draw_church(pen)
      3 => draw_windmill(pen, village.wind * seconds)
      else => if scatter(number, 0) < F64(plot.abs()) / 17.0 {
        draw_trees(pen, number)
      } else {
        draw_cottage(pen, number)
      }
    })
  }

  draw_bunting(pen, village, -4.0 * plot_width, seconds)
  draw_bunting(pen, village, 3.0 * plot_width, seconds)
}

fn draw_cottage(pen: Pen, number: Int) {
  eaves = -32.0 - 20.0 * scatter(number, 1)
  roof = scatter_among(roof_colors, number, 2)
  block(pen, roof, 12.0, eaves - 28.0, 8.0, 20.0)
  block(pen, scatter_among(wall_colors, number, 3), -29.0, eaves, 58.0, -eaves)
  polygon(pen, roof, [(-34.0, eaves), (-20.0, eaves - 21.0), (20.0, eaves - 21.0), (34.0, eaves)])
  block(pen, timber, -5.0, -19.0, 10.0, 19.0)
  for x in [-22.0, 12.0] { block(pen, slate, x, eaves + 9.0, 10.0, 11.0) }
}

fn draw_trees(pen: Pen, number: Int) {
  for tree in 0..2 {
    (x, height) = (F64(tree) * 30.0 - 15.0, 30.0 + 26.0 * scatter(number, tree + 4))
    block(pen, timber, x - 2.5, -height, 5.0, height)
    disc(pen, "#265c45", x, -height, height * 0.48)
    disc(pen, "#377554", x + 3.0, -height - 4.0, height * 0.35)
  }
}

fn draw_hall(pen: Pen) {
  block(pen, "#c96a4e", -88.0, -52.0, 176.0, 52.0)
  polygon(pen, slate, [(-95.0, -52.0), (-78.0, -74.0), (78.0, -74.0), (95.0, -52.0)])
  block(pen, cream, -30.0, -66.0, 60.0, 66.0)
  polygon(pen, cream, [(-38.0, -64.0), (0.0, -94.0), (38.0, -64.0)])
  disc(pen, slate, 0.0, -66.0, 11.0)
  line(pen, cream, 1.6, [(0.0, -74.0), (0.0, -66.0), (5.0, -63.0)])
  block(pen, timber, -11.0, -28.0, 22.0, 28.0)
  disc(pen, timber, 0.0, -28.0, 11.0)
  for x in [-77.0, -54.0, 42.0, 65.0] { block(pen, "#ffe9a8", x, -40.0, 12.0, 24.0) }
}

fn draw_church(pen: Pen) {
  block(pen, "#cfc8bd", -34.0, -38.0, 68.0, 38.0)
  polygon(pen, slate, [(-38.0, -38.0), (0.0, -64.0), (38.0, -38.0)])
  block(pen, "#e6dfd2", -15.0, -88.0, 30.0, 88.0)
  polygon(pen, slate, [(-19.0, -88.0), (0.0, -140.0), (19.0, -88.0)])
  line(pen, slate, 9.0, [(0.0, -72.0), (0.0, -62.0)])
  block(pen, timber, -6.0, -22.0, 12.0, 22.0)
}

fn draw_windmill(pen: Pen, turn: F64) {
  polygon(pen, cream, [(-24.0, 0.0), (-14.0, -70.0), (14.0, -70.0), (24.0, 0.0)])
  polygon(pen, "#8c4a3f", [(-18.0, -68.0), (0.0, -90.0), (18.0, -68.0)])
  block(pen, timber, -5.0, -18.0, 10.0, 18.0)
  pen.translate(0, -72)
  pen.rotate(turn)
  for _ in 0..4 {
    block(pen, "#f4d3b4", 10.0, 0.0, 36.0, 11.0)
    line(pen, timber, 2.4, [(0.0, 0.0), (47.0, 0.0)])
    pen.rotate(tau / 4.0)
  }
}

// Flags in the candidates' colors hang from the top of the hall to a neighbor.
fn draw_bunting(pen: Pen, village: Village, far_end: F64, seconds: F64) {
  (top, flags) = (street_level - 92.0, count_to_side(far_end.abs(), 15.0))
  cord = List.filled_by(flags + 1, flag => {
    along = F64(flag) / F64(flags)
    (far_end * along, top + 56.0 * along * (1.0 - along))
  })

  line(pen, ink, 0.8, cord)
  for flag, (x, y) in cord[1..flags] {
    lean = village.wind * (2.5 + 1.5 * (seconds * 6.0 + x).sin())
    polygon(pen, mascots_of(village)[flag % 4].color, [
      (x - 5.5, y),
      (x + 5.5, y),
      (x + lean, y + 12.0),
    ])
  }
}
