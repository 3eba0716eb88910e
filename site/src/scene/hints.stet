// Marks that only the pilot sees: where to write, what to scrub, and where the plane is led.
import browser
import ../rules/flight { Flight }
import ../rules/guide { crosses_on, runs_to_scrub, runs_to_write }
import ../rules/letters { dots_of, strokes_of }
import ../rules/vector { Vector }
import ../rules/writing_area { area_reach }
import ./shapes { Pen, disc, ink, line, ring }

pub fn outline_writing_area(pen: Pen) {
  pen.stroke_style = "#ffffff30"
  pen.line_width = 3
  pen.stroke_rect(-area_reach.x, -area_reach.y, area_reach.x * 2.0, area_reach.y * 2.0)
}

pub fn draw_letter_guide(pen: Pen, flight: Flight) {
  strokes = strokes_of(flight.leader())

  // The strokes make one path, so that they aren't brighter where they cross.
  pen.begin_path()
  for stroke in strokes {
    pen.move_to(stroke[0].x, stroke[0].y)
    for dot in stroke { pen.line_to(dot.x, dot.y) }
  }

  pen.stroke_style = "#ffffff1f"
  pen.line_width = 46
  pen.stroke()

  for run in runs_to_write(flight.smoke.places(), strokes) {
    for dot in run { disc(pen, flight.leader().color, dot.x, dot.y, 3.0) }
  }
}

pub fn cross_out_strays(pen: Pen, flight: Flight) {
  for run in runs_to_scrub(flight.smoke.places(), dots_of(flight.leader())) {
    for Vector { x, y } in crosses_on(run) {
      disc(pen, ink, x, y, 8.5)
      line(pen, "#ffffff", 2.0, [(x - 3.2, y - 3.2), (x + 3.2, y + 3.2)])
      line(pen, "#ffffff", 2.0, [(x - 3.2, y + 3.2), (x + 3.2, y - 3.2)])
    }
  }
}

pub fn draw_target(pen: Pen, target: Vector) {
  ring(pen, "#ffffff99", 2.0, target.x, target.y, 14.0)
}
