// The marker that shows where the plane is, while it's off the canvas or behind a panel.
import browser
import page { Rect }
import ../rules/plane { Plane }
import ../rules/vector { Vector }
import ../rules/writing_area { is_in_writing_area, nearest_in_writing_area }
import ./biplane { draw_plane }
import ./camera { Camera }
import ./shapes { Pen, cream, disc, ink, placed, polygon }

// The plane is in sight if this much of its middle is. That won't fit between two panels.
const body_reach = Vector(12.0, 12.0)

pub fn is_out_of_sight(place: Vector, camera: Camera, panels: [Rect]) -> Bool {
  if is_in_writing_area(place) { return false }
  body = camera.box_around(place, body_reach)
  is_on_canvas =
    0.0 <= body.x <= camera.width - body.width and 0.0 <= body.y <= camera.height - body.height
  not is_on_canvas or panels.any(panel => panel.overlaps(body))
}

// A pin at the edge of the writing area points to the plane, and a small copy shows its heading.
pub fn draw_marker(pen: Pen, plane: Plane, seconds: F64) {
  tip = nearest_in_writing_area(plane.position)
  bearing = tip.angle_to(plane.position)
  placed(pen, tip.x, tip.y, () => {
    pen.rotate(bearing)
    polygon(pen, cream, [(0.0, 0.0), (-25.0, -20.0), (-25.0, 20.0)])
    pen.translate(-42, 0)
    disc(pen, cream, 0.0, 0.0, 26.0)
    disc(pen, ink, 0.0, 0.0, 23.0)
    pen.scale(0.65, 0.65)
    model = Plane { position: Vector {}, heading: plane.heading - bearing, bank: plane.bank }
    draw_plane(pen, model, :clear, seconds)
  })
}

test "the plane is out of sight past any edge of the canvas, or behind a panel" {
  camera = Camera { width: 800.0, height: 960.0 }
  panels = [Rect { x: 0.0, y: 0.0, width: 35.0, height: 300.0 }]
  for place in [
    Vector(395.0, 0.0), Vector(-395.0, 0.0), Vector(0.0, -365.0), Vector(-375.0, -200.0),
  ] {
    expect is_out_of_sight(place, camera, panels)
  }

  for place in [
    Vector(375.0, -200.0), Vector(-375.0, 0.0), Vector(0.0, 400.0), Vector(-359.0, -200.0),
  ] {
    expect not is_out_of_sight(place, camera, panels)
  }
}
