// Fits the scene to a canvas of any shape. The ground stays at the bottom, and any spare room goes
// to more sky above or more countryside to the sides.
import page { Rect }
import ../rules/vector { Vector }
import ../rules/writing_area { area_reach }

const least_width = 800.0
const least_height = 960.0
pub const scene_bottom = 590.0

// All of this is in CSS pixels, from the canvas's top left corner.
pub data Camera {
  width: F64,
  height: F64,
  // From take-off on, the room that the panels leave for the writing area. It's midway across.
  clearing: Rect? = none,
}

pub fn Camera.scale(self) -> F64 {
  whole_scene = min(@width / least_width, @height / least_height)
  clearing = @clearing else return whole_scene
  min(whole_scene, min(clearing.width / area_reach.x, clearing.height / area_reach.y) / 2.0)
}

// The scene is seen from -side() to side(), and from top() down.
pub fn Camera.side(self) -> F64 { @width / 2.0 / @scale() }

// If the announcement would cover the writing area, the scene slides down. That cuts off the front
// of the crowd, but the guide keeps its size.
pub fn Camera.top(self) -> F64 {
  grounded = scene_bottom - @height / @scale()
  clearing = @clearing else return grounded
  min(grounded, -area_reach.y - clearing.y / @scale())
}

pub fn Camera.place_at(self, x: F64, y: F64) -> Vector {
  Vector(x / @scale() - @side(), y / @scale() + @top())
}

// Where the canvas shows a box of sky, which goes `reach` each way from its middle.
pub fn Camera.box_around(self, middle: Vector, reach: Vector) -> Rect {
  corner = (middle - reach - @place_at(0.0, 0.0)) * @scale()
  size = reach * (2.0 * @scale())
  Rect { x: corner.x, y: corner.y, width: size.x, height: size.y }
}

expect Camera { width: 1600.0, height: 960.0 }.place_at(800.0, 370.0) == Vector(0.0, 0.0)
expect Camera { width: 400.0, height: 800.0 }.place_at(400.0, 800.0) == Vector(400.0, 590.0)
