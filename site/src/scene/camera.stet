// Fits the scene to a canvas of any shape. The ground stays at the bottom, and any spare room goes
// to more sky above or more countryside to the sides.
import ../rules/vector { Vector }

const least_width = 800.0
const least_height = 960.0
pub const scene_bottom = 590.0

// The canvas's size, in pixels.
pub data Camera { width: F64, height: F64 }

pub fn Camera.scale(self) -> F64 { min(@width / least_width, @height / least_height) }

// The scene is seen from -side() to side(), and from top() down to scene_bottom.
pub fn Camera.side(self) -> F64 { @width / 2.0 / @scale() }
pub fn Camera.top(self) -> F64 { scene_bottom - @height / @scale() }

pub fn Camera.place_at(self, x: F64, y: F64) -> Vector {
  Vector(x / @scale() - @side(), y / @scale() + @top())
}

expect Camera { width: 1600.0, height: 960.0 }.place_at(800.0, 370.0) == Vector(0.0, 0.0)
expect Camera { width: 400.0, height: 800.0 }.place_at(400.0, 800.0) == Vector(400.0, 590.0)
