// The strokes of each mascot's initial, at the size that they're written in the sky.
import ./vector { Vector }
import ./villages { Mascot }

// The distance between the dots along a stroke.
const dot_spacing = 14.0

// Each stroke is a row of evenly spaced dots. Where there's a choice, it runs downhill, since
// that's the easier way to fly it.
pub fn strokes_of(mascot: Mascot) -> List<List<Vector>> {
  corners_of(mascot).map(corners => dotted(corners))
}

pub fn dots_of(mascot: Mascot) -> List<Vector> {
  corners_of(mascot).flat_map(corners => dotted(corners))
}

fn corners_of(mascot: Mascot) -> List<List<Vector>> {
  stem = line(-150, -220, -150, 220)
  match mascot {
    :cow => [ring(-50, -310)]
    :owl => [ring(-50, -410)]
    :goose => [ring(-50, -350), line(190, 25, 10, 25)]
    :unicorn => [line(-190, -220, -190, 0) + ring(180, 0) + line(190, 0, 190, -220)]
    :fox => [stem, line(-150, -220, 120, -220), line(-150, 0, 50, 0)]
    :pig => [stem, bowl(-220)]
    :rabbit => [stem, bowl(-220), line(-70, 0, 130, 220)]
    :badger => [stem, bowl(-220), bowl(0)[1..].list()]
    :hen => [stem, line(-150, 0, 170, 0), line(170, -220, 170, 220)]
    :narwhal => [stem, line(-150, -220, 170, 220), line(170, -220, 170, 220)]
    :mouse => [stem, line(-150, -220, 10, 40), line(170, -220, 10, 40), line(170, -220, 170, 220)]
    :koala => [stem, line(150, -220, -150, 10), line(-110, -20, 170, 220)]
  }
}

fn line(from_x: Int, from_y: Int, to_x: Int, to_y: Int) -> List<Vector> {
  [Vector(F64(from_x), F64(from_y)), Vector(F64(to_x), F64(to_y))]
}

// Part of the O.
fn ring(from_degrees: Int, to_degrees: Int) -> List<Vector> {
  arc(Vector {}, Vector(190.0, 220.0), from_degrees, to_degrees)
}

// The loop of a P, which leaves the stem and comes back to it.
fn bowl(top: Int) -> List<Vector> {
  curve = arc(Vector(40.0, F64(top + 110)), Vector(120.0, 110.0), -90, 90)
  line(-150, top, 40, top) + curve + line(40, top + 220, -150, top + 220)
}

fn arc(middle: Vector, radius: Vector, from_degrees: Int, to_degrees: Int) -> List<Vector> {
  sides = 48
  List.filled_by(sides + 1, side => {
    angle = (F64(from_degrees) + F64((to_degrees - from_degrees) * side) / F64(sides)).to_radians()
    middle + Vector(angle.cos() * radius.x, angle.sin() * radius.y)
  })
}

fn dotted(corners: [Vector]) -> List<Vector> {
  var dots: List<Vector> = [corners[0]]
  var next_dot = dot_spacing
  for at in 1..corners.size {
    length = corners[at - 1].distance_to(corners[at])
    while next_dot <= length {
      dots.push(corners[at - 1].toward(corners[at], next_dot / length))
      next_dot += dot_spacing
    }

    next_dot -= length
  }

  dots
}

test "every stroke is evenly dotted, and stays within the letter's box" (mascot: Mascot) {
  for stroke in strokes_of(mascot) {
    expect stroke.size > 10 and stroke.all(dot => dot.x.abs() <= 190.1 and dot.y.abs() <= 220.1)
    for at in 1..stroke.size {
      expect stroke[at].distance_to(stroke[at - 1]).is_near(14.0, 0.1)
    }
  }
}
