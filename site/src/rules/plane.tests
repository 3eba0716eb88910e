fn flown(take plane: Plane, ticks: Int, stick: Stick = Stick {}) -> Plane {
  for _ in 0..ticks { plane.tick(stick) }
  plane
}

const climbing = Plane { position: Vector(0.0, 220.0), heading: -pi / 2.0 }

test "the plane holds its speed when level, loses it in a climb, and gains it in a dive" {
  level = flown(Plane {}, 60)
  expect level.speed == 150.0 and level.position.x.is_near(-180.0, 0.001)
  expect flown(climbing, 60).speed < 110.0
  expect flown(Plane { position: Vector {}, heading: pi / 2.0 }, 60).speed > 185.0
}

test "a pull turns toward the canopy, and a push turns away from it more gently" {
  pulled = flown(Plane {}, 30, stick: Stick { pull: 1.0 })
  pushed = flown(Plane {}, 30, stick: Stick { pull: -1.0 })
  rolled = flown(Plane {}, 30, stick: Stick { pull: 1.0, is_rolled: true })
  expect pulled.heading.is_near(-1.7, 0.001)
  expect 0.0 < pushed.heading < 1.0
  expect rolled.heading > 0.0 and rolled.bank == pi
}

fn top_of_climb(take plane: Plane) -> F64 {
  while not plane.is_stalled and plane.position.y > -300.0 { plane.tick(Stick {}) }
  plane.position.y
}

test "it takes a dive's speed to climb a whole upright without stalling" {
  expect top_of_climb(climbing) > -200.0
  expect top_of_climb(Plane { ..climbing, speed: 215.0 }) < -220.0
}

test "a stalled plane drops its nose and flies again" {
  stalled = flown(Plane { ..climbing, position: Vector {}, speed: 49.0 }, 1)
  expect stalled.is_stalled
  expect not flown(stalled, 90).is_stalled
}

// Flies each pull and roll for its number of ticks, and returns the places that the plane passed.
fn fly_safely(moves: [(F64, Bool, Int)]) -> List<Vector> {
  var plane = Plane {}, path = List<Vector>(), ticks_away = 0, ticks_stalled = 0
  for (pull, is_rolled, ticks) in moves {
    for _ in 0..ticks {
      from = plane.position
      plane.tick(Stick { pull, is_rolled })
      path.push(plane.position)
      expect plane.position.x.abs() < 520.0 and -420.0 < plane.position.y < 440.0
      expect 30.0 < plane.speed < 230.0

      // It's the turning back that keeps the plane in, so it never seems to hit a wall.
      expect plane.position.distance_to(from + plane.velocity() / 60.0) < 1.5
      is_away = plane.position.x.abs() > 390.0 or not (-320.0 <= plane.position.y <= 310.0)
      ticks_away = if is_away { ticks_away + 1 } else { 0 }
      ticks_stalled = if plane.is_stalled { ticks_stalled + 1 } else { 0 }
      expect ticks_away < 3 * 60 and ticks_stalled < 90
    }
  }

  path
}

test "no handling of the stick hits the village or leaves the sky" (moves: List<(i8, Bool, u8)>) {
  _ = fly_safely(
    moves.map(((pull, is_rolled, ticks)) => (F64(pull) / 128.0, is_rolled, Int(ticks)))
  )
}

// These three flights were the worst in a search of millions. Random ones don't come near them.
test "the deepest dive pulls out above the village" {
  path = fly_safely([
    (1.0, false, 9), (1.0, true, 5), (0.0, false, 60), (1.0, false, 30), (-1.0, true, 21),
    (1.0, true, 51), (-1.0, true, 8), (0.0, true, 39), (0.0, false, 60), (-1.0, true, 17),
    (0.0, true, 56), (-1.0, true, 12), (1.0, true, 200),
  ])

  expect path.any(place => place.y > 430.0)
}

test "the widest turn stays in the sky" {
  path = fly_safely([
    (1.0, false, 9), (1.0, true, 3), (-1.0, false, 12), (1.0, false, 35), (-1.0, true, 27),
    (1.0, false, 36), (0.0, true, 7), (0.0, false, 5), (1.0, false, 6), (0.0, false, 12),
    (1.0, true, 3), (-1.0, true, 10), (0.0, false, 5), (0.0, true, 29), (-1.0, true, 2),
    (1.0, false, 12), (0.0, true, 59), (-1.0, false, 42), (-1.0, true, 200),
  ])

  expect path.any(place => place.x.abs() > 505.0)
}

test "the highest climb stays in the sky" {
  path = fly_safely([
    (1.0, false, 9), (1.0, true, 3), (1.0, false, 11), (-1.0, false, 4), (0.0, false, 51),
    (-1.0, false, 8), (1.0, false, 116), (0.0, true, 55), (-1.0, true, 56), (1.0, false, 57),
    (1.0, true, 193), (-1.0, false, 29), (-1.0, true, 36), (1.0, true, 3), (0.0, false, 9),
    (0.0, true, 50), (-1.0, true, 11), (1.0, false, 49), (-1.0, true, 200),
  ])

  expect path.any(place => place.y < -395.0)
}

test "the plane can be led to a place on any side of it" {
  target = Vector.polar(F64(each(0..12)) * pi / 6.0, 220.0)
  var plane = Plane { position: Vector {} }
  var nearest = 220.0
  for _ in 0..300 {
    plane.tick(plane.stick_toward(target))
    nearest = min(nearest, plane.position.distance_to(target))
  }

  expect nearest < 5.0
}
