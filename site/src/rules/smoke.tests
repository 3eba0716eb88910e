fn write(edit smoke: Smoke, from: Vector, to: Vector) {
  smoke.write_to(from, 0)
  smoke.write_to(to, 0)
  smoke.end_stroke()
}

// How far an upright line has been bent out of true, after some time in the wind.
fn bend_after(seconds: Int, wind: F64) -> F64 {
  var smoke = Smoke {}
  write(edit smoke, Vector(0.0, -220.0), Vector(0.0, 220.0))
  for tick in 0..seconds * 60 { smoke.drift(wind, F64(tick) / 60.0) }
  across = smoke.places().map(place => place.x).sorted()
  across[across.size - 1] - across[0]
}

test "two strokes aren't joined up" {
  var smoke = Smoke {}
  write(edit smoke, Vector(0.0, 0.0), Vector(22.0, 0.0))
  write(edit smoke, Vector(100.0, 0.0), Vector(115.0, 0.0))
  expect smoke.places().map(place => place.x.round()) == [7.0, 14.0, 21.0, 107.0, 114.0]
}

test "wind bends an old line, and hardly touches a new one" {
  expect bend_after(2, 1.0) < 0.5
  expect bend_after(40, 1.0) > 35.0
  expect bend_after(40, 0.0) == 0.0
}

test "the wash cuts a gap as wide as its reach, and the wisps soon fade" {
  var smoke = Smoke {}
  write(edit smoke, Vector(0.0, 0.0), Vector(120.0, 0.0))
  smoke.scrub(Vector(63.0, 0.0), Vector {})
  expect smoke.places().map(place => place.x.round()) == [7.0, 14.0, 112.0, 119.0]
  expect smoke.wisps.size == 13
  for _ in 0..40 { smoke.fade_wisps() }
  expect smoke.wisps.is_empty() and smoke.puffs.size == 4
}

test "a line thins away from where it leaves the writing area" {
  var smoke = Smoke {}
  write(edit smoke, Vector(340.0, 0.0), Vector(380.0, 0.0))
  smoke.thin_outside_area()
  expect smoke.places().map(place => place.x.round()) == [347.0, 354.0]
  expect smoke.wisps.map(wisp => wisp.position.x.round()) == [361.0, 368.0, 375.0]
}

test "wind carries an upright line downwind, and no puff much faster than it blows" {
  (wind, seconds_flown) = (each(0.6, -1.2, 2.0), each(0.0, 45.0, 89.0))
  line = List.filled_by(86, at => Vector(100.0, F64(at) * 7.0 - 300.0))
  var smoke = Smoke { puffs: line.map(place => Puff { position: place, color: 0, age: 12.0 }) }
  for _ in 0..60 { smoke.drift(wind, seconds_flown) }

  var carried = 0.0
  for at, place in smoke.places() {
    expect place.distance_to(line[at]) < 1.3 * wind.abs()
    carried += (place.x - line[at].x) / F64(line.size)
  }

  expect carried.is_near(0.45 * wind, 0.02)
}
