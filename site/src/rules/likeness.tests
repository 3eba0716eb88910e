// README.md's formula for a match, worked out plainly. It shares no code with the game's.
import ./dabs { length_between, plain_strokes, plainly_without_dabs }
import ./letters { dots_of }
import ./skies { untidy_sky }
import ./villages { Mascot }

fn square_of(place: Vector) -> (F64, F64) { ((place.x / 14.0).floor(), (place.y / 14.0).floor()) }

fn latest_in_each_square(smoke: [Vector]) -> List<Vector> {
  squares = smoke.map(square_of)
  var latest = List<Vector>()
  for at, place in smoke {
    if not squares[at + 1..].has(squares[at]) { latest.push(place) }
  }

  latest
}

fn credit_at(length: F64) -> F64 {
  if length <= 18.0 { 1.0 } else if length >= 62.0 { 0.0 } else { 1.0 - (length - 18.0) / 44.0 }
}

fn share_on(places: [Vector], others: [Vector]) -> F64 {
  var share = 0.0
  for place in places {
    best = others.map(other => credit_at(length_between(place, other))).max() else 0.0
    share += best / F64(places.size)
  }

  share
}

// Fits the smoke to the letter in one direction, going by a part of it.
fn stretched(smoke: [F64], part: [F64], letter: [F64]) -> List<F64> {
  (from, to) = (part.sorted(), letter.sorted())
  (from_span, to_span) = (from[from.size - 1] - from[0], to[to.size - 1] - to[0])
  stretch = min(to_span / from_span, 1.0 / 0.45)
  smoke.map(at => to[0] + to_span / 2.0 + (at - from[0] - from_span / 2.0) * stretch)
}

// This isn't rounded.
fn plain_match(smoke: [Vector], letter: [Vector]) -> F64 {
  if smoke.is_empty() { return 0.0 }
  writing = plainly_without_dabs(smoke)
  in_place = latest_in_each_square(writing)
  var percent = 100.0 * share_on(letter, in_place) * share_on(in_place, letter)
  for part in [in_place, latest_in_each_square(plain_strokes(writing))] {
    if part.is_empty() { continue }
    across = stretched(in_place.map(at => at.x), part.map(at => at.x), letter.map(at => at.x))
    down = stretched(in_place.map(at => at.y), part.map(at => at.y), letter.map(at => at.y))
    moved = List.filled_by(in_place.size, at => Vector(across[at], down[at]))
    percent = max(percent, 100.0 * share_on(letter, moved) * share_on(moved, letter))
  }

  if writing == smoke { percent } else { max(0.0, percent - 1.0) }
}

test "a match is the plain formula's, to the nearest whole percent" (mascot: Mascot, seed: Int) {
  (smoke, letter) = (untidy_sky(seed), dots_of(mascot))
  expect F64(likeness(smoke, letter)).is_near(plain_match(smoke, letter), 0.500001)
}

const corners: List<Vector> = [
  Vector(0.0, 0.0), Vector(400.0, 0.0), Vector(0.0, 400.0), Vector(400.0, 400.0),
]

test "matches with a letter of four dots are as worked out by hand" {
  expect likeness(corners, corners) == 100
  expect likeness(corners[..3], corners) == 75
  expect likeness(corners + [Vector(200.0, 200.0)], corners) == 80
  expect likeness(corners[..3] + [Vector(200.0, 200.0)], corners) == 56  // This is 3/4 of 3/4.

  // A fifth puff has full credit at 18 from the letter, half at 40, and none at 62.
  expect [18.0, 40.0, 62.0].map(x => likeness(corners + [Vector(x, 0.0)], corners)) == [100, 90, 80]

  // A quarter-size letter is stretched only to 222, which leaves each corner 126 short.
  expect likeness(corners.map(dot => dot * 0.45 + Vector(110.0, 110.0)), corners) == 100
  expect likeness(corners.map(dot => dot * 0.25 + Vector(150.0, 150.0)), corners) == 0
}
