import ./letters { dots_of, strokes_of }

fn is_just_the_leg(runs: [List<Vector>]) -> Bool {
  runs.size == 1 and runs[0].size > 15 and runs[0].all(place => place.y > 0.0 and place.x > -70.0)
}

test "to make an R into a P, scrub its leg and write nothing" {
  expect is_just_the_leg(runs_to_scrub(dots_of(:rabbit), dots_of(:pig)))
  expect runs_to_write(dots_of(:rabbit), strokes_of(:pig)).is_empty()
}

test "to make a P into an R, write the leg and scrub nothing" {
  expect is_just_the_leg(runs_to_write(dots_of(:pig), strokes_of(:rabbit)))
  expect runs_to_scrub(dots_of(:pig), dots_of(:rabbit)).is_empty()
}

expect runs_to_write([], strokes_of(:hen)) == strokes_of(:hen)

test "scrubbing at each cross clears a stray line of any length" {
  line = List.filled_by(each(1..=30), at => Vector(F64(at) * 7.0, 0.0))
  expect line.all(puff => puff.distance_to_nearest(crosses_on(line)) <= 46.0)
}
