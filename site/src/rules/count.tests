fn sample_count() -> Count {
  boxes: List<BallotBox> = [
    BallotBox { votes: [9, 2, 3, 4] },
    BallotBox { votes: [1, 20, 0, 5] },
    BallotBox { votes: [0, 0, 0, 0] },
    BallotBox { votes: [2, 1, 30, 1] },
    BallotBox { votes: [3, 3, 3, 40] },
  ]

  Count(boxes, 25)
}

fn run(edit count: Count, ticks: Int) {
  for _ in 0..ticks { count.tick() }
}

test "a box is counted on the tick that it's due, and not before" {
  var count = sample_count()
  expect count.seconds_left() == 85 and count.seconds_to_next_box() == 15
  run(edit count, 899)
  expect count.tally == [9, 2, 3, 4] and count.leader() == 0
  count.tick()
  expect count.tally == [10, 22, 3, 9] and count.leader() == 1
}

test "the last box leaves the stated time, and then the clock stops at zero" {
  var count = sample_count()
  while count.opened < 5 { count.tick() }
  expect count.ticks_left() == 1500 and count.seconds_to_next_box() is none
  run(edit count, 1499)
  expect not count.is_over()
  run(edit count, 100)
  expect count.is_over() and count.seconds_left() == 0
  expect count.tally == [15, 26, 36, 50]
}
