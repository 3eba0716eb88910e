import ./skies { untidy_sky }

fn row(puffs: Int, y: F64) -> List<Vector> { List.filled_by(puffs, at => Vector(F64(at) * 7.0, y)) }

// A stroke of 20 puffs that has been gone over several times.
fn stroke(passes: Int) -> List<Vector> { List.filled(passes, row(20, 0.0)).flat_map(pass => pass) }

fn is_overlooked(stray: [Vector], beside: [Vector]) -> Bool {
  kept = without_dabs(beside + stray)
  expect kept == beside or kept == beside + stray
  kept == beside
}

test "a dab is more than 62 from any other smoke" {
  expect is_overlooked(row(2, 63.0), stroke(5)) and not is_overlooked(row(2, 62.0), stroke(5))
}

test "fifteen puffs are a stroke, however much other smoke there is" {
  expect is_overlooked(row(14, 200.0), stroke(40)) and not is_overlooked(row(15, 200.0), stroke(40))
}

test "dabs side by side are still dabs, but one beside a stray stroke counts with it" {
  expect is_overlooked(row(10, 200.0) + row(7, 220.0), stroke(40))
  expect not is_overlooked(row(2, 200.0) + row(15, 240.0), stroke(40))
}

test "two dabs that meet end to end are still dabs if they were laid at different times" {
  expect without_dabs(row(16, 200.0)[..8] + stroke(40) + row(16, 200.0)[8..]) == stroke(40)
}

test "dabs are overlooked up to just a twentieth of the smoke" {
  expect is_overlooked(row(2, 200.0), row(38, 0.0))
    and not is_overlooked(row(2, 200.0), row(37, 0.0))
}

test "of too many dabs, the outermost are overlooked" {
  (near, far) = (row(1, 100.0), row(2, -250.0))
  expect without_dabs(near + stroke(2) + far) == near + stroke(2)
}

expect without_dabs([]).is_empty() and without_dabs(row(1, 0.0)) == row(1, 0.0)

// README.md's rule on dabs, worked out puff by puff. It shares no code with the game's.
pub fn plainly_without_dabs(smoke: [Vector]) -> List<Vector> {
  puffs = List.filled_by(smoke.size, at => at)
  (run_of, clump_of) = (run_numbers(smoke), clump_numbers(smoke))
  clumps = puffs
    .map(number => puffs.filter(at => clump_of[at] == number))
    .filter(clump => not clump.is_empty())
    .filter(clump => clump.all(at => run_of.count(run => run == run_of[at]) <= 14))

  var total = Vector {}
  for place in smoke { total += place }
  outness = smoke.map(place => length_between(place, total / F64(smoke.size)))

  var left_out = List<Int>()
  for clump in clumps.sorted_by(clump => -clump.map(at => outness[at]).sorted()[0]) {
    if (left_out.size + clump.size) * 20 <= smoke.size { left_out.extend(clump) }
  }

  puffs.filter(at => not left_out.has(at)).map(at => smoke[at])
}

pub fn plain_strokes(smoke: [Vector]) -> List<Vector> {
  run_of = run_numbers(smoke)
  List
    .filled_by(smoke.size, at => at)
    .filter(at => run_of.count(run => run == run_of[at]) >= 15)
    .map(at => smoke[at])
}

pub fn length_between(a: Vector, b: Vector) -> F64 {
  (across, down) = (a.x - b.x, a.y - b.y)
  (across * across + down * down).sqrt()
}

// Each puff gets the number of the first in its run.
fn run_numbers(smoke: [Vector]) -> List<Int> {
  var numbers = List.filled_by(smoke.size, at => at)
  for at in 1..smoke.size {
    if length_between(smoke[at - 1], smoke[at]) <= 25.0 { numbers[at] = numbers[at - 1] }
  }

  numbers
}

// Each puff gets the number of the first in its clump.
fn clump_numbers(smoke: [Vector]) -> List<Int> {
  var numbers = List.filled_by(smoke.size, at => at)
  for later in 0..smoke.size {
    for earlier in 0..later {
      (low, high) = (min(numbers[earlier], numbers[later]), max(numbers[earlier], numbers[later]))
      if low != high and length_between(smoke[earlier], smoke[later]) <= 62.0 {
        numbers = numbers.map(number => if number == high { low } else { number })
      }
    }
  }

  numbers
}

test "the crowd looks past just the puffs that a plain model does" (seed: Int) {
  smoke = untidy_sky(seed)
  expect without_dabs(smoke) == plainly_without_dabs(smoke)
}
