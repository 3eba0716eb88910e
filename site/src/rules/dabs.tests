fn row(puffs: Int, y: F64) -> List<Vector> { List.filled_by(puffs, at => Vector(F64(at) * 7.0, y)) }

// A stroke of 20 puffs that has been gone over several times.
fn stroke(passes: Int) -> List<Vector> { List.filled(passes, row(20, 0.0)).flat_map(pass => pass) }

fn is_overlooked(stray: [Vector], beside: [Vector]) -> Bool {
  kept = without_dabs(beside + stray)
  expect kept == beside or kept == beside + stray
  kept == beside
}

test "a dab is more than 62 from any other smoke" {
  expect is_overlooked(row(2, 63.0), stroke(5)) and not is_overlooked(row(2, 62.0), stroke(5))
}

test "fifteen puffs are a stroke, however much other smoke there is" {
  expect is_overlooked(row(14, 200.0), stroke(40)) and not is_overlooked(row(15, 200.0), stroke(40))
}

test "dabs side by side are still dabs, but one beside a stray stroke counts with it" {
  expect is_overlooked(row(10, 200.0) + row(7, 220.0), stroke(40))
  expect not is_overlooked(row(2, 200.0) + row(15, 240.0), stroke(40))
}

test "two dabs that meet end to end are still dabs if they were laid at different times" {
  expect without_dabs(row(16, 200.0)[..8] + stroke(40) + row(16, 200.0)[8..]) == stroke(40)
}

test "dabs are overlooked up to just a twentieth of the smoke" {
  expect is_overlooked(row(2, 200.0), row(38, 0.0))
    and not is_overlooked(row(2, 200.0), row(37, 0.0))
}

test "of too many dabs, the outermost are overlooked" {
  (near, far) = (row(1, 100.0), row(2, -250.0))
  expect without_dabs(near + stroke(2) + far) == near + stroke(2)
}

expect without_dabs([]).is_empty() and without_dabs(row(1, 0.0)) == row(1, 0.0)
