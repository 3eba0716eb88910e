// The specks of stray smoke that the crowd looks past.
import ./runs { runs_of }
import ./vector { Vector }

// Any longer run of puffs is a stroke. The guide's shortest takes 24.
const longest_dab = 14

// Runs this near each other are in one clump, which counts or is looked past as a whole.
const gap = 62.0

// `has` would miss a place that isn't a number.
spec fn is_among(place: Vector, places: [Vector]) -> Bool {
  any other in places { identical(other, place) }
}

spec fn is_clear_of(run: [Vector], others: [Vector]) -> Bool {
  every place in run {
    every other in others { place.distance_to(other) > 62.0 }
  }
}

// Whether a run is short, and well clear of every run that isn't among the chosen.
spec fn is_dab(dab: Int, chosen: Set<Int>, runs: [List<Vector>]) -> Bool {
  run = runs.get(dab) else return false
  run.size <= 14 and every at, other in runs { chosen.has(at) or is_clear_of(run, other) }
}

spec fn are_dabs(chosen: Set<Int>, runs: [List<Vector>]) -> Bool {
  every dab in chosen { is_dab(dab, chosen, runs) }
}

// Where there are too many dabs to look past, the outermost go first, since they're the ones that
// would most distort the letter.
pub fn without_dabs(smoke: [Vector]) -> List<Vector> {
  // The crowd never looks past more than a twentieth of the smoke.
  claim 0 <= (smoke.size - result.size) * 20 <= smoke.size

  // It reads no puff that isn't in the sky, and none twice.
  claim every place: Vector {
    result.count(puff => identical(puff, place)) <= smoke.count(puff => identical(puff, place))
  }

  // It reads all of every run, unless that's a dab, and is well clear of all that it does read.
  claim every run in runs_of(smoke) {
    is_read = every place in run { is_among(place, result) }
    is_read or (run.size <= 14 and is_clear_of(run, result))
  }

  (runs, middle, most_puffs) = (runs_of(smoke), middle_of(smoke), smoke.size / 20)
  var clumps = List<Set<Int>>()
  for first in 0..runs.size {
    invariant every clump in clumps { are_dabs(clump, runs) }

    if clump_of_dabs(first, runs, most_puffs) is some(clump) { clumps.push(clump) }
  }

  clumps.sort_by(clump => -middle.distance_to_nearest(clump.keys().flat_map(at => runs[at])))
  var overlooked = Set<Int>()
  for clump in clumps {
    invariant are_dabs(overlooked, runs)
    invariant overlooked.is_empty()
      or smoke.size - puffs_except(overlooked, runs).size <= most_puffs

    with_clump = overlooked.union(clump)
    prove are_dabs(clump, runs)
    prove every dab in overlooked { is_dab(dab, with_clump, runs) }
    prove every dab in clump { is_dab(dab, with_clump, runs) }
    prove are_dabs(with_clump, runs)
    if smoke.size - puffs_except(with_clump, runs).size <= most_puffs { overlooked = with_clump }
  }

  puffs_except(overlooked, runs)
}

// The puffs of all the runs that are too long to be dabs.
pub fn strokes_in(smoke: [Vector]) -> List<Vector> {
  runs_of(smoke).filter(run => run.size > longest_dab).flat_map(run => run)
}

fn puffs_except(overlooked: Set<Int>, runs: [List<Vector>]) -> List<Vector> {
  spec all = runs.flat_map(run => run)
  claim result.size <= all.size and if overlooked.is_empty() { result.size == all.size }
  claim every place: Vector {
    result.count(puff => identical(puff, place)) <= all.count(puff => identical(puff, place))
  }

  claim every at, run in runs {
    overlooked.has(at) or every place in run { is_among(place, result) }
  }

  claim if are_dabs(overlooked, runs) {
    every dab in overlooked { is_clear_of(runs[dab], result) }
  }

  var kept = List<Vector>()
  for at, run in runs {
    if not overlooked.has(at) { kept.extend(run) }
  }

  kept
}

// The positions of the runs in the clump that a run is in. This is none if the clump has a stroke
// or too many puffs, or if it has an earlier run, so that no clump is found twice.
fn clump_of_dabs(first: Int, runs: [List<Vector>], most_puffs: Int) -> Set<Int>? {
  claim if result is some(clump) { are_dabs(clump, runs) }

  var puffs = 0, found = Set.of([first]), waiting: List<Int> = [first]
  while waiting.pop() is some(next) {
    invariant every dab in found { waiting.has(dab) or is_dab(dab, found, runs) }

    run = runs[next]
    puffs += run.size
    if run.size > longest_dab or puffs > most_puffs { return none }
    for at, other in runs {
      invariant every dab in found { dab == next or waiting.has(dab) or is_dab(dab, found, runs) }
      invariant every passed in 0..at { found.has(passed) or is_clear_of(run, runs[passed]) }

      if found.has(at) or run.all(place => place.distance_to_nearest(other) > gap) { continue }
      if at < first { return none }
      found.add(at)
      waiting.push(at)
    }
  }

  found
}

fn middle_of(places: [Vector]) -> Vector {
  var middle = Vector {}
  for place in places { middle += place / F64(places.size) }
  middle
}
