// The specks of stray smoke that the crowd looks past.
import ./guide { runs_of }
import ./vector { Vector }

// Any longer run of puffs is a stroke. The guide's shortest takes 24.
const longest_dab = 14

// Runs this near each other are in one clump, which counts or is looked past as a whole.
const gap = 62.0

// Where there are too many dabs to look past, the outermost go first, since they're the ones that
// would most distort the letter.
pub fn without_dabs(smoke: [Vector]) -> List<Vector> {
  // The crowd never looks past more than a twentieth of the smoke.
  claim 0 <= (smoke.size - result.size) * 20 <= smoke.size

  (runs, middle, most_puffs) = (runs_of(smoke), middle_of(smoke), smoke.size / 20)
  var clumps = List<List<Vector>>()
  for first in 0..runs.size {
    if clump_of_dabs(first, runs, most_puffs) is some(clump) { clumps.push(clump) }
  }

  var kept = smoke.list()
  for clump in clumps.sorted_by(clump => -middle.distance_to_nearest(clump)) {
    rest = kept.filter(place => not clump.has(place))
    if smoke.size - rest.size <= most_puffs { kept = rest }
  }

  kept
}

// The puffs of the clump that a run is in. This is none if the clump has a stroke or too many
// puffs, or if it has an earlier run, so that no clump is found twice.
fn clump_of_dabs(first: Int, runs: [List<Vector>], most_puffs: Int) -> List<Vector>? {
  var puffs = List<Vector>(), found = Set.of([first]), waiting: List<Int> = [first]
  while waiting.pop() is some(next) {
    run = runs[next]
    if run.size > longest_dab or puffs.size + run.size > most_puffs { return none }
    puffs.extend(run)
    for at, other in runs {
      if found.has(at) or run.all(place => place.distance_to_nearest(other) > gap) { continue }
      if at < first { return none }
      found.add(at)
      waiting.push(at)
    }
  }

  puffs
}

fn middle_of(places: [Vector]) -> Vector {
  var middle = Vector {}
  for place in places { middle += place / F64(places.size) }
  middle
}
