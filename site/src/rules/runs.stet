// Cuts a row of places into runs. The crowd finds dabs by these, and the guide finds its hints.
import ./vector { Vector }

// Places further apart than this aren't part of the same run.
const widest_gap = 25.0

spec fn is_gap(from: Vector, to: Vector) -> Bool { from.distance_to(to) > 25.0 }

spec fn is_run(places: [Vector]) -> Bool {
  places.size > 0 and every at in 1..places.size { not is_gap(places[at - 1], places[at]) }
}

spec fn has_gap_between(earlier: [Vector], later: [Vector]) -> Bool {
  earlier.size > 0 and later.size > 0 and is_gap(earlier[earlier.size - 1], later[0])
}

pub fn runs_of(places: [Vector]) -> List<List<Vector>> {
  // The runs are just the places, in order, cut wherever two in a row are more than 25 apart.
  claim identical(result.flat_map(run => run), places)
  claim every run in result { is_run(run) }
  claim every at in 1..result.size { has_gap_between(result[at - 1], result[at]) }

  var runs = List<List<Vector>>(), start = 0
  for at, place in places {
    invariant 0 <= start <= at and (start == at or at < places.size)
    invariant identical(runs.flat_map(run => run), places[..start])
    invariant at == places.size or is_run(places[start..at + 1])
    invariant at == places.size
      or runs.size == 0
      or has_gap_between(runs[runs.size - 1], places[start..])

    if at + 1 == places.size or place.distance_to(places[at + 1]) > widest_gap {
      runs.push(places[start..at + 1])
      start = at + 1
    }
  }

  runs
}
