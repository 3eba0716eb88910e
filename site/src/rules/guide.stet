// Compares the sky with the letter that's wanted, to find what's left to write and to scrub.
import ./vector { Vector }

// Smoke further than this from the letter doesn't belong to it.
const stray_distance = 40.0

// A dot of the letter counts as written if there's smoke this near it.
const written_distance = 30.0

// Places further apart than this aren't part of the same run.
const widest_gap = 25.0

pub fn runs_to_scrub(smoke: [Vector], letter: [Vector]) -> List<List<Vector>> {
  runs_of(smoke.filter(place => place.distance_to_nearest(letter) > stray_distance))
}

pub fn runs_to_write(smoke: [Vector], strokes: [List<Vector>]) -> List<List<Vector>> {
  strokes.flat_map(stroke => {
    runs_of(stroke.filter(dot => dot.distance_to_nearest(smoke) > written_distance))
  })
}

pub fn runs_of(places: [Vector]) -> List<List<Vector>> {
  var runs = List<List<Vector>>()
  for at, place in places {
    if at == 0 or places[at - 1].distance_to(place) > widest_gap { runs.push([]) }
    runs[runs.size - 1].push(place)
  }

  runs
}
