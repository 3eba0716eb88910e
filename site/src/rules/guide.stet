// Compares the sky with the letter that's wanted, to find what's left to write and to scrub.
import ./runs { runs_of }
import ./vector { Vector }

// Smoke further than this from the letter doesn't belong to it.
const stray_distance = 40.0

// A dot of the letter counts as written if there's smoke this near it.
const written_distance = 30.0

pub fn runs_to_scrub(smoke: [Vector], letter: [Vector]) -> List<List<Vector>> {
  runs_of(smoke.filter(place => place.distance_to_nearest(letter) > stray_distance))
}

// The puffs of a run that get a cross.
pub fn crosses_on(run: [Vector]) -> List<Vector> {
  // No smoke that's to be scrubbed goes unmarked.
  claim result.is_empty() == run.is_empty()

  var crosses = List<Vector>()
  for at in 0..run.size by 5 { crosses.push(run[at]) }
  crosses
}

pub fn runs_to_write(smoke: [Vector], strokes: [List<Vector>]) -> List<List<Vector>> {
  strokes.flat_map(stroke => {
    runs_of(stroke.filter(dot => dot.distance_to_nearest(smoke) > written_distance))
  })
}
