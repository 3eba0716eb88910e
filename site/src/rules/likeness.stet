// How much some smoke looks like a letter.
import ./dabs { strokes_in, without_dabs }
import ./vector { Vector }

pub type Percent = Int where 0 <= it <= 100

// Smoke this near a stroke is on it, and its credit runs out at the second distance.
const on_stroke = 18.0
const off_stroke = 62.0

const patch_size = 14.0

// A letter smaller than this share of the guide is too small to make out from the ground.
const smallest_letter = 0.45

// Dabs take a point from every letter alike, so they favor none.
pub fn likeness(smoke: [Vector], letter: [Vector]) -> Percent {
  claim result
    == if smoke.is_empty() {
      0
    } else {
      penalty = if without_dabs(smoke).size == smoke.size { 0 } else { 1 }
      max(0, likeness_of_shape(without_dabs(smoke), letter) - penalty)
    }

  if smoke.is_empty() { return 0 }
  writing = without_dabs(smoke)
  percent = likeness_of_shape(writing, letter)
  if writing.size < smoke.size and percent > 0 { percent - 1 } else { percent }
}

// The crowd looks where the letter ought to be, and also wherever the smoke really is, so a letter
// that has drifted, or was written small, can still be read.
fn likeness_of_shape(smoke: [Vector], letter: [Vector]) -> Percent {
  patches = patches_of(smoke)
  var best = max(overlap(patches, letter), overlap(fitted(patches, patches, letter), letter))

  // One speck that sticks out would squash the whole letter, so the strokes get a try at the box.
  strokes = strokes_in(smoke)
  if 0 < strokes.size < smoke.size {
    best = max(best, overlap(fitted(patches, patches_of(strokes), letter), letter))
  }

  (best * 100.0).round().to_int_clamped(0, 100)
}

// Each smoky patch of sky counts once, so going over a stroke again can't outweigh a stray one.
fn patches_of(smoke: [Vector]) -> List<Vector> {
  var patches = Map<(Int, Int), Vector>()
  for place in smoke {
    patches[(patch_index(place.x), patch_index(place.y))] = place
  }

  patches.values()
}

fn patch_index(coordinate: F64) -> Int { (coordinate / patch_size).floor().to_int_clamped() }

// This is 1 if all of the letter has smoke on it, and all of the smoke is on the letter.
fn overlap(smoke: [Vector], letter: [Vector]) -> F64 {
  share_near(letter, smoke) * share_near(smoke, letter)
}

fn share_near(places: [Vector], others: [Vector]) -> F64 {
  var credit = 0.0
  for place in places {
    distance = place.distance_to_nearest(others)
    credit += ((off_stroke - distance) / (off_stroke - on_stroke)).clamp(0.0, 1.0)
  }

  credit / F64(places.size)
}

// The smoke, moved and stretched so that a part of it fills the same box as the letter.
fn fitted(smoke: [Vector], part: [Vector], letter: [Vector]) -> List<Vector> {
  (from, to) = (bounds_of(part), bounds_of(letter))
  wider = to.size.x / max(from.size.x, to.size.x * smallest_letter)
  taller = to.size.y / max(from.size.y, to.size.y * smallest_letter)
  smoke.map(place => {
    offset = place - from.middle
    to.middle + Vector(offset.x * wider, offset.y * taller)
  })
}

data Bounds { middle: Vector, size: Vector }

fn bounds_of(places: [Vector]) -> Bounds {
  var low = places[0], high = places[0]
  for place in places {
    low = Vector(min(low.x, place.x), min(low.y, place.y))
    high = Vector(max(high.x, place.x), max(high.y, place.y))
  }

  Bounds { middle: low.toward(high, 0.5), size: high - low }
}
