// Untidy skies, on which the crowd's reading is compared with plain models of it.
import random { Rng }
import ./letters { strokes_of }
import ./vector { Vector }
import ./villages { Mascot }

fn between(low: F64, high: F64, edit rng: Rng) -> F64 { low + (high - low) * rng.float() }

pub fn up_to(edit rng: Rng, across: F64, down: F64) -> Vector {
  Vector((rng.float() * 2.0 - 1.0) * across, (rng.float() * 2.0 - 1.0) * down)
}

// A letter whose strokes may be missing or gone over. Half are on the guide, and the rest are moved
// and squashed, some until they're too small to read.
fn untidy_strokes(edit rng: Rng) -> List<List<Vector>> {
  (middle, across, down) = if rng.chance(0.5) {
    (Vector {}, 1.0, 1.0)
  } else {
    (up_to(edit rng, 100.0, 60.0), between(0.2, 1.1, edit rng), between(0.2, 1.1, edit rng))
  }

  var strokes = List<List<Vector>>()
  for stroke in strokes_of(Mascot.all[rng.below(Mascot.all.size)]) {
    for _ in 0..rng.below(6) {
      start = middle + up_to(edit rng, 25.0, 25.0)
      strokes.push(stroke.map(dot => start + Vector(dot.x * across, dot.y * down)))
    }
  }

  strokes
}

// These lie on both sides of each limit: a dab's length, a run's gap, and a twentieth of the smoke.
fn stray_rows(edit rng: Rng) -> List<List<Vector>> {
  var rows = List<List<Vector>>(), start = Vector {}
  for _ in 0..rng.below(12) {
    start = if rng.chance(0.4) {
      start + up_to(edit rng, 70.0, 70.0)
    } else {
      up_to(edit rng, 360.0, 300.0)
    }

    spacing = if rng.chance(0.7) { 7.0 } else { between(23.0, 27.0, edit rng) }
    step = Vector.polar(between(0.0, 6.3, edit rng), spacing)
    puffs = if rng.chance(0.6) { rng.between(1, 4) } else { rng.between(12, 16) }
    rows.push(List.filled_by(puffs, at => start + step * F64(at)))
  }

  rows
}

pub fn untidy_sky(seed: Int) -> List<Vector> {
  var rng = random.new(seed)
  var lines = untidy_strokes(edit rng) + stray_rows(edit rng)
  rng.shuffle(edit lines)
  lines.flat_map(line => line)
}
