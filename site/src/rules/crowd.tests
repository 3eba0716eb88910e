import random { Rng }
import ./letters { strokes_of }
import ./skies { up_to }
import ./smoke { Puff, Smoke }

fn letter(village: Village, candidate: Candidate) -> List<Vector> {
  dots_of(mascots_of(village)[candidate])
}

// Smoke drawn by hand, with a puff for each #, so that it owes nothing to the game's own letters.
fn sketch(rows: [Str]) -> List<Vector> {
  var smoke = List<Vector>()
  for down, row in rows {
    for across, mark in row.bytes {
      if mark == '#' { smoke.push(Vector(F64(across), F64(down)) * 30.0) }
    }
  }

  smoke
}

fn initial_read(smoke: [Vector], village: Village) -> Text {
  pick = read_sky(smoke, village).pick else return "nothing"
  mascots_of(village)[pick].initial
}

test "a perfect letter gets full marks, and no rival comes close" {
  (village, written) = (Village.all[each(0..3)], each(0..4))
  reading = read_sky(letter(village, written), village)
  expect reading.pick == written and reading.matches[written] == 100
  expect reading.matches.count(percent => percent > 90) == 1
}

test "a letter that's small and off to one side is still read" {
  (village, written) = (Village.all[each(0..3)], each(0..4))
  smoke = letter(village, written).map(dot => dot * 0.6 + Vector(210.0, -60.0))
  expect read_sky(smoke, village).pick == written
}

test "a letter can still be read after half a minute in its village's wind" {
  (village, written) = (Village.all[each(0..3)], each(0..4))
  var smoke = Smoke { puffs: letter(village, written).map(dot => Puff { position: dot, color: 0 }) }
  for tick in 0..1800 { smoke.drift(village.wind, F64(tick) / 60.0) }
  expect read_sky(smoke.places(), village).pick == written
}

test "letters sketched by hand are read as a person would read them" {
  bowl: List<Str> = ["#####.", "#....#", "#....#", "#....#", "#####."]
  expect initial_read(sketch(bowl + ["#", "#", "#", "#"]), :bramble) == "P"
  expect initial_read(sketch(bowl + ["#.#", "#..#", "#...#", "#....#"]), :bramble) == "R"
  expect initial_read(sketch(bowl + bowl[1..]), :bramble) == "B"

  cup: List<Str> = ["#.....#", "#.....#", "#.....#", "#.....#", ".#...#.", "..###.."]
  expect initial_read(sketch(cup[..2] + cup), :puddle) == "U"
  expect initial_read(sketch(cup[4..].reversed() + cup), :puddle) == "O"
}

test "a P written over an R is still an R, however often it's gone over" {
  pig = dots_of(:pig)
  expect initial_read(dots_of(:rabbit) + pig + pig + pig + pig, :bramble) == "R"
}

test "an empty sky says nothing, but the crowd will guess from a single puff" {
  expect read_sky([], :puddle) == Reading { matches: [0, 0, 0, 0], pick: none }
  expect read_sky([Vector(480.0, 0.0)], :puddle).pick is not none
}

test "a puff that's as like an H as an M is read as H, which is first on the ballot paper" {
  expect read_sky([Vector(0.0, 0.0)], :bluster) == Reading { matches: [7, 6, 7, 0], pick: 0 }
}

test "filling the sky with smoke is no way to write a letter" (village: Village) {
  fog = sketch(List.filled(15, "############"[..]))
  expect read_sky(fog, village).matches.all(percent => percent < 60)
}

const take_off_puff = Vector(-340.0, -160.0)

fn shrunk(dots: [Vector], size: F64) -> List<Vector> { dots.map(dot => dot * size) }

test "one stray puff doesn't change what a plain letter says" {
  (village, written, dots) = each(
    (Village.bramble, 0, shrunk(dots_of(:fox), 0.7)),
    (Village.bluster, 3, dots_of(:koala).map(dot => dot + Vector(60.0, 0.0))),
    (Village.puddle, 0, shrunk(dots_of(:cow), 0.8)),
  )

  reading = read_sky(dots + [take_off_puff], village)
  expect reading.matches[written] >= 90
  expect reading.pick == written
}

test "nor does a puff that's too near the letter to be looked past" {
  (village, initial, dots, puff) = each(
    (Village.puddle, "O", shrunk(dots_of(:owl), 0.8), Vector(200.0, 40.0)),
    (Village.bramble, "B", shrunk(dots_of(:badger), 0.7), Vector(-100.0, 210.0)),
    (Village.bluster, "N", shrunk(dots_of(:narwhal), 0.7), Vector(170.0, -170.0)),
  )

  expect puff.distance_to_nearest(dots) < 62.0
  expect initial_read(dots + [puff], village) == initial
}

test "beside a stray puff, an R is an R until its leg is scrubbed" {
  places = shrunk(dots_of(:rabbit), 0.7) + [take_off_puff]
  var smoke = Smoke { puffs: places.map(place => Puff { position: place, color: 0 }) }
  expect initial_read(smoke.places(), :bramble) == "R"
  for step in 0..=10 {
    smoke.scrub(Vector(-5.0, 48.0).toward(Vector(91.0, 154.0), F64(step) / 10.0), Vector {})
  }

  expect initial_read(smoke.places(), :bramble) == "P"
}

expect read_sky([Vector(1.0, 2.0)], :puddle).pick is not none

// A letter as a player might fly it: wobbly, off the middle, and 65% to 105% of the guide's size.
fn rough_letter(village: Village, written: Candidate, passes: Int, edit rng: Rng) -> List<Vector> {
  (size, middle) = (0.65 + 0.4 * rng.float(), up_to(edit rng, 60.0, 60.0))
  var smoke = Smoke {}
  for stroke in strokes_of(mascots_of(village)[written]) {
    for _ in 0..passes {
      phase = rng.float() * 6.3
      for at, dot in stroke {
        smoke.write_to(middle + dot * size + Vector.polar(phase + F64(at) * 0.3, 9.0), 0)
      }

      smoke.end_stroke()
    }
  }

  smoke.places()
}

// A straight row of puffs, anywhere in the sky that's well clear of a letter.
fn stray_row(puffs: Int, clear_of: [Vector], edit rng: Rng) -> List<Vector> {
  loop {
    (start, step) = (up_to(edit rng, 390.0, 310.0), Vector.polar(rng.float() * 6.3, 7.0))
    row = List.filled_by(puffs, at => start + step * F64(at))
    if row.all(place => place.distance_to_nearest(clear_of) > 70.0) { return row }
  }
}

test "up to three dabs, in all a twentieth of the smoke, cost a letter one to ten points" (
  village: Village,
  written: Candidate,
  seed: Int,
) {
  var rng = random.new(seed)
  clean = rough_letter(village, written, 1 + rng.below(4), edit rng)
  dabs = 1 + rng.below(3)
  most_puffs = min(14, clean.size / 19 / dabs)
  var smoke = clean
  for _ in 0..dabs {
    puffs = if rng.chance(0.5) { most_puffs } else { 1 + rng.below(most_puffs) }
    dab = stray_row(puffs, clean, edit rng)
    (earlier, later) = if rng.chance(0.5) { (dab, smoke) } else { (smoke, dab) }

    // A row that carries on from the end of another makes a stroke, and not two dabs.
    if earlier[earlier.size - 1].distance_to(later[0]) > 25.0 { smoke = earlier + later }
  }

  (before, after) = (read_sky(clean, village), read_sky(smoke, village))
  expect before.pick == written and after.pick == written
  expect 1 <= before.matches[written] - after.matches[written] <= 10
}

test "a speck of up to four puffs, near a letter or far from it, costs ten points at most" (
  village: Village,
  written: Candidate,
  seed: Int,
) {
  var rng = random.new(seed)
  clean = rough_letter(village, written, 1 + rng.below(4), edit rng)
  start = clean[rng.below(clean.size)] + Vector.polar(rng.float() * 6.3, rng.float() * 100.0)
  step = Vector.polar(rng.float() * 6.3, 7.0)
  speck = List.filled_by(1 + rng.below(4), at => start + step * F64(at))

  // Puffs that carry on from the end of a stroke are part of that stroke, and not a speck.
  is_at_end = clean[clean.size - 1].distance_to(start) <= 25.0
  if is_at_end { return }

  (before, after) = (read_sky(clean, village), read_sky(clean + speck, village))
  expect after.pick == written
  expect before.matches[written] - after.matches[written] <= 10
}

test "four puffs just after the end of a stroke can cost 35 points, or more and the letter" {
  (seed, was, becomes, initial) = each((716, 96, 61, "N"), (617, 96, 53, "K"))
  var rng = random.new(seed)
  clean = rough_letter(:bluster, 1, 1, edit rng)
  step = Vector.polar(rng.float() * 6.3, 7.0)
  smoke = clean + List.filled_by(4, at => clean[clean.size - 1] + step * (3.5 + F64(at)))
  expect read_sky(clean, :bluster).matches[1] == was and initial_read(clean, :bluster) == "N"
  expect read_sky(smoke, :bluster).matches[1] == becomes
  expect initial_read(smoke, :bluster) == initial
}

test "very rarely, a near speck makes a rough F a P" {
  var rng = random.new(6133)
  clean = rough_letter(:bramble, 0, 1, edit rng)
  start = clean[rng.below(clean.size)] + Vector.polar(rng.float() * 6.3, 40.0 + rng.float() * 22.0)
  step = Vector.polar(rng.float() * 6.3, 7.0)
  speck = List.filled_by(4, at => start + step * F64(at))
  expect read_sky(clean, :bramble).matches[0] == 91 and initial_read(clean, :bramble) == "F"
  expect initial_read(clean + speck, :bramble) == "P"
}

test "a whole stray stroke is worth scrubbing, however often the letter was gone over" (
  village: Village,
  written: Candidate,
  seed: Int,
) {
  var rng = random.new(seed)
  clean = rough_letter(village, written, 1 + rng.below(8), edit rng)
  smoke = clean + stray_row(26, clean, edit rng)
  expect read_sky(clean, village).matches[written] - read_sky(smoke, village).matches[written] > 5
}

test "dabs where a rival's stroke would go don't make it that letter" {
  in_the_gap = [Vector(178.0, -80.0), Vector(190.0, 0.0), Vector(178.0, 80.0)]
  expect initial_read(dots_of(:cow) + in_the_gap, :puddle) == "C"
  on_the_bowl = [Vector(152.0, -150.0), Vector(155.0, -80.0), Vector(120.0, -28.0)]
  expect initial_read(dots_of(:fox) + on_the_bowl, :bramble) == "F"
}
