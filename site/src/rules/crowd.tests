import ./smoke { Puff, Smoke }

fn letter(village: Village, candidate: Candidate) -> List<Vector> {
  dots_of(mascots_of(village)[candidate])
}

// Smoke drawn by hand, with a puff for each #, so that it owes nothing to the game's own letters.
fn sketch(rows: [Str]) -> List<Vector> {
  var smoke = List<Vector>()
  for down, row in rows {
    for across, mark in row.bytes {
      if mark == '#' { smoke.push(Vector(F64(across), F64(down)) * 30.0) }
    }
  }

  smoke
}

fn initial_read(smoke: [Vector], village: Village) -> Text {
  pick = read_sky(smoke, village).pick else return "nothing"
  mascots_of(village)[pick].initial
}

test "a perfect letter gets full marks, and no rival comes close" {
  (village, written) = (Village.all[each(0..3)], each(0..4))
  reading = read_sky(letter(village, written), village)
  expect reading.pick == written and reading.matches[written] == 100
  expect reading.matches.count(percent => percent > 90) == 1
}

test "a letter that's small and off to one side is still read" {
  (village, written) = (Village.all[each(0..3)], each(0..4))
  smoke = letter(village, written).map(dot => dot * 0.6 + Vector(210.0, -60.0))
  expect read_sky(smoke, village).pick == written
}

test "a letter can still be read after half a minute in its village's wind" {
  (village, written) = (Village.all[each(0..3)], each(0..4))
  var smoke = Smoke { puffs: letter(village, written).map(dot => Puff { position: dot, color: 0 }) }
  for tick in 0..1800 { smoke.drift(village.wind, F64(tick) / 60.0) }
  expect read_sky(smoke.places(), village).pick == written
}

test "letters sketched by hand are read as a person would read them" {
  bowl: List<Str> = ["#####.", "#....#", "#....#", "#....#", "#####."]
  expect initial_read(sketch(bowl + ["#", "#", "#", "#"]), :bramble) == "P"
  expect initial_read(sketch(bowl + ["#.#", "#..#", "#...#", "#....#"]), :bramble) == "R"
  expect initial_read(sketch(bowl + bowl[1..]), :bramble) == "B"

  cup: List<Str> = ["#.....#", "#.....#", "#.....#", "#.....#", ".#...#.", "..###.."]
  expect initial_read(sketch(cup[..2] + cup), :puddle) == "U"
  expect initial_read(sketch(cup[4..].reversed() + cup), :puddle) == "O"
}

test "a P written over an R is still an R, however often it's gone over" {
  pig = dots_of(:pig)
  expect initial_read(dots_of(:rabbit) + pig + pig + pig + pig, :bramble) == "R"
}

test "an empty sky says nothing, but the crowd will guess from a single puff" {
  expect read_sky([], :puddle) == Reading { matches: [0, 0, 0, 0], pick: none }
  expect read_sky([Vector(480.0, 0.0)], :puddle).pick is not none
}

test "filling the sky with smoke is no way to write a letter" (village: Village) {
  fog = sketch(List.filled(15, "############"[..]))
  expect read_sky(fog, village).matches.all(percent => percent < 60)
}

const take_off_puff = Vector(-340.0, -160.0)

fn shrunk(dots: [Vector], size: F64) -> List<Vector> { dots.map(dot => dot * size) }

test "one stray puff doesn't change what a plain letter says" {
  (village, written, dots) = each(
    (Village.bramble, 0, shrunk(dots_of(:fox), 0.7)),
    (Village.bluster, 3, dots_of(:koala).map(dot => dot + Vector(60.0, 0.0))),
    (Village.puddle, 0, shrunk(dots_of(:cow), 0.8)),
  )

  reading = read_sky(dots + [take_off_puff], village)
  expect reading.matches[written] >= 90
  expect reading.pick == written
}

test "beside a stray puff, an R is an R until its leg is scrubbed" {
  places = shrunk(dots_of(:rabbit), 0.7) + [take_off_puff]
  var smoke = Smoke { puffs: places.map(place => Puff { position: place, color: 0 }) }
  expect initial_read(smoke.places(), :bramble) == "R"
  for step in 0..=10 {
    smoke.wash(Vector(-5.0, 48.0).toward(Vector(91.0, 154.0), F64(step) / 10.0), Vector {})
  }

  expect initial_read(smoke.places(), :bramble) == "P"
}

expect read_sky([Vector(1.0, 2.0)], :puddle).pick is not none
