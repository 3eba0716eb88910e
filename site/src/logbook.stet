// The most rosettes and the most coins that a flight has earned in each village, and the best
// tour's total, which are kept in the browser.
import json { Json }
import storage
import ./rules/villages { Village }

data Logbook { rosettes: Map<Text, Int> = Map(), fees: Map<Text, Int> = Map(), tour: Int = 0 }
Logbook is Json

fn Logbook.rosettes_at(self, village: Village) -> Int { @rosettes.get(village.name) else 0 }
fn Logbook.fee_at(self, village: Village) -> Int { @fees.get(village.name) else 0 }

// Returns whether the fee is a new best.
fn Logbook.add_flight(edit self, village: Village, rosettes: Int, fee: Int) -> Bool {
  claim result == (fee > old @fee_at(village))
  claim @fee_at(village) == max(fee, old @fee_at(village))
  claim @rosettes_at(village) == max(rosettes, old @rosettes_at(village))

  // No other best is touched.
  claim @tour == old @tour and every other: Village {
    other == village
      or (@fee_at(other) == old @fee_at(other) and @rosettes_at(other) == old @rosettes_at(other))
  }

  is_best = fee > @fee_at(village)
  if is_best { @fees[village.name] = fee }
  @rosettes[village.name] = max(rosettes, @rosettes_at(village))
  is_best
}

// Returns whether the total is a new best.
fn Logbook.add_tour(edit self, total: Int) -> Bool {
  claim result == (total > old @tour)
  claim identical(self, Logbook { ..old self, tour: max(total, old @tour) })

  is_best = total > @tour
  if is_best { @tour = total }
  is_best
}

live saved = storage.slot("logbook", Logbook {})

pub fn best_rosettes_at(village: Village) -> Int { @saved.value.rosettes_at(village) }

// This is 0 until a flight there has earned something.
pub fn best_fee_at(village: Village) -> Int { @saved.value.fee_at(village) }

// This is 0 until a finished tour has earned something.
pub live best_tour = @saved.value.tour

// Returns whether the fee is a new best.
pub fn record(village: Village, rosettes: Int, fee: Int) -> Bool {
  @saved.change(it => it.add_flight(village, rosettes, fee))
}

// Returns whether the total is a new best.
pub fn record_tour(total: Int) -> Bool { @saved.change(it => it.add_tour(total)) }
