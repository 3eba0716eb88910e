// The most rosettes that one flight has earned in each village, which is kept in the browser.
import json { Json }
import storage
import ./rules/villages { Village }

data Logbook { rosettes: Map<Text, Int> = Map() }
Logbook is Json

live saved = storage.slot("logbook", Logbook {})

pub fn best_at(village: Village) -> Int { @saved.value.rosettes.get(village.name) else 0 }

pub fn record(village: Village, rosettes: Int) {
  @saved.change(it => {
    it.rosettes[village.name] = max(rosettes, it.rosettes.get(village.name) else 0)
  })
}
