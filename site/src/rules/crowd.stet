// What the crowd makes of the sky. It's given the smoke and the ballot paper, and never the tally,
// so it has no way to favor the right answer.
import ./ballot { Candidate, candidate_count, highest }
import ./letters { dots_of }
import ./likeness { likeness }
import ./vector { Vector }
import ./villages { Village, mascots_of }

// The crowd picks its best match however poor that is, but under this it's only guessing.
pub const legible_match = 40

// How like each candidate's initial the smoke is, in percent, and which of them the crowd picks.
pub data Reading { matches: [Int; candidate_count] = [0; candidate_count], pick: Candidate? = none }

pub fn Reading.is_guess(self) -> Bool { @pick is some(pick) and @matches[pick] < legible_match }

pub fn Reading.makes_out(self, candidate: Candidate) -> Bool {
  @pick == candidate and not @is_guess()
}

pub spec fn is_fair(reading: Reading, smoke: [Vector], village: Village) -> Bool {
  are_matches_true = every candidate, mascot in mascots_of(village) {
    reading.matches[candidate] == likeness(smoke, dots_of(mascot))
  }

  // A tie goes to the earlier name on the ballot paper.
  is_best_picked = match reading.pick {
    some(pick) => every rival, percent in reading.matches {
      percent < reading.matches[pick] or (percent == reading.matches[pick] and pick <= rival)
    }
    none => true
  }

  are_matches_true and is_best_picked and (reading.pick is none) == smoke.is_empty()
}

pub fn read_sky(smoke: [Vector], village: Village) -> Reading {
  claim is_fair(result, smoke, village)

  var matches = [0; candidate_count]
  for candidate in 0..candidate_count { matches[candidate] = match_for(candidate, smoke, village) }
  Reading { matches, pick: if smoke.is_empty() { none } else { highest(matches) } }
}

fn match_for(candidate: Candidate, smoke: [Vector], village: Village) -> Int {
  likeness(smoke, dots_of(mascots_of(village)[candidate]))
}
