// The ballot paper, and the boxes that the votes come in.

pub const candidate_count = 4

// A candidate is known by its position on the ballot paper.
pub type Candidate = Int where 0 <= it < candidate_count

pub data BallotBox { votes: [u16; candidate_count] }

// The candidate with the highest figure. A tie goes to the earliest on the ballot paper.
pub fn highest(figures: [Int; candidate_count]) -> Candidate {
  claim every other in 0..candidate_count { figures[other] <= figures[result] }
  claim every earlier in 0..result { figures[earlier] < figures[result] }

  var best: Candidate = 0
  for candidate in 1..candidate_count {
    if figures[candidate] > figures[best] { best = candidate }
  }

  best
}

expect highest([3, 1, 2, 9]) == 3
expect highest([1, 7, 7, 2]) == 1
expect highest([0, 0, 0, 0]) == 0
