// Makes up an election that's worth flying: a close one, in which the lead keeps changing.
import random { Rng }
import ./ballot { BallotBox, Candidate, candidate_count }

pub fn fill_boxes(seed: Int) -> List<BallotBox> {
  var rng = random.new(seed)
  var boxes = List<BallotBox>()
  for leader in choose_leaders(edit rng) { boxes.push(box_won_by(leader, boxes, edit rng)) }
  boxes
}

// Who leads after each box. The first leader lasts for two, which gives time for a whole letter.
fn choose_leaders(edit rng: Rng) -> List<Candidate> {
  var order: [Candidate; candidate_count] = [0, 1, 2, 3]
  rng.shuffle(edit order)
  [first, second, third, fourth] = order
  match rng.below(5) {
    0 => [first, first, second, second, third]
    1 => [first, first, second, second, first]
    2 => [first, first, second, third, second]
    3 => [first, first, second, third, third]
    else => [first, first, second, third, fourth]
  }
}

// A box that leaves `leader` clearly ahead, once it's added to the earlier ones.
fn box_won_by(leader: Candidate, earlier: [BallotBox], edit rng: Rng) -> BallotBox {
  var votes: [u16; candidate_count] = [0; candidate_count]
  var most = 0
  for candidate in 0..candidate_count {
    votes[candidate] = u16(12 + rng.below(24))
    most = max(most, total_for(candidate, earlier) + votes[candidate])
  }

  margin = 1 + rng.below(9)
  votes[leader] = u16(most + margin - total_for(leader, earlier))
  BallotBox { votes }
}

fn total_for(candidate: Candidate, boxes: [BallotBox]) -> Int {
  boxes.sum(box => Int(box.votes[candidate]))
}
