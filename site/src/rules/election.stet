// Makes up an election that's worth flying: a close one, in which the lead keeps changing.
import random { Rng }
import ./ballot { BallotBox, Candidate, candidate_count }

// Whether a candidate has more votes in these boxes than each of the others.
pub spec fn is_ahead(leader: Candidate, boxes: [BallotBox]) -> Bool {
  every rival: Candidate {
    rival == leader
      or boxes.sum(box => Int(box.votes[rival])) < boxes.sum(box => Int(box.votes[leader]))
  }
}

pub spec fn is_never_tied(boxes: [BallotBox]) -> Bool {
  every opened in 1..=boxes.size {
    any leader in 0..candidate_count { is_ahead(leader, boxes[..opened]) }
  }
}

// Whether opening one more box takes the lead from whoever had it.
spec fn is_lead_lost_after(opened: Int, boxes: [BallotBox]) -> Bool {
  0 < opened < boxes.size and any leader in 0..candidate_count {
    is_ahead(leader, boxes[..opened]) and not is_ahead(leader, boxes[..opened + 1])
  }
}

pub spec fn has_two_upsets(boxes: [BallotBox]) -> Bool {
  is_lead_lost_after(2, boxes) and (is_lead_lost_after(3, boxes) or is_lead_lost_after(4, boxes))
}

pub fn fill_boxes(seed: Int) -> List<BallotBox> {
  claim result.size == 5 and is_never_tied(result) and has_two_upsets(result)

  var rng = random.new(seed)
  var boxes = List<BallotBox>()
  leaders = choose_leaders(edit rng)
  for filled, leader in leaders {
    invariant boxes.size == filled
    invariant every at in 0..filled { is_ahead(leaders[at], boxes[..at + 1]) }

    boxes.push(box_won_by(leader, boxes, edit rng))
  }

  prove is_ahead(leaders[1], boxes[..2]) and is_ahead(leaders[2], boxes[..3])
  prove is_ahead(leaders[3], boxes[..4]) and is_ahead(leaders[4], boxes[..5])
  prove is_lead_lost_after(2, boxes)
  prove if leaders[2] != leaders[3] { is_lead_lost_after(3, boxes) }
  prove if leaders[3] != leaders[4] { is_lead_lost_after(4, boxes) }
  boxes
}

// Who leads after each box. The first leader lasts for two, which gives time for a whole letter.
fn choose_leaders(edit rng: Rng) -> List<Candidate> {
  claim result.size == 5 and result[0] == result[1] and result[1] != result[2]
  claim result[2] != result[3] or result[3] != result[4]

  var order: [Candidate; candidate_count] = [0, 1, 2, 3]
  rng.shuffle(edit order)
  [first, second, third, fourth] = order
  match rng.below(5) {
    0 => [first, first, second, second, third]
    1 => [first, first, second, second, first]
    2 => [first, first, second, third, second]
    3 => [first, first, second, third, third]
    else => [first, first, second, third, fourth]
  }
}

// A box that leaves `leader` clearly ahead, once it's added to the earlier ones.
fn box_won_by(leader: Candidate, earlier: [BallotBox], edit rng: Rng) -> BallotBox {
  claim is_ahead(leader, earlier + [result])

  var votes: [u16; candidate_count] = [0; candidate_count]
  var most = 0
  for candidate in 0..candidate_count {
    votes[candidate] = u16(12 + rng.below(24))
    most = max(most, total_for(candidate, earlier) + votes[candidate])
  }

  margin = 1 + rng.below(9)
  votes[leader] = u16(most + margin - total_for(leader, earlier))
  BallotBox { votes }
}

fn total_for(candidate: Candidate, boxes: [BallotBox]) -> Int {
  boxes.sum(box => Int(box.votes[candidate]))
}
