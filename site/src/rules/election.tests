import ./count { box_count }

test "the lead is never tied, and changes at least twice" (seed: Int) {
  boxes = fill_boxes(seed)
  expect boxes.size == box_count

  var leaders = List<Int?>()
  for opened in 1..=box_count {
    totals = [0, 1, 2, 3].map(at => boxes[..opened].sum(box => Int(box.votes[at])))
    ranked = totals.sorted()
    expect ranked[3] > ranked[2]
    leaders.push(totals.find(ranked[3]))
  }

  expect leaders[0] == leaders[1]
  expect [2, 3, 4].count(at => leaders[at] != leaders[at - 1]) >= 2
}
