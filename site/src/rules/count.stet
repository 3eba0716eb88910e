// The count: a clock that opens the ballot boxes one by one, and the running tally.
import ./ballot { BallotBox, Candidate, candidate_count, highest }
import ./ticks { tick_seconds, ticks_per_second, whole_seconds }

pub const box_count = 5
const seconds_between_boxes = 15

const ticks_between_boxes = seconds_between_boxes * ticks_per_second
const last_box_tick = (box_count - 1) * ticks_between_boxes

// The flying time that's left when the last box arrives.
pub type FinalSeconds = u16 where it > 0

pub type Count {
  pub readonly boxes: List<BallotBox>,
  pub readonly final_seconds: FinalSeconds,
  pub readonly ticks_flown: Int,
  pub readonly opened: Int,
  pub readonly tally: [Int; candidate_count],
}
  claim @boxes.size == box_count and 1 <= @opened <= box_count
  claim @ticks_flown >= 0 and @ticks_left() >= 0
  // Five boxes are opened, 15 seconds apart.
  claim @opened == min(5, 1 + @ticks_flown / (15 * ticks_per_second))
  // The running tally always equals the boxes opened so far.
  claim every candidate in 0..candidate_count {
    @tally[candidate] == @boxes[..@opened].sum(box => Int(box.votes[candidate]))
  }
  // The last box is open for just the stated time at the end of the flight.
  claim (@opened == box_count) == (@ticks_left() <= @final_seconds * ticks_per_second)

// The first box is opened at take-off, so that there's always a leader to write.
pub fn Count.new(take boxes: List<BallotBox>, final_seconds: FinalSeconds) -> Count {
  require boxes.size == box_count
  claim result.boxes == boxes and result.final_seconds == final_seconds
  claim result.ticks_flown == 0

  tally = with_box([0; candidate_count], boxes[0])
  Count { boxes, final_seconds, ticks_flown: 0, opened: 1, tally }
}

pub fn Count.tick(edit self) {
  claim @boxes == old @boxes and @final_seconds == old @final_seconds
  claim @ticks_left() == max(0, old @ticks_left() - 1)

  // The last box arrives with exactly the stated time left.
  claim if old @opened < box_count and @opened == box_count {
    @ticks_left() == @final_seconds * ticks_per_second
  }

  // Nobody loses a vote that was counted, and no flight ends with a box still shut.
  claim every candidate in 0..candidate_count { @tally[candidate] >= (old @tally)[candidate] }
  claim if @is_over() { @opened == box_count }

  if @is_over() { return }
  @ticks_flown += 1
  if @opened < box_count and @ticks_flown == @opened * ticks_between_boxes {
    @tally = with_box(@tally, @boxes[@opened])
    @opened += 1
  }
}

fn with_box(tally: [Int; candidate_count], box: BallotBox) -> [Int; candidate_count] {
  var sums = tally
  for candidate in 0..candidate_count { sums[candidate] += box.votes[candidate] }
  sums
}

pub fn Count.latest_box(self) -> BallotBox { @boxes[@opened - 1] }

pub fn Count.leader(self) -> Candidate {
  claim every votes in @tally { votes <= @tally[result] }

  highest(@tally)
}

pub fn Count.ticks_left(self) -> Int {
  last_box_tick + Int(@final_seconds) * ticks_per_second - @ticks_flown
}

pub fn Count.is_over(self) -> Bool { @ticks_left() == 0 }

pub fn Count.seconds_flown(self) -> F64 { F64(@ticks_flown) * tick_seconds }

pub fn Count.seconds_left(self) -> Int {
  // The clock rounds up, so it shows zero only once time is up.
  claim (result - 1) * ticks_per_second < @ticks_left() <= result * ticks_per_second

  whole_seconds(@ticks_left())
}

pub fn Count.ticks_to_next_box(self) -> Int? {
  if @opened == box_count { return none }
  @opened * ticks_between_boxes - @ticks_flown
}

pub fn Count.seconds_to_next_box(self) -> Int? { whole_seconds(try @ticks_to_next_box()) }
