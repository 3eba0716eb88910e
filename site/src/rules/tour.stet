// The county tour: one flight over each village, and a rank for their fees.
import ./flight { Flight }
import ./villages { Village }

// The fees of the finished flights, in the villages' order.
pub type Tour { pub readonly fees: List<Int> = [] }
  claim @fees.size <= 3

pub fn Tour.new() -> Tour {
  claim result.total() == 0 and result.next_village() == :puddle

  Tour {}
}

pub fn Tour.next_village(self) -> Village? {
  claim result == match @fees.size {
    0 => some(Village.puddle)
    1 => some(Village.bramble)
    2 => some(Village.bluster)
    else => none
  }

  Village.all.get(@fees.size)
}

pub fn Tour.is_finished(self) -> Bool { @next_village() is none }
pub fn Tour.total(self) -> Int { @fees.sum() }

// A flight counts only once it's over, and only while its village is due, so none counts twice.
pub fn Tour.add(edit self, flight: Flight) {
  spec is_due = flight.is_over() and old @next_village() == flight.village
  claim if is_due { @fees == old @fees + [flight.fee.total()] } else { @fees == old @fees }
  claim @total() == old @total() + (if is_due { flight.fee.total() } else { 0 })

  // A village that has been flown never comes up again, and a tour never loses a coin.
  claim not flight.is_over() or @next_village() != flight.village
  claim @total() >= old @total()

  if flight.is_over() and @next_village() == flight.village { @fees.push(flight.fee.total()) }
}

pub fn rank_for(total: Int) -> Str {
  if total >= 2200 { return "County Ace" }
  if total >= 1400 { return "Skywriter" }
  if total >= 600 { "Barnstormer" } else { "Puddle Jumper" }
}
