// The county tour: one flight over each village, and a rank for their fees.
import ./flight { Flight }
import ./villages { Village }

// The fees of the finished flights, in the villages' order.
pub type Tour { pub readonly fees: List<Int> = [] }

pub fn Tour.new() -> Tour { Tour {} }

pub fn Tour.next_village(self) -> Village? { Village.all.get(@fees.size) }
pub fn Tour.is_finished(self) -> Bool { @next_village() is none }
pub fn Tour.total(self) -> Int { @fees.sum() }

// A flight counts only once it's over, and only while its village is due, so none counts twice.
pub fn Tour.add(edit self, flight: Flight) {
  if flight.is_over() and @next_village() == flight.village { @fees.push(flight.fee.total()) }
}

pub fn rank_for(total: Int) -> Str {
  if total >= 2200 { return "County Ace" }
  if total >= 1400 { return "Skywriter" }
  if total >= 600 { "Barnstormer" } else { "Puddle Jumper" }
}
