// The three rosettes that a pilot can earn in each village.
import ./crowd { legible_match }
import ./flight { Flight }
import ./letters { dots_of }
import ./likeness { likeness }

pub const bulletins_needed = 3
const match_needed = 80

pub table Rosette | title: Str {
  true_result     | "True result"
  town_crier      | "Town crier"
  copperplate     | "Copperplate"
}

pub fn Rosette.goal(self) -> Text {
  match self {
    :true_result => "The winner is cheered with a match of {legible_match}% or more."
    :town_crier => "The crowd picks the leader at {legible_match}% or more, just before {bulletins_needed} or more of the boxes."
    :copperplate => "The winner is cheered with a match of {match_needed}% or more."
  }
}

pub fn boxes_toward_crier(flight: Flight) -> Int { flight.bulletins.count(was_right => was_right) }

pub fn Rosette.is_earned(self, flight: Flight) -> Bool {
  spec is_winner_cheered = flight.crowds_pick() == flight.leader()
  spec winners_match = likeness(flight.smoke.places(), dots_of(flight.leader()))
  claim if flight.is_over() {
    result == match self {
      :true_result => is_winner_cheered and winners_match >= 40
      :town_crier => flight.bulletins.count(was_right => was_right) >= 3
      :copperplate => is_winner_cheered and winners_match >= 80
    }
  }

  match self {
    :true_result => flight.is_read_right()
    :town_crier => boxes_toward_crier(flight) >= bulletins_needed
    :copperplate =>
      flight.is_read_right() and flight.reading.matches[flight.count.leader()] >= match_needed
  }
}

pub fn earned_by(flight: Flight) -> List<Rosette> {
  claim every rosette in Rosette.all { result.has(rosette) == rosette.is_earned(flight) }

  // Smoke that's like no letter earns nothing at the end. Town crier was settled at the boxes.
  claim if flight.is_over() and flight.is_illegible() {
    every rosette in result { rosette == :town_crier }
  }

  Rosette.all.filter(rosette => rosette.is_earned(flight))
}
