// What the village has to say about a flight.
import ./ballot { Candidate, candidate_count, highest }
import ./count { Count, box_count }
import ./crowd { legible_match }
import ./flight { Flight }

// The announcement that came with the latest box.
pub fn announcement(flight: Flight) -> Text {
  (count, leader) = (flight.count, flight.leader())
  standing = if count.opened == 1 {
    "{leader.title} leads. Write the {leader.initial}!"
  } else if leader_before_latest_box(count) == count.leader() {
    "{leader.title} holds on. Keep the {leader.initial} tidy!"
  } else {
    "{leader.title} takes the lead. Change it to {leader.initial}!"
  }

  if count.opened < box_count { return "Box {count.opened}: {standing}" }
  "Last box, in with {count.final_seconds} seconds to fly: {standing}"
}

fn leader_before_latest_box(count: Count) -> Candidate {
  var tally = count.tally
  for candidate in 0..candidate_count { tally[candidate] -= count.latest_box().votes[candidate] }
  highest(tally)
}

// The paper's line about an early landing, which gives the figure on the stopped clock.
pub fn landing_note(flight: Flight) -> Text? {
  if not flight.has_landed_early { return none }
  "Landed with {flight.count.seconds_left().with_noun("second")} to spare"
}

pub data Report { headline: Text, story: Text }

// The next day's paper.
pub fn report(flight: Flight) -> Report {
  winner = flight.leader()
  outcome = "{winner.title} won with {flight.count.tally[flight.count.leader()]} votes"
  match flight.crowds_pick() {
    none => Report {
      headline: "Village stares at empty sky",
      story: "{outcome}, but there was no smoke to read, and everyone went home to tea.",
    }
    some(_) if flight.is_read_right() => Report {
      headline: "Three cheers for {winner.title}!",
      story: "{outcome}, and the crowd read the {winner.initial} in the sky.",
    }
    some(pick) if pick == winner => Report {
      headline: "Lucky guess for {winner.title}",
      story: "{outcome}, but the crowd only guessed the {winner.initial}. Its match was {flight.reading.matches[flight.count.leader()]}%, and {legible_match}% was needed.",
    }
    some(pick) => Report {
      headline: "{pick.title} cheered by mistake",
      story: "{outcome}, but the crowd read the smoke as {pick.initial}. Nobody has the heart to tell {pick.title}.",
    }
  }
}
