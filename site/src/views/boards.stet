// The boards that show the count, the clock, and what the crowd is reading.
import ../game
import ../rules/count { box_count }
import ../rules/news { announcement }
import ../rules/villages { Mascot, mascots_of }
import ./portrait { Portrait }

pub view CountBoard() {
  live opened = game.flight.count.opened

  <section class="board count paper" aria-label="The count">
    <header>
      <h2 class="kicker">"The count"</h2>
      <strong id="opened">"{@opened} of {box_count} boxes"</strong>
    </header>
    <Tally/>
    <p class="note" id="next-box">
      match game.flight.count.seconds_to_next_box() {
        some(
          seconds
        ) => "Next box in {seconds} s. The last comes with {game.flight.count.final_seconds} s left."
        none => "Every vote is in."
      }
    </p>
  </section>
}

view Tally() {
  live count = game.flight.count

  <ul>
    for candidate, mascot in mascots_of(game.flight.village) key candidate {
      share = F64(@count.tally[candidate]) / F64(@count.tally[@count.leader()])
      <li class.ahead={candidate == @count.leader()}>
        <Portrait mascot={mascot}/>
        <Bar mascot={mascot} share={share}>
          <span class="name">{mascot.title}</span>
          <small class="gain" title="From the latest box">
            "+{@count.latest_box().votes[candidate]}"
          </small>
          <strong class="votes">"{@count.tally[candidate]}"</strong>
        </Bar>
      </li>
    }
  </ul>
}

pub view CrowdBoard() {
  live seconds_left = game.flight.count.seconds_left()
  live verb = if game.flight.reading.is_guess() { "guesses" } else { "reads" }

  <section class="board crowd paper" aria-label="The clock and the crowd">
    <header>
      <h2 class="kicker">"Flying time"</h2>
      <strong id="clock" role="timer" class.danger={@seconds_left <= 10}>
        "{@seconds_left} s"
      </strong>
    </header>
    <Matches/>
    <p class="note" id="reading">
      match game.flight.crowds_pick() {
        none => "The crowd sees an empty sky."
        some(pick) if game.flight.is_read_right() => <strong class="success">
          "The crowd reads {pick.initial}. Right!"
        </strong>
        some(pick) if pick == game.flight.leader() => <strong>
          "The crowd guesses {pick.initial}."
        </strong>
        some(pick) => <strong class="danger">
          "The crowd {@verb} {pick.initial}, not {game.flight.leader().initial}."
        </strong>
      }
    </p>
  </section>
}

view Matches() {
  live reading = game.flight.reading

  <ul>
    for candidate, mascot in mascots_of(game.flight.village) key candidate {
      <li class.ahead={@reading.pick == candidate}>
        <span class="initial" style.background-color={mascot.color}>{mascot.initial}</span>
        <Bar mascot={mascot} share={F64(@reading.matches[candidate]) / 100.0}>
          <small>"match"</small>
          <strong class="percent">"{@reading.matches[candidate]}%"</strong>
        </Bar>
      </li>
    }
  </ul>
}

view Bar(mascot: Mascot, share: F64, children: view()) {
  <div>
    <div class="figures">children()</div>
    <div class="track">
      <div
        class="fill"
        style.width="{(share * 100.0).round()}%"
        style.background-color={mascot.color}
      ></div>
    </div>
  </div>
}

pub view Announcement() {
  <div class="news" role="status">
    <p key={game.flight.count.opened} style.background-color={game.flight.leader().color}>
      {announcement(game.flight)}
    </p>
  </div>
}
