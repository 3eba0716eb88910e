// What the flight has earned so far, and what it's about to.
import ../game
import ../rules/rosettes { Rosette, boxes_toward_crier, bulletins_needed }

pub view Purse() {
  live fee = game.flight.fee
  live is_scoop_won = @fee.latest_row().scoop > 0
  live boxes = boxes_toward_crier(game.flight)
  live is_crier = Rosette.town_crier.is_earned(game.flight)

  <section class="purse paper" aria-label="The pay">
    <p>
      <small>"Fee"</small>
      <span>
        <strong id="fee">{@fee.total().with_commas()}</strong>
        <span id="wages" class.success={@fee.latest_wages > 0}>
          if @fee.latest_wages > 0 { "+{@fee.latest_wages}" } else { "no pay" }
        </span>
      </span>
    </p>
    <p class.open={@fee.scoop_seconds_left > 0} class.won={@is_scoop_won}>
      <small>"Scoop"</small>
      <strong id="scoop">
        if @fee.scoop_seconds_left > 0 {
          "{@fee.scoop_seconds_left} s left"
        } else if @is_scoop_won {
          "+{@fee.latest_row().scoop}!"
        } else {
          "–"
        }
      </strong>
    </p>
    <p>
      <small>"Town crier"</small>
      <strong id="crier" class.success={@is_crier}>
        if @is_crier { "{@boxes} boxes" } else { "{@boxes} of {bulletins_needed}" }
      </strong>
    </p>
    <span class="sr-only" role="status">
      if @is_scoop_won { "Scoop! That’s {@fee.latest_row().scoop} coins." }
    </span>
  </section>
}
