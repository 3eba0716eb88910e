// The first screen: what the job is, where to fly, and how.
import icons { Icon }
import ../game
import ../logbook
import ../rules/rosettes { Rosette }
import ../rules/tour { rank_for }
import ../rules/villages { Village, mascots_of }
import ./goals { Goals }
import ./how_to_fly { HowToFly }
import ./portrait { Portrait }
import ./terms { Terms }

pub view Menu() {
  live village = game.flight.village

  <section class="poster paper">
    <div>
      <hgroup>
        <p class="kicker">"Pilot wanted for election day"</p>
        <h1>"Results in " <em>"Colored Smoke"</em></h1>
      </hgroup>
      <p>
        "The village is choosing a mascot. Write the leader’s initial in the sky, and scrub out "
        "what no longer belongs when the count changes. The crowd will cheer for whatever it can read."
      </p>
      <HowToFly/>
    </div>
    <div>
      <div class="villages" role="group" aria-label="Village">
        for choice in Village.all {
          <VillageButton village={choice} is_chosen={choice == @village}/>
        }
      </div>
      <Terms village={@village}/>
      <div class="choices">
        <button class="primary" autofocus on.click={game.take_off(@village)}>"Take off"</button>
        <button on.click={game.start_tour()}>"County tour"</button>
        <Goals/>
      </div>
      if logbook.best_tour > 0 {
        <p class="terms" id="best-tour">
          "Best tour "
          <strong>"{logbook.best_tour.with_commas()}, {rank_for(logbook.best_tour)}"</strong>
        </p>
      }
    </div>
  </section>
}

view VillageButton(village: Village, is_chosen: Bool) {
  live best_fee = logbook.best_fee_at(village)

  <button class="plain village" aria-pressed={is_chosen} on.click={game.show_menu(village)}>
    <span>
      <strong>{village.title}</strong>
      <small><Best rosettes={logbook.best_rosettes_at(village)}/>{village.weather}</small>
      if @best_fee > 0 {
        <small class="best-fee">"Best fee {@best_fee.with_commas()}"</small>
      }
    </span>
    <span class="faces">
      for mascot in mascots_of(village) { <Portrait mascot={mascot}/> }
    </span>
  </button>
}

view Best(rosettes: Int) {
  <span class="best" role="img" aria-label="{rosettes} of {Rosette.all.size} rosettes">
    for place in 0..Rosette.all.size {
      <span class="rosette" class.earned={place < rosettes}><Icon name={icons.award}/></span>
    }
  </span>
}
