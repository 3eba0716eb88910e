// What a tour shows while it waits for the pilot to take off.
import ../game
import ../rules/tour { Tour }
import ../rules/villages { Village }
import ./give_up { GiveUp }
import ./goals { Goals }
import ./how_to_fly { HowToFly }
import ./terms { Terms }

pub view Briefing(tour: Tour) {
  live village = game.flight.village

  <section class="poster paper">
    <div>
      <hgroup>
        <p class="kicker">"County tour, flight {tour.fees.size + 1} of {Village.all.size}"</p>
        <h1>{@village.title}</h1>
      </hgroup>
      <p>"{@village.weather} today. You get one flight here, and its fee goes toward your rank."</p>
      <HowToFly/>
    </div>
    <div>
      <Terms village={@village}/>
      <div class="choices">
        <button class="primary" autofocus on.click={game.take_off(@village)}>"Take off"</button>
        <GiveUp/>
        <Goals/>
      </div>
    </div>
  </section>
}
