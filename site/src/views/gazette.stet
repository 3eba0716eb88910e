// The last screen: the village paper's report of the flight.
import browser
import icons { Icon }
import ../game
import ../rules/news { landing_note, report }
import ../rules/rosettes { Rosette }
import ../rules/tour { Tour, rank_for }
import ../rules/villages { Village }
import ./give_up { GiveUp }
import ./goals { Goals }
import ./slip { SlipButton }

pub view Gazette() {
  live village = game.flight.village
  live article = report(game.flight)

  <article
    class="gazette paper"
    class.touring={game.tour is not none}
    class.crowded={game.tour is not none and game.flight.has_landed_early}
    class.ranked={game.tour?.is_finished() else false}
  >
    <p class="kicker">"The {@village.title} Gazette"</p>
    // Space may still be held for smoke, so the focus mustn't land on a button.
    <h1 tabindex="-1" autofocus>{@article.headline}</h1>
    <p id="story">{@article.story}</p>
    if landing_note(game.flight) is some(note) { <p id="landing">{note}</p> }
    <ul class="rosettes">
      for rosette in Rosette.all {
        <Award rosette={rosette} is_earned={rosette.is_earned(game.flight)}/>
      }
    </ul>
    <p class="takings" id="paid">
      "Fee " <strong>{game.flight.fee.total().with_noun("coin")}</strong>
      if game.is_best_fee { <NewBest/> }
    </p>
    if game.tour is some(tour) { <TourReport tour={tour}/> }
    <div class="choices">
      <div><WaysOn/></div>
      <div>
        <SlipButton/>
        <Goals/>
        <button on.click={await save_picture(@village)}>
          <Icon name={icons.camera}/>"Save a picture"
        </button>
      </div>
    </div>
  </article>
}

view TourReport(tour: Tour) {
  live coins = tour.total().with_noun("coin")

  <section class="tour" aria-label="The county tour">
    if tour.is_finished() {
      <ol>
        for at, fee in tour.fees key at {
          <li>"{Village.all[at].title} " <span>{fee.with_commas()}</span></li>
        }
      </ol>
      <p class="takings">
        "Tour " <strong>{@coins}</strong>
        if game.is_best_tour { <NewBest/> }
      </p>
      <p class="takings">"Rank " <strong class="rank">{rank_for(tour.total())}</strong></p>
    } else {
      <p class="takings">"Tour so far " <strong>{@coins}</strong></p>
    }
  </section>
}

view WaysOn() {
  live village = game.flight.village

  match game.tour {
    none => {
      <button class="primary" on.click={game.take_off(@village)}>"Fly again"</button>
      if game.flight.is_read_right() and Village.all.get(Int(@village) + 1) is some(next) {
        <button on.click={game.show_menu(next)}>"Next village"</button>
      } else {
        <button on.click={game.show_menu(@village)}>"Villages"</button>
      }
    }
    some(tour) => if tour.next_village() is some(next) {
      <button class="primary" on.click={game.show_briefing()}>"On to {next.title}"</button>
      <GiveUp/>
    } else {
      <button class="primary" on.click={game.start_tour()}>"Tour again"</button>
      <button on.click={game.show_menu(@village)}>"Villages"</button>
    }
  }
}

fn save_picture(village: Village) {
  picture = await document.element("canvas#sky").blob("image/png") else return
  Files.download(File([picture], "smoke-over-{village.name}.png"))
}

view NewBest() {
  " " <mark>"New best"</mark>
}

view Award(rosette: Rosette, is_earned: Bool) {
  <li>
    <span
      class="rosette"
      class.earned={is_earned}
      role="img"
      aria-label={if is_earned { "Earned" } else { "Missed" }}
    >
      <Icon name={icons.award}/>
    </span>
    <span><strong>{rosette.title}</strong><small>{rosette.goal()}</small></span>
  </li>
}
