// The last screen: the village paper's report of the flight.
import ../game
import ../rules/news { report }

pub view Gazette() {
  live village = game.flight.village
  live article = report(game.flight)

  <article class="gazette paper">
    <p class="kicker">"The {@village.title} Gazette"</p>
    // Space may still be held for smoke, so the focus mustn't land on a button.
    <h1 tabindex="-1" autofocus>{@article.headline}</h1>
    <p id="story">{@article.story}</p>
    <div class="choices">
      <button class="primary" on.click={game.take_off(@village)}>"Fly again"</button>
      <button on.click={game.show_menu(@village)}>"Villages"</button>
    </div>
  </article>
}
