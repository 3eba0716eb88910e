// The canvas, and the loop that moves the game on and paints it.
import browser
import ../game
import ../scene/picture { paint }
import ../scene/skywriting { make_stamps }

// A longer gap between frames counts as this long, so that a hiccup can't cost a letter.
const longest_frame_ms = 250.0

pub view Sky() {
  <canvas
    id="sky"
    role="img"
    aria-label="The sky over the village"
    on.mount={await animate(element)}
  ></canvas>
}

fn animate(canvas: HTMLCanvasElement) {
  pen = canvas.get_context("2d") else return
  stamps = make_stamps()
  var last_frame = await Window.next_frame()
  loop {
    paint(pen, stamps, game.flight, last_frame / 1000.0)
    now = await Window.next_frame()
    game.advance(min(now - last_frame, longest_frame_ms) / 1000.0)
    last_frame = now
  }
}
