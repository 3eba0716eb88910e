import ../zoom { Closeup }

// This is laid over just the part of the page that's in view, and looks the same at any zoom.
pub view ZoomNotice(closeup: Closeup) {
  <div
    class="zoom-notice"
    style.translate="{closeup.x}px {closeup.y}px"
    style.scale="{closeup.share}"
  >
    <p class="paper" role="alert">
      <strong>"Pinch out to fly"</strong>
      " The zoom hides your controls, so the clock is stopped until you zoom out."
    </p>
  </div>
}
