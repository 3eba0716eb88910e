// The controls in brief, for a mouse and keys or for touch.
pub view HowToFly() {
  <dl class="how">
    <div class="with-mouse">
      <dt>"Mouse"</dt>
      <dd>"Point to lead the plane. Hold the left button for smoke, or the right to scrub."</dd>
    </div>
    <div class="with-mouse">
      <dt>"Keys"</dt>
      <dd>
        <kbd>"↑"</kbd>
        " pull, "
        <kbd>"↓"</kbd>
        " push, "
        <kbd>"←"</kbd>
        " or "
        <kbd>"→"</kbd>
        " roll over."
        <br/>
        "Hold " <kbd>"Space"</kbd> " for smoke, " <kbd>"X"</kbd> " to scrub."
      </dd>
    </div>
    <div class="with-touch">
      <dt>"Touch"</dt>
      <dd>"Lead the plane with one finger. Hold Smoke or Scrub with another."</dd>
    </div>
    <div>
      <dt>"Tips"</dt>
      <dd>"Write over the dots, and scrub the crosses. Long climbs stall, so dive first."</dd>
    </div>
  </dl>
}
