import ../rules/villages { Village }

// The time that a village allows, which is stated before take-off.
pub view Terms(village: Village) {
  <p class="terms">
    "The last box arrives with "
    <strong>"{village.final_seconds} seconds"</strong>
    " of flying left."
  </p>
}
