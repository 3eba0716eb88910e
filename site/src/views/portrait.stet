import ../rules/villages { Mascot }

// A mascot's face, on its own color.
pub view Portrait(mascot: Mascot) {
  <img
    class="portrait"
    src="/mascots/{mascot.name}.svg"
    alt=""
    style.background-color={mascot.color}
  />
}
