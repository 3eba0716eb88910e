.zoom-notice {
  position: fixed;
  inset: 0;
  display: grid;
  place-items: center;
  padding: 1em;
  font-size: 16px;
  transform-origin: 0 0;
}

p { max-width: 20em; padding: 1em 1.3em; text-align: center }
strong { display: block; font: bold 1.5em/1.4 var(--font-heading) }
