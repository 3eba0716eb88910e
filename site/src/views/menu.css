h1 { font-size: 1.7em; line-height: 1.05 }

h1 em {
  display: block;
  width: fit-content;
  padding-bottom: 0.08em;
  font-size: 1.6em;
  color: transparent;
  background: linear-gradient(90deg, #d62f5f, #d9730d 35%, #12876a 62%, #7a45c9 88%);
  background-clip: text;
}

.villages { display: grid; gap: 0.4em }

.village {
  display: flex;
  align-items: center;
  justify-content: space-between;
  padding: 0.45em 0.7em;
  border: 2px solid var(--rule);
  border-radius: 0.6em;
  text-align: start;
}

.village[aria-pressed="true"] { border-color: var(--ink); background: #fff }
.village strong { display: block; font: bold 1.15em var(--font-heading) }
.village small { display: flex; align-items: center; gap: 0.3em }
.best { display: flex; font-size: 1.15em }
.best-fee { font-weight: bold; line-height: 1.1; color: var(--ink) }
.faces { display: flex; gap: 0.15em }
