@import "stet/look";

@palette { color: #e0a842; gray: warm }

:root {
  --font-sans: "Times New Roman", "Liberation Serif", serif;
  --font-heading: var(--font-sans);
  --font-size: 1rem;
  --spacing: 0.25rem;
  --brass: #e9c476;
  --foretold: #b4cdf5;
  --parchment: #f0e3c4;
  --ink: #33230f;
  --faded-ink: #6b5636;
}

body {
  min-height: 100dvh;
  background: radial-gradient(ellipse at 35% 70%, #35220f, #1a110c 55%, #0f0a09);
}

/* On a wide screen, the whole workshop is scaled to fit without scrolling. */
@media (width >= 66rem) {
  :root { font-size: clamp(0.84rem, min(2.03dvh, 1.25vw), 1.5rem); }
}

.workshop {
  max-width: 80rem;
  margin-inline: auto;
  padding: 0.6rem 1.25rem 0;
  background: none;
}

.workshop > header { display: flex; flex-wrap: wrap; align-items: center; gap: 0.25rem 1rem; }
h1 { margin: 0 auto 0 0; color: var(--brass); font-size: 1.7rem; font-style: italic; font-weight: 500; }
nav { display: flex; align-items: center; gap: 0.2rem; }

main {
  display: grid;
  grid-template-columns: minmax(0, 2fr) minmax(27rem, 1fr);
  gap: 1.5rem;
  margin-top: 0.4rem;
}

.desk { display: grid; gap: 0.7rem; align-content: start; }

.paper {
  padding: 0.5rem 0.7rem 0.6rem;
  border-radius: 4px;
  background: var(--parchment);
  box-shadow: inset 0 0 2.5rem #b5873f66, 0 4px 14px #0009;
  color: var(--ink);
}

.paper h2 { margin: 0; color: #6e2320; font-size: 1.2rem; font-style: italic; letter-spacing: 0; }

dialog.paper { width: min(46rem, 100vw - 1rem); max-width: none; padding: 1rem 1.25rem; border: 0; }
dialog.paper h2 { margin-bottom: 0.7rem; outline: none; font-size: 1.6rem; }
dialog.paper::backdrop { background: #0a0608b3; }
dialog.paper p { color: var(--ink); }
.paper .primary { border-color: #6e2320; background: #6e2320; color: var(--parchment); }

/* A spread is a rehearsal with its explanation beside it. */
.spread { display: grid; grid-template-columns: 15rem minmax(0, 1fr); gap: 1.25rem; align-items: start; }
.spread > div { display: grid; grid-template-columns: 100%; gap: 0.7rem; line-height: 1.35; }
.spread p { margin: 0; }

.bench { display: grid; grid-template: auto 1fr auto / 100%; }
.hearth { display: grid; grid-template-columns: 5.8rem minmax(0, 1fr); gap: 0.6rem; align-items: end; margin-top: 0.6rem; }

@media (width < 66rem) {
  main { grid-template-columns: 100%; gap: 1rem; }
  .workshop { padding-bottom: 0.6rem; }
  .desk { grid-template-columns: repeat(auto-fit, minmax(min(27rem, 100%), 1fr)); }
}

@media (width < 44rem) {
  .workshop { padding-inline: 0.5rem; }
  .workshop > header { justify-content: space-between; column-gap: 0.25rem; }
  h1 { min-width: 55%; font-size: 1.35rem; }
  .hearth { grid-template-columns: 3.2rem minmax(0, 1fr); gap: 0.3rem; align-items: start; }
  .spread { grid-template-columns: 100%; gap: 0.8rem; }
  .spread > figure { width: min(10rem, 18dvh); justify-self: center; }

  /* A long dialog scrolls under its buttons. */
  dialog.paper footer { position: sticky; bottom: -1rem; z-index: 5; margin: 0.5rem -1.25rem -1rem; padding: 0.5rem 1.25rem; border-top: 1px solid #33230f40; background: inherit; }
}
