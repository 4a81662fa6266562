.casement { display: grid; grid-template-columns: repeat(3, minmax(0, 1fr)); }
.glazing { position: relative; background: #3a2411; }
.pane { container-type: inline-size; }

.tray {
  position: absolute;
  height: 9.5cqw;
  translate: 0 -50%;
  border-radius: 5cqw;
  background: #6b5220;
  box-shadow: 0 0 0 0.6cqw #d9b565;
}

.tray span {
  position: absolute;
  bottom: 100%;
  left: 50%;
  width: 11cqw;
  translate: -50%;
  border-radius: 2px 2px 0 0;
  background: linear-gradient(#f0d28c, #d9b565);
  color: var(--ink);
  font-size: 4.3cqw;
  font-weight: 700;
  line-height: 4.8cqw;
  text-align: center;
}

.inlet {
  position: absolute;
  display: grid;
  place-content: center;
  width: 8.7cqw;
  height: 8.7cqw;
  min-height: 0;
  padding: 0;
  translate: -50% -50%;
  border: 1.5px dashed #a9bde3;
  border-radius: 50%;
  background: #111843;
  color: #141c42;
  font-size: 6cqw;
  font-weight: 700;
  line-height: 1;
}

/* The target is much taller than the circle, for fingers. */
.inlet::before { content: ""; position: absolute; inset: -60% -6% -110%; }
.inlet:enabled:hover { border: 1.5px solid var(--brass); box-shadow: 0 0 10px #ffc861; }
.inlet:disabled { opacity: 1; border-color: #46568a; }

.inlet.dotted {
  border: 1px solid #f2f8ff;
  background: radial-gradient(circle at 35% 28%, #fff, #c5dcf2 45%, #8aa9d3);
  animation: dab 0.25s ease-out;
}

@keyframes dab { from { scale: 1.5; opacity: 0; } }

/* The line keeps its room while it's empty, so that the first dot doesn't move Release. */
.prospect { min-height: 1.2rem; }
.outlook { margin: 0; color: var(--foretold); font-style: italic; line-height: 1.2rem; text-align: center; }

footer { display: flex; align-items: center; justify-content: center; gap: 0.4rem; min-height: 2.4rem; }
footer:empty { min-height: 0; }

/* The notes' Undo is out of view in a narrow or short window. This one stays on screen with the
   panes, and has a column to itself, so that it slides over nothing. */
.near-undo { display: none; }

@media (width < 66rem) or (height < 30rem) {
  .window { display: grid; grid-template-columns: minmax(0, 1fr) auto; align-items: center; }
  .near-undo { position: sticky; inset-block: 0.4rem; display: grid; margin-inline: 0.25rem -0.35rem; }
  .near-undo :global(button) { padding-inline: 0.2rem; font-size: 0.85rem; }
}

/* A phone shows one pane, and enough of the next to invite a swipe. */
@media (width < 44rem) {
  .casement { grid-template-columns: repeat(3, 90%); overflow-x: auto; scroll-snap-type: x mandatory; }
  .pane { scroll-snap-align: center; }
}
