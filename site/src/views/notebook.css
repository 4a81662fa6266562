header { display: flex; flex-wrap: wrap; align-items: center; gap: 0.3rem; }
header h2 { flex: 1; }
.segmented { background: #33230f1c; }
header button { color: var(--ink); }
.segmented [aria-pressed="true"] { background: #6e2320; color: var(--parchment); }

.squares {
  display: grid;
  grid-template-columns: 1.1rem repeat(8, minmax(0, 1fr));
  gap: 2px;
  align-items: center;
  margin-top: 0.3rem;
  text-align: center;
}

.squares span { font-size: clamp(0.7rem, 3vw, 0.85rem); }

.square {
  display: grid;
  place-content: center;
  height: 2.25rem;
  min-height: 0;
  padding: 0;
  border: 1px solid #33230f40;
  border-radius: 3px;
  background: #fffaeb;
  opacity: 1;
}

.square:enabled:hover { border-color: #6e2320; box-shadow: 0 0 0 1px #6e2320; }
.ruled-out { border-color: #33230f1c; background: #33230f14; color: #8b2f26; }
.labeled { background: #27604a; color: white; }
.wrong { background: #9c2a22; }
.missed { border: 2px solid #27604a; background: #c9e8c4; color: #173d2e; }
.wrong, .missed { justify-items: center; gap: 0; }
.square small { color: inherit; font-size: 0.72rem; font-weight: 700; line-height: 1; }

@media (width < 26rem) {
  header { justify-content: space-between; }
  header h2 { flex-basis: 100%; }
  header .ghost { padding-inline: 0.4rem; }
}
