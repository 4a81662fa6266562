.book { border-inline-start: 7px solid #6e2320; }
dl { margin: 0; font-size: 0.875rem; line-height: 1.25; }

dl > div {
  display: grid;
  grid-template-columns: 6.8rem repeat(3, minmax(0, 1fr));
  padding-block: 0.17rem;
  border-bottom: 1px solid #33230f26;
}

dt { grid-row: 1 / span 4; align-self: center; color: var(--ink); font-size: inherit; font-weight: 700; }
dd { margin: 0; padding-inline: 2px; border-radius: 3px; cursor: default; }
.lit { background: #f7c95c; }
.compound { color: #6d2a86; font-style: italic; }
p { margin: 0.35rem 0 0; color: var(--faded-ink); font-size: 0.85rem; line-height: 1.25; }

.sign { display: flex; align-items: center; gap: 0.25rem; }
.sign :global(svg) { flex: none; fill: var(--fill); stroke-width: 1.4; }
.red { --fill: #e63946; }
.yellow { --fill: #f8cc24; }
.blue { --fill: #3b82f6; }
.fizz { --fill: #d5f1f7; }
.pearl { --fill: #fff4f8; }
.quartz { --fill: #cdb8f5; }
.star { --fill: #ffe9a3; }

@media (width < 28rem) {
  dl > div { grid-template-columns: repeat(3, minmax(0, 1fr)); }
  dt { grid-area: 1 / 1 / 2 / -1; }
}
