.readings {
  width: auto;
  max-height: 17.5rem;
  margin: 0;
  border: 1px solid #33230f40;
  border-radius: 4px;
  background: #fffaeb;
}

/* A name is short, so four columns can share even a phone's width. */
.readings :global(table) { width: 100% !important; min-width: 0 !important; table-layout: fixed; }
.readings :global(th), .readings :global(td) { min-width: 0; padding-inline: 0.5rem 0; }
.readings :global(td) { height: auto; padding-block: 0.25rem; }
.readings :global(tr) { --row-background: #fffaeb; }
.readings :global(tr:has([aria-current])) { --row-background: #f7d683; }

.holdings { margin: 0; padding: 0; font-size: 0.95rem; line-height: 1.25; list-style: none; }
.holdings li { margin: 0; }

@media (width < 44rem) {
  .readings { max-height: 11rem; }
}
