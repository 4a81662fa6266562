/* A forecast is on tracing paper, so that it isn't taken for a dish that has landed. */
dialog.foretold { width: min(60rem, 100vw - 1rem); border: 2px dashed #27407e; background: #dde7f6; box-shadow: 0 4px 14px #0009; }

/* It hangs from the top, so that the looks stay under the pointer as their readings change. */
dialog.foretold { margin-block: 3dvh auto; }
dialog.foretold h2 { color: #27407e; }

.sheet { display: grid; grid-template-columns: 15rem minmax(0, 1fr); gap: 1.25rem; align-items: start; }
.caveat { margin: -0.5rem 0 0.8rem; font-style: italic; }
#looks-heading { margin: 0 0 0.3rem; font-size: 0.9rem; }

.looks { max-height: 24.5rem; overflow-y: auto; border: 1px solid #33230f40; border-radius: 4px; background: #f8fbff; }

label {
  display: flex;
  gap: 0.4rem;
  align-items: center;
  margin: 0;
  padding: 0.3rem 0.5rem;
  color: var(--ink);
  font-size: 0.95rem;
  cursor: pointer;
}

label span { flex: 1; }
label:has(:checked) { background: #f7d683; }

@media (width < 60rem) {
  .sheet { grid-template-columns: 100%; gap: 0.8rem; }
  .looks { max-height: 9rem; }
}
