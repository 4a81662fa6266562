.cat { width: 100%; height: auto; }
.fur { fill: #565066; }
.bib { fill: #e6dfd6; }
.tail, .collar, .whiskers { fill: none; stroke-linecap: round; }
.tail { stroke: #494358; stroke-width: 8; transform-origin: 36px 103px; }
.collar { stroke: #b23a30; stroke-width: 4; }
.whiskers { stroke: #d6cfdd; stroke-width: 0.8; }
.eyes { transform-origin: 0 32px; }

@media (prefers-reduced-motion: no-preference) {
  .tail { transition: rotate 0.6s; }
  .eyes { transition: scale 0.3s; }
}

.cat:hover .tail { rotate: 10deg; }
.cat:hover .eyes { scale: 1 0.15; }

.speech {
  display: grid;
  gap: 0.4rem;
  padding: 0.65rem 0.9rem;
  border: 1px solid #e9c47640;
  border-radius: 2px 14px 14px;
  background: #120b08b3;
}

.speech p { margin: 0; line-height: 1.3; }
.speech [role="status"] { min-height: 2.6em; font-size: 1.08rem; font-style: italic; }
.ways-left { flex: 1 1 14rem; color: var(--brass); }

@media (width < 44rem) {
  .speech [role="status"] { font-size: 1rem; }
}
