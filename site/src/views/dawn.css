h2 { flex: 1 1 15rem; margin: 0; outline: none; color: var(--brass); font-size: 1.45rem; font-style: italic; }

.seals {
  display: grid;
  grid-template-columns: repeat(auto-fit, minmax(7.4rem, 1fr));
  gap: 0.5rem;
  margin: 0;
  padding: 0;
  list-style: none;
}

li { display: flex; align-items: center; gap: 0.35rem; margin: 0; color: #9d8f7c; line-height: 1.1; }
small { display: block; color: inherit; font-size: 0.8rem; }
.wax { display: grid; flex: none; place-content: center; width: 2.6rem; height: 2.6rem; border: 1px dashed; border-radius: 50%; }
.earned { color: var(--parchment); }

.earned .wax {
  border: 4px solid #b5352d;
  border-radius: 48% 52% 45% 55% / 54% 46% 54% 46%;
  background: #8e231e;
  box-shadow: inset 0 1px 3px #0009, 0 2px 4px #000;
  color: #ffd9a0;
}

@media (prefers-reduced-motion: no-preference) {
  .earned .wax { animation: stamp 0.5s 0.4s ease-in backwards; }
}

@keyframes stamp { from { scale: 2.2; opacity: 0; } }
