.dishes { display: grid; grid-template-columns: repeat(3, minmax(0, 1fr)); margin: 0; padding: 0; outline: none; list-style: none; }
.dishes li { position: relative; display: grid; grid-template-columns: 100%; min-height: 2.1rem; margin: 0; padding: 0.55rem 2px 0; }

/* Each numeral is a brass plate on the edge of the sill. */
.numeral {
  position: absolute;
  top: -0.55rem;
  left: 50%;
  width: 2.1rem;
  translate: -50%;
  border-radius: 2px;
  background: linear-gradient(#f0d28c, #bd9444);
  color: var(--ink);
  font-size: 0.7rem;
  font-weight: 700;
  line-height: 0.9rem;
  text-align: center;
}

.caption {
  position: relative;
  display: grid;
  grid-template: 2.2rem auto / 100%;
  gap: 0.1rem;
  place-items: center;
  padding: 0 0 0.2rem;
  font-size: min(0.9rem, 5.5cqw);
  line-height: 1.1;
  text-align: center;
  white-space: normal;
}

/* This stretches the button over the dish that's painted above it. */
.caption::before, .forecast::before { content: ""; position: absolute; inset: -26cqw 0 100%; }
b { font-weight: 400; }

small {
  padding: 0.15rem 0.35rem;
  border: 1px solid;
  border-radius: 1rem;
  color: var(--brass);
  font-size: min(0.8rem, 4.8cqw);
  white-space: nowrap;
}

.fits { color: #8fdcab; }
.clashes { border-color: #b23a30; background: #b23a30; color: white; }

/* A forecast is dashed and pale blue, so that it isn't taken for a dish that has landed. */
.forecast { position: relative; display: grid; place-items: center; min-height: 0; padding: 0; line-height: 1.1; }
.forecast small { border-style: dashed; color: var(--foretold); }
.forecast:hover small { border-style: solid; }

.unknown {
  position: absolute;
  bottom: calc(100% + 0.55rem + 7.5cqw);
  display: grid;
  place-content: center;
  width: 20cqw;
  height: 9.4cqw;
  border: 1.5px dashed #27407e;
  border-radius: 50%;
  color: #27407e;
  font-size: 6.5cqw;
  font-weight: 700;
}
