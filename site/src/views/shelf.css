.shelf {
  --bottle-height: min(5rem, 13.5vw);
  display: grid;
  grid-template-columns: repeat(8, minmax(0, 1fr));
  margin: 0.4rem 0 0;
  padding: 0 0 0.6rem;
  list-style: none;
  background: linear-gradient(#b07c40, #6b431f 30%, #3a230f) 0 var(--bottle-height) / 100% 0.8rem no-repeat;
}

li { display: grid; grid-template-columns: 100%; align-content: start; justify-items: center; margin: 0; }
.bottle { display: block; width: auto; height: var(--bottle-height); padding: 0; cursor: grab; }
.bottle:hover, .bottle[aria-pressed="true"] { background: none; }
svg { display: block; width: auto; height: 100%; overflow: visible; transition: translate 0.2s, filter 0.2s; }
.body { stroke: #d5e6f7; stroke-width: 1.4; stroke-linejoin: round; }
.lip { fill: #d5e6f7; }
.cork { fill: #b98550; transition: transform 0.25s; }
text { fill: #141c42; font-size: 19px; font-weight: 700; text-anchor: middle; }

.bottle:hover svg { translate: 0 -2px; }
.bottle[aria-pressed="true"] svg { filter: drop-shadow(0 0 9px #ffc861); translate: 0 -4px; }
[aria-pressed="true"] .body { stroke: var(--brass); stroke-width: 2.6; }
[aria-pressed="true"] .cork { transform: translate(24px, -18px) rotate(35deg); }

.tag {
  width: min(92%, 5rem);
  height: 1.65rem;
  min-height: 0;
  margin-top: 0.35rem;
  padding: 0;
  rotate: -1.5deg;
  border: 0;
  border-radius: 2px;
  background: var(--parchment);
  box-shadow: 0 2px 4px #000a;
  color: var(--ink);
  font-size: clamp(0.72rem, 3.2vw, 1rem);
  font-style: italic;
  font-weight: 700;
  line-height: 1.65rem;
  text-align: center;
}

button.tag { justify-content: center; cursor: pointer; }
li:nth-child(even) .tag { rotate: 1.5deg; }
.tag.blank:not(:hover, :focus) { background: #b5a380; }
.tag.true { background: #c9e8c4; }
.tag.corrected { height: auto; padding-block: 2px; background: #f6c4b8; line-height: 1; }
del { display: block; color: #8e231e; font-size: 0.85em; font-weight: 400; }
