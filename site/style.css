@import "stet/look";
@palette { color: #b8501c; gray: warm }

:root {
  --font-size: 14px;
  --font-sans: "Iowan Old Style", "Palatino Linotype", Palatino, Georgia, serif;
  --font-heading: var(--font-sans);
  --paper: #f7f1e3;
  --ribbon: #1468c0;
}

main { position: fixed; inset: 0; display: grid; grid-template: minmax(0, 1fr) auto / minmax(0, 1fr); background: var(--paper); }

.stage { position: relative; outline: none; touch-action: none; user-select: none; }
canvas { position: absolute; inset: 0; width: 100%; height: 100%; }
.stage:focus-visible canvas { outline: 2px solid var(--primary-text); outline-offset: -2px; }
.handle { cursor: grab; }
.handle:active { cursor: grabbing; }
.piece { cursor: pointer; }
.ring { position: absolute; width: 22px; height: 22px; translate: -50% -50%; border: 3px solid #3a2c2a; border-radius: 50%; box-shadow: 0 0 0 2px var(--paper); pointer-events: none; }
.piece .ring { width: 44px; height: 44px; border-color: var(--ribbon); }
.stage:not(:focus-visible) .ring, .stage:not(:focus-visible) ~ footer #keys { display: none; }

/* The two halves of a double tap may land as far as 100 pixels apart. */
.shield { position: fixed; width: 200px; height: 200px; translate: -50% -50%; touch-action: none; }

/* The bar's height mustn't depend on what it says, or the picture above it would jump. Each of its
   layouts has one height for a mouse, and one for a touch screen, whose controls are taller. */
footer { display: grid; grid-template: 16px auto minmax(0, 1fr) / minmax(0, 1fr) auto auto; align-items: center; gap: 0 24px; height: 100px; padding: 0 20px 2px; font-size: min(14px, 4.2vw); }
footer > * { margin: 0; }
footer .row { flex-wrap: nowrap; }
footer label { display: flex; align-items: center; gap: 6px; margin: 0; font-size: inherit; font-weight: normal; }
footer button { font-size: inherit; }
.timeline button, .onward { flex-shrink: 1; min-width: min-content; padding-block: 0; line-height: 1; white-space: normal; }
footer select { flex: none; width: auto; font-size: 14px; background-color: transparent; }
footer .onward { min-width: 9.5em; border: 1px solid var(--input); }
footer button:not(.primary, [aria-pressed=true], :hover) { background-color: transparent; }

.hints { grid-column: 1 / -1; text-align: center; }
.hint { container-type: inline-size; height: 16px; margin: 0; font-style: italic; line-height: 16px; white-space: nowrap; }
.brief { display: none; }

@container (max-width: 35em) {
  .full { display: none; }
  .brief { display: inline; }
}

/* The keyboard's hint may start a line, unless something's asked for. Then it needs room to spare. */
#keys { flex: 1 1 22.5em; color: inherit; }
.asked:not(:empty) + #keys { flex-basis: 0; }

@container (max-width: 22em) {
  #keys .brief { display: none; }
}

.timeline { grid-column: 1 / -1; display: grid; grid-template-columns: minmax(0, 1fr) auto; align-items: center; gap: 2px 24px; }
.timeline button { border: 1px solid var(--input); }
.slider { display: flex; align-items: center; gap: 10px; white-space: nowrap; }
.track { position: relative; flex: 1; min-width: 0; }
.track input { display: block; width: 100%; height: 32px; margin: 0; touch-action: none; }
.time { min-width: 5.2em; font-variant-numeric: tabular-nums; text-align: right; }

/* The thumb's middle stops half of its width short of each end. */
.marks { position: absolute; inset: 0 8px; pointer-events: none; }
.knot { position: absolute; top: 19px; translate: -100%; padding: 2px 3px 0; border-right: 2px solid; color: var(--primary-text); font-size: 0.75rem; font-style: italic; line-height: 1; }

hgroup { display: flex; flex-wrap: wrap; align-content: center; gap: 0 12px; }
hgroup > * { margin: 0; white-space: nowrap; }
hgroup p { height: 16px; font-size: inherit; line-height: 16px; }
h1 { width: 100%; font-size: 1.15rem; font-weight: normal; line-height: 18px; }
h1 small { font-size: 0.8rem; font-style: italic; line-height: 1; color: var(--primary-text); }
.count::before { content: " · "; }
hgroup .asked { color: var(--ribbon); }
.asked:empty { margin-right: -12px; }

@media (pointer: coarse) {
  footer { height: 116px; }

  /* Some phones zoom the page for a field whose words are any smaller. */
  footer select { font-size: 16px; }
}

@media (max-width: 1100px) {
  footer { grid-template: 16px / auto auto; justify-content: space-between; height: 140px; }
  hgroup { grid-column: 1 / -1; }
}

@media (max-width: 1100px) and (pointer: coarse) {
  footer { height: 156px; }
}

@media (max-width: 820px) {
  footer { column-gap: 8px; padding-inline: min(10px, 2vw); }
  footer .row { gap: 4px; }
  footer .onward { min-width: min-content; }
  footer button:not(.icon) { padding-inline: 9px; }
  footer label { gap: 4px; }
  footer select { padding-inline: 5px 24px; }
}

/* A phone on its side keeps the layout above, since it has no height to spare. */
@media (max-width: 639px), (max-width: 760px) and (not (pointer: coarse)) {
  footer { grid-template-columns: minmax(0, 1fr); height: 210px; }
  .timeline { grid-template-columns: minmax(0, 1fr); }
  hgroup { align-content: start; height: 50px; }
  h1 + p { width: 100%; }
  footer .row { justify-content: space-between; }
}

@media (max-width: 639px) and (pointer: coarse) {
  footer { height: 250px; }
}
