@import "stet/look";
@palette { color: #8c2a26; gray: warm }

:root {
  color-scheme: light;
  --paper: #f6edd6;
  --ink: #3a2a20;
  --faded: #6d5a48;
  --red: #b01e27;
  --violet: #5a22c8;
  --radius: 3px;
  --font-size: 15px;
  --font-sans: "Iowan Old Style", "Palatino Linotype", Palatino, Georgia, "Liberation Serif", serif;
  --font-heading: var(--font-sans);
}

html, body { margin: 0; color: var(--ink); background: #43201e; }

/* A leaf of faintly squared paper, in a leather cover. */
.album {
  position: relative;
  box-sizing: border-box;
  display: grid;
  grid-template: "plate title" auto "plate margin" minmax(0, 1fr) "footer margin" var(--footer, 2.4rem) / minmax(0, 1fr) 19.5rem;
  gap: 0.5rem 1.5rem;
  height: calc(100dvh - 16px);
  margin: 8px;
  padding: 1.25rem 1.25rem 1.25rem 1.5rem;
  border-radius: 3px 12px 12px 3px;
  background:
    linear-gradient(90deg, #5a3c1e30, transparent 2rem),
    linear-gradient(#8a6d3b12 1px, transparent 0) 0 0 / 9px 9px,
    linear-gradient(90deg, #8a6d3b12 1px, transparent 0) 0 0 / 9px 9px,
    var(--paper);
  box-shadow: 2px 2px 0 #d9ccab, 4px 4px 0 #b9aa87;
}

.album > header { grid-area: title; text-align: center; }
.album > header p { margin: 0; }
.folio { position: absolute; right: 0.9rem; top: 0.25rem; margin: 0; color: var(--faded); font-size: 0.72rem; font-style: italic; }
h1 { margin: 0; font-size: 2rem; font-weight: 400; font-variant: small-caps; letter-spacing: 0.05em; }

.plate {
  grid-area: plate;
  position: relative;
  overflow: hidden;
  outline: 2px solid var(--ink);
  outline-offset: 4px;
  box-shadow: 0 0 0 1px var(--ink);
}

.plate canvas { position: absolute; inset: 0; width: 100%; height: 100%; touch-action: none; }
.plate canvas:focus-visible { outline-offset: -3px; }
.plate canvas.pointing { cursor: pointer; }

/* src/lettering.stet leaves room for labels of these sizes. */
.labels span {
  position: absolute;
  translate: -50% -50%;
  font-weight: 700;
  letter-spacing: 0.08em;
  line-height: 1;
  text-transform: uppercase;
  white-space: nowrap;
  pointer-events: none;
  user-select: none;
  -webkit-text-stroke: 0.25em #f6edd6d0;
  paint-order: stroke;
}

.labels :is(.sender, .addressee) {
  padding: 0.2em 0.35em 0.15em;
  color: #fffcf2;
  background: var(--ink);
  -webkit-text-stroke: 0;
}

.labels :is(.sender, .addressee)::before { display: block; font-size: 0.7em; text-align: center; }
.labels .sender::before { content: "from"; }
.labels .addressee::before { content: "to"; }

.labels .held {
  rotate: -7deg;
  padding: 0.15em 0.3em 0.1em;
  color: #fffcf2;
  background: var(--red);
  font-size: 0.8em;
  -webkit-text-stroke: 0;
}

/* These are on slips of paper, since the canvas may be black or have any picture. */
.hint, .no-gpu {
  position: absolute;
  top: 0.6rem;
  left: 50%;
  translate: -50%;
  width: max-content;
  max-width: 90%;
  margin: 0;
  padding: 0.2rem 0.8rem;
  border: 1px solid var(--ink);
  background: var(--paper);
  text-align: center;
  pointer-events: none;
}

.no-gpu { top: 45%; }

/* Under the map */

.album > footer { grid-area: footer; display: flex; align-items: center; gap: 0.3rem 1.5rem; margin: 0.2rem 0 -0.6rem; }
.gazette { flex: 1; min-width: 0; }
.gazette p { margin: 0; overflow: hidden; line-height: 1.2; text-overflow: ellipsis; white-space: nowrap; }
.headline { font-size: clamp(0.9rem, 1.3vw, 1.15rem); }
.state { display: flex; gap: 0 0.3em; }
.bulletin { flex: none; color: #0c6a36; font-size: 0.87rem; font-weight: 700; line-height: 1.2; }
.tally { display: flex; margin: 0; font-variant-numeric: lining-nums tabular-nums; }
.tally div { position: relative; display: flex; flex-direction: column-reverse; width: 4.4rem; text-align: center; }
.tally dd { margin: 0; font-size: 1.2rem; line-height: 1.1; }
.tally dt { color: var(--faded); font-size: 0.8rem; font-style: italic; font-weight: 400; line-height: 1.1; }
.tally div + div::before { content: "+"; position: absolute; top: 0; left: 0; translate: -50%; color: var(--faded); }
.tally div:nth-child(2)::before { content: "="; }
.album .stranded { color: var(--red); }

/* These change all the time, so they get layers of their own, and the paper isn't painted again. */
.tally, .labels, .purse { will-change: transform; }
.labels { position: absolute; inset: 0; contain: strict; pointer-events: none; }

/* The margin */

/* If there's too little room the notes scroll, and the controls stay put under them. */
aside { grid-area: margin; display: grid; grid-template: minmax(0, 1fr) auto / minmax(0, 1fr); gap: 0.6rem; }
.notes { display: flex; flex-direction: column; gap: 0.6rem; overflow-y: auto; padding: 0 3px; }
aside section { display: grid; gap: 0.4rem; }
aside p { margin: 0; line-height: 1.3; }
.aside { color: var(--faded); font-size: 0.87rem; font-style: italic; line-height: 1.3; }
aside .aside { text-align: center; }

h2 {
  display: flex;
  align-items: center;
  gap: 0.6rem;
  margin: 0;
  font-size: 0.74rem;
  letter-spacing: 0.16em;
  text-transform: uppercase;
}

h2::before, h2::after { content: ""; flex: 1; border-top: 1px solid #3a2a2070; }
button, select { border: 1px solid #3a2a2070; color: var(--ink); background-color: #fffaea; box-shadow: none; }
button[aria-pressed="true"] { border-color: var(--ink); background: #fff; box-shadow: 0 0 0 1.5px var(--ink); }

.pens { display: grid; grid-template-columns: 1fr 1fr auto; gap: 0.5rem; }
.pens button:not(.icon) { padding-inline: 0.4rem; }
.swatch { flex: none; width: 2rem; height: 9px; box-sizing: border-box; border-block: 1px solid #5e3510; }
.swatch:not(.equal) {
  background:
    repeating-linear-gradient(45deg, #f4c445 0 5px, #5e3510 0 7px) top / 100% 50% no-repeat,
    repeating-linear-gradient(135deg, #f4c445 0 5px, #5e3510 0 7px) bottom / 100% 50% no-repeat;
}
.swatch.equal { border-block: 3px solid #1b3572; background: #fffcf2; }

.ends { display: grid; grid-template-columns: 1fr auto 1fr; gap: 0.4rem; }
aside select { width: 100%; min-width: 0; }
.sieve { justify-self: center; font-weight: 400; }
.verdict { font-size: 1.25rem; text-align: center; }
.stops { font-size: 0.87rem; text-align: center; }
aside button.link { border: 0; color: inherit; background: none; font: inherit; text-decoration: underline dotted; }
aside button.link:hover { color: var(--violet); }

/* The route book */

.route-book { position: relative; outline: none; }
.route-book h2 label { font: inherit; }
.shelf { display: flex; gap: 0.4rem; }
.shelf button { flex: none; }

/* This much is brought into view as a book opens, so that a long one is shown from its top. */
#book-opening { position: absolute; inset: 0 0 auto; height: min(100%, 48dvh); pointer-events: none; }

.book { padding: 0.4rem 0.5rem; border: 1px solid #3a2a2070; border-left: 4px solid var(--violet); background: #fffaea; font-size: 0.87rem; line-height: 1.3; }
.book h3 { margin: 0; color: var(--faded); font-size: inherit; font-style: italic; font-weight: 400; }
.book ul { margin: 0; padding: 0; list-style: none; }
.book .route { margin-bottom: 0.3rem; font-size: 1rem; }
.stale { padding: 0 0.3em; border: 1px solid; color: var(--red); font-size: 0.75rem; white-space: nowrap; }
.lines li { margin: 0; border-top: 1px solid #3a2a2030; }
.line { display: grid; grid-template-columns: 1fr auto; gap: 0 0.5rem; padding: 0.25rem; }
button.line { width: 100%; height: auto; border: 0; border-radius: 0; background: none; font: inherit; text-align: left; white-space: normal; outline-offset: -2px; }
button.line.traced { background: #5a22c820; }
.line.silent, .way { color: var(--faded); }
.remark { font-style: italic; }
.best .remark { color: #0c7a3e; font-style: normal; font-weight: 700; }
.way { grid-column: 1 / -1; }
.length { color: var(--ink); }
.book .holding { padding-block: 0.25rem; border-top: 1px solid #3a2a2070; }
.bundles { display: grid; grid-template-columns: 1fr 1fr; gap: 0.25rem; }
.bundles li { margin: 0; }
.bundles button { justify-content: start; width: 100%; height: auto; min-height: 1.7rem; padding: 0 0.4rem; font-size: inherit; font-variant-numeric: lining-nums tabular-nums; }

/* The book may scroll the notes, and then the pens and Undo stay at their top. */
@media (width >= 56rem) and (height >= 560px) and (orientation: landscape) {
  .notes:has(.book) { scroll-padding-top: 3rem; }
  .notes:has(.book) > section:first-child { display: contents; }
  .notes:has(.book) .pens { position: sticky; top: 0; z-index: 1; margin: -0.45rem -3px; padding: 0.25rem 3px; background: var(--paper); }
}

.controls { grid-template-columns: 1fr 6rem; align-items: center; padding: 0 3px 3px; }
.controls label { font-weight: 400; }
.controls .pause { grid-area: 1 / 2 / 3; }
.controls button { flex: auto; padding-inline: 0.4rem; }
.buttons { grid-column: 1 / -1; display: flex; flex-wrap: wrap; gap: 0.4rem; }

.toasts { --toasts-inset: auto auto 5rem 2.5rem; }
.toast { border: 1px solid var(--ink); color: var(--ink); background: var(--paper); }

/* Short of this width, the gazette has no room beside the tally. */
@media (width < 68rem) {
  .album { --footer: 4.8rem; }
  .album > footer { flex-direction: column; text-align: center; }
  .gazette { max-width: 100%; }
  .state { justify-content: center; }
}

/* Here a stop's words need a line of their own, which is kept between stops so that nothing jumps. */
@media (68rem <= width < 76rem), (width < 56rem), (orientation: portrait) {
  .state { flex-direction: column; }
  .stopping .bulletin { min-height: 1.2em; }
}

/* In a narrow or upright window the margin goes under the map, and the page scrolls. */
@media (width < 56rem), (orientation: portrait) {
  .album {
    grid-template: "title" "plate" "footer" "margin" / minmax(0, 1fr);
    gap: 0.8rem;
    height: auto;
    margin: 4px 6px 8px 0;
    padding: 1rem 0.7rem;
  }

  /* The map, the gazette and Resume fit on the screen together. */
  .plate { width: 100%; max-height: min(85dvh, 100dvh - 5rem); aspect-ratio: 1.12; }
  .album > footer { flex-direction: column; margin: 0; text-align: center; }
  .gazette { box-sizing: border-box; flex: none; width: 100%; min-height: 3.3rem; padding-inline: clamp(0px, 100% - 26rem, 6.3rem) 6.3rem; }
  .gazette p { white-space: normal; }

  /* It's pinned to the top of the album's footer, so that it stays under a finger from stop to stop. */
  .controls .pause { position: absolute; grid-area: footer; inset: 0.25rem 0 auto auto; width: 6rem; height: 2.75rem; }
  .controls { grid-template-columns: 1fr; }
  aside { justify-self: center; width: min(100%, 26rem); }
  .notes { overflow: visible; }
  .route-book { order: -1; }  /* The map and the book can then be seen together. */
  .hint { font-size: 0.8rem; }
  .toasts { --toasts-inset: auto 1rem 8.25rem auto; }  /* This is above the controls. */
}
