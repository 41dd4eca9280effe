@import "stet/look";
@import "./print.css";

@palette { color: #1b2559 }

:root {
  --indigo: #171f52;
  --woad: #34499a;
  --ochre: #e0a02b;
  --rust: #b4531c;
  --cream: #f7ecd0;
  --font-sans: Rockwell, "Roboto Slab", Georgia, "DejaVu Serif", serif;
  --font-heading: var(--font-sans);
}

/* In a window that's too short for the green, the page scrolls. */
main {
  position: relative;
  display: grid;
  grid-template: auto minmax(11rem, 1fr) auto auto / minmax(0, 1fr);
  min-height: 100dvh;
  color: var(--indigo);
  background: var(--cream);
}

/* The layers of the cloth are painted separately, so that what moves doesn't repaint what's still. */
.cloth {
  position: relative;
  container-type: size;
  overflow: hidden;
  background: var(--woad);
  border-block: 4px solid var(--indigo);
  touch-action: none;
  -webkit-user-select: none;
  user-select: none;
  -webkit-tap-highlight-color: transparent;
}

.cloth > svg {
  position: absolute;
  inset: 0;
  width: 100%;
  height: 100%;
  will-change: transform;
}

/* A layer for every flower and ripple would cost the page's thread more than repainting them. */
.cloth > .green { will-change: transform, contents }

.cloth::after {
  content: "";
  position: absolute;
  inset: 0;
  background: radial-gradient(closest-side, transparent 10%, #0b103880);
  opacity: 0;
  transition: opacity 0.3s;
  pointer-events: none;
}

.cloth.dusk::after { opacity: 1; transition-duration: 5s }

.selvedge {
  display: flex;
  align-items: center;
  justify-content: space-between;
  gap: 0.25rem 1.5rem;
  padding: 0.5rem 1.5rem;
}

h1 {
  margin: 0;
  font-size: clamp(1.2rem, 2.5vw, 2.2rem);
  font-weight: 800;
  letter-spacing: 0.04em;
  text-transform: uppercase;
  text-shadow: 0.09em 0.07em var(--ochre);
  white-space: nowrap;
}

.commentary { display: grid; align-items: center }
.commentary .room { visibility: hidden }
header p { grid-area: 1 / 1; margin: 0; font-size: 1rem; font-style: italic; line-height: 1.25rem; text-align: end }

footer.selvedge { flex-wrap: wrap; align-items: end; justify-content: center; column-gap: 3vw }
.group { display: grid; gap: 0.15rem }
.title { font-size: 0.7rem; font-weight: 700; line-height: 1.15; letter-spacing: 0.1em; text-transform: uppercase }
.choices { display: flex; border: 2px solid; box-shadow: 3px 2px var(--ochre) }

.choices label {
  position: relative;
  display: block;
  flex: auto;
  padding: 0.25rem 0.8rem;
  color: inherit;
  font-size: 0.9rem;
  text-align: center;
  white-space: nowrap;
}

.choices input { position: absolute; inset: 0; width: 100%; height: 100%; margin: 0; opacity: 0; cursor: pointer }
.choices label:hover { background: var(--ochre) }
.choices label:has(:checked) { color: var(--cream); background: var(--indigo) }
.choices label:has(:focus-visible) { z-index: 1; outline: 3px solid var(--rust) }

@media (forced-colors: active) {
  .choices label:has(:checked) { forced-color-adjust: none; color: HighlightText; background: Highlight; outline-color: CanvasText }
}

footer button, .book button, .slip button {
  position: relative;
  height: auto;
  min-height: 0;
  padding: 0.25rem 1rem;
  color: inherit;
  font-size: 0.9rem;
  font-weight: 700;
  line-height: inherit;
  background: var(--ochre);
  border: 2px solid;
  border-radius: 0;
  box-shadow: 3px 2px var(--rust);
}

@media (hover: hover) {
  footer button:hover, .book button:hover { background: var(--cream) }
}

/* The scorebook. Nothing in it changes size, so neither does the green. */
.book { display: grid; grid-template-columns: 27rem minmax(0, 1fr); align-items: center; gap: 0.25rem 1.5rem; padding: 0.4rem 1.5rem 0 }
.buttons { display: grid; grid-template-columns: 1.1fr 0.9fr 0.95fr 1.05fr; gap: 0.5rem }
.book button { gap: 0.3em; min-width: 0; height: 2.4rem; padding: 0; white-space: nowrap; touch-action: manipulation }
.book button[aria-disabled="true"] { background: none; border-style: dashed; box-shadow: none; opacity: 0.7 }
.book [data-marks-beat] { touch-action: none }
.book .record[aria-pressed="true"] { color: var(--cream); background: #a52c14; border-color: var(--indigo); box-shadow: 3px 2px var(--ochre) }
.book .shortcut { padding-inline: 0.3em; font-size: 0.8em; line-height: 1.3; border: 1px solid }
.paper { display: grid; grid-template-columns: minmax(0, 1fr) auto; column-gap: 0.5rem }
.entry { grid-column: 1 / 3; display: flex; justify-content: space-between; gap: 0.5rem; margin: 0; overflow: hidden; font-size: 0.8rem; line-height: 1rem; white-space: nowrap }
.entry strong { flex: none }
.entry span { overflow: hidden; text-overflow: ellipsis }

.score {
  position: relative;
  height: 3.2rem;
  contain: strict;
  forced-color-adjust: none;
  background:
    repeating-linear-gradient(0deg, #f7ecd012 0 1px, transparent 1px 3px),
    radial-gradient(circle at 50% 100%, #34499a70 0 3px, transparent 3.5px 7px, #34499a70 7.5px 9px, transparent 9.5px 12px, #34499a70 12.5px 14px, transparent 14.5px) 0 100% / 28px 16px,
    var(--indigo);
  border: 2px solid var(--indigo);
  box-shadow: 3px 2px var(--ochre);
}

.score.taking { border-color: #c2361a; box-shadow: 3px 2px #c2361a }
.score > svg { position: absolute; inset: 5px 8px; width: calc(100% - 16px); height: calc(100% - 10px); overflow: visible }
.bookmark { position: absolute; inset: 0 8px; will-change: translate }
.bookmark::before { content: ""; position: absolute; inset: 0 auto 0 -1px; width: 2px; background: var(--cream) }

/* The switch stands beside the marks that it moves, so it takes no height from the green. */
.strict {
  display: grid;
  grid-template-columns: auto 2em auto;
  place-content: center;
  place-items: center;
  gap: 0.1em 0.3em;
  padding: 0 0.35em;
  color: inherit;
  font-size: 0.9rem;
  font-weight: 700;
  line-height: 1;
  white-space: nowrap;
  border: 2px solid var(--indigo);
  box-shadow: 3px 2px var(--ochre);
  cursor: pointer;
  touch-action: manipulation;
  -webkit-user-select: none;
  user-select: none;
}

.strict .name { grid-column: 1 / 4 }
.strict .shortcut { line-height: 1.1 }
.strict:has(:checked) { color: var(--cream); background: var(--indigo) }
.strict:has(:focus-visible) { outline: 3px solid var(--rust) }

.strict input {
  width: 2em;
  height: 1em;
  margin: 0;
  color: inherit;
  font-size: inherit;
  background: radial-gradient(closest-side, currentColor 65%, transparent 72%) 0 / 50% 100% no-repeat;
  border: 1px solid;
  outline: none;
}

.strict input:checked { color: var(--ochre); background-position: 100% }

@media (forced-colors: active) {
  .strict input { forced-color-adjust: none; color: CanvasText }
  .strict input:checked { color: inherit }
  .strict:has(:checked), .book .record[aria-pressed="true"] { forced-color-adjust: none; color: HighlightText; background: Highlight; outline-color: CanvasText }
}

@media (max-width: 860px) {
  .book { grid-template-columns: 20rem minmax(0, 1fr); column-gap: 0.8rem }
  .book button, .strict { font-size: 0.78rem }
}

/* Notices lie over the title, and leave the green where it is. */
.toasts { --toasts-inset: 0.3rem auto auto 0.3rem }

.toast, .slip {
  color: var(--indigo);
  font-size: 0.85rem;
  background: var(--cream);
  border: 2px solid;
  border-radius: 0;
  box-shadow: 3px 2px var(--rust);
}

.slip { position: fixed; inset: 0.2rem 0.4rem auto 0.2rem; z-index: 2; display: grid; grid-template-columns: minmax(0, 1fr) auto; gap: 0.2rem 0.5rem; max-width: 36rem; padding: 0.2rem 0.5rem 0.35rem }
.slip p { grid-column: 1 / 3; margin: 0; font-size: 0.78rem; line-height: 1.15 }
.slip input { height: 1.8rem; min-height: 0; border-radius: 0 }
.slip button { padding-block: 0 }

/* A browser only shows a title to the mouse, so this shows it to the keyboard. */
.tip {
  display: none;
  position: absolute;
  inset: auto -2px calc(100% + 0.6rem);
  padding: 0.3rem;
  font-size: 0.78rem;
  font-weight: 400;
  line-height: 1.2;
  white-space: normal;
  background: var(--cream);
  border: 2px solid;
  pointer-events: none;
}

:focus-visible > .tip { display: block }

@media (max-width: 640px) {
  .selvedge { padding: 0.4rem 0.7rem }
  header.selvedge { flex-direction: column; gap: 0 }
  .book { grid-template-columns: minmax(0, 1fr); padding: 0.1rem 0.7rem 0 }
  .book .buttons { order: 1; gap: 0.4rem }
  .book button { height: 2rem; font-size: 0.75rem }
  .entry { font-size: 0.75rem }
  .score { height: 2.2rem }
  .strict { font-size: 0.75rem }
  header p { font-size: 0.82rem; line-height: 1rem; text-align: center }
  .group { flex: 100%; grid-template-columns: 5.2rem 1fr; align-items: center }
  .group:nth-child(2) { flex: 50%; order: 1 }
  footer button { order: 1; padding-inline: 0.6rem; font-size: 0.78rem }
  .title { font-size: 0.62rem; letter-spacing: 0.03em }
  .choices label { padding-inline: 0.2rem; font-size: 0.78rem }
}

@media (max-width: 559px) and (max-height: 640px) {
  .selvedge { padding-block: 0.2rem }
  footer.selvedge { padding-block: 0.35rem 0.3rem }
  h1 { font-size: 0.95rem; line-height: 1.1 }
}

/* A phone on its side has no height to spare, so the words move to a column beside the green. */
@media (max-height: 500px) and (min-width: 560px) {
  main { grid-template: 1fr auto auto / 14.5rem minmax(0, 1fr) }
  .book { grid-area: 3 / 1 / 4 / 3; grid-template-columns: 17rem minmax(0, 1fr); gap: 0.7rem; padding: 0 0.6rem 0.2rem }
  .book .buttons { order: 0; gap: 0.35rem }
  .book button { height: 2.1rem; font-size: 0.66rem }
  .entry { font-size: 0.72rem; line-height: 0.9rem }
  .score { height: 1.9rem }
  .strict { margin-block: -1px; font-size: 0.66rem }
  .cloth { grid-area: 1 / 2 / 3; border-block: none }
  .selvedge { padding: 0.25rem 0.6rem }
  header.selvedge { flex-direction: column; justify-content: start }
  h1 { font-size: 0.95rem; text-align: center; white-space: normal }
  header p { font-size: 0.8rem; line-height: 1rem; text-align: center }
  .group { flex: 100%; grid-template-columns: none }
  .choices label { padding-inline: 0.1rem; font-size: 0.7rem }
}
