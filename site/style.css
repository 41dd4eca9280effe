@import "stet/look";
@import "./print.css";

@palette { color: #1b2559 }

:root {
  --indigo: #171f52;
  --woad: #34499a;
  --ochre: #e0a02b;
  --rust: #b4531c;
  --cream: #f7ecd0;
  --font-sans: Rockwell, "Roboto Slab", Georgia, "DejaVu Serif", serif;
  --font-heading: var(--font-sans);
}

main {
  position: relative;
  display: grid;
  grid-template: auto minmax(0, 1fr) auto / minmax(0, 1fr);
  height: 100dvh;
  color: var(--indigo);
  background: var(--cream);
}

/* The layers of the cloth are painted separately, so that what moves doesn't repaint what's still. */
.cloth {
  position: relative;
  overflow: hidden;
  background: var(--woad);
  border-block: 4px solid var(--indigo);
  touch-action: none;
  -webkit-user-select: none;
  user-select: none;
  -webkit-tap-highlight-color: transparent;
}

.cloth > svg {
  position: absolute;
  inset: 0;
  width: 100%;
  height: 100%;
  will-change: transform;
}

.cloth::after {
  content: "";
  position: absolute;
  inset: 0;
  background: radial-gradient(closest-side, transparent 10%, #0b1038a0);
  opacity: 0;
  transition: opacity 0.3s;
  pointer-events: none;
}

.cloth.dusk::after { opacity: 1; transition-duration: 5s }

.selvedge {
  display: flex;
  align-items: center;
  justify-content: space-between;
  gap: 0.25rem 1.5rem;
  padding: 0.5rem 1.5rem;
}

h1 {
  margin: 0;
  font-size: clamp(1.2rem, 2.5vw, 2.2rem);
  font-weight: 800;
  letter-spacing: 0.04em;
  text-transform: uppercase;
  text-shadow: 0.09em 0.07em var(--ochre);
  white-space: nowrap;
}

header p { margin: 0; font-size: 1rem; font-style: italic; line-height: 1.25; text-align: end }
