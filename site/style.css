@import "stet/look";
@import "./src/picture/drawing.css";

@palette { color: #f2c661 }

:root {
  --ink: #2b2140;
  --paper: #fff8ea;
  --radius: 0.7rem;
  --font-size: 16px;
  --font-heading: "Iowan Old Style", "Palatino Linotype", Palatino, Georgia, "Liberation Serif", serif;
}

/* It's always night here, whichever look the device prefers. */
:root .dark {
  --background: #14112e;
  --foreground: #f3efff;
  --card: #211c47;
  --popover: #211c47;
  --muted: #2c2659;
  --muted-foreground: #bdb5e3;
  --secondary: #2c2659;
  --accent: #393272;
  --border: #3d3674;
  --input: #8f86cc;
}

body { background: #14112e }

.night {
  min-height: 100dvh;
  background:
    linear-gradient(var(--background) 7rem, transparent 12rem),
    url(./stars.svg),
    radial-gradient(120% 80% at 50% 100%, #2a2160, var(--background));
}

h1, h2 { font-family: var(--font-heading); letter-spacing: 0 }

.panel { padding: 1.1rem 1.25rem; border: 1px solid var(--border); border-radius: 1.1rem; background: var(--card) }

.paper { background: var(--paper); color: var(--ink) }

/* A statement is known everywhere by its number in a disc. */
.disc {
  display: inline-grid;
  place-items: center;
  flex: none;
  width: 1.45rem;
  height: 1.45rem;
  border-radius: 50%;
  background: var(--ink);
  color: var(--paper);
  font: 700 0.8rem var(--font-sans);
}

.eyebrow {
  margin: 0;
  font: 600 0.75rem var(--font-sans);
  letter-spacing: 0.09em;
  text-transform: uppercase;
  color: var(--muted-foreground);
}

@keyframes arrive { from { opacity: 0; translate: 0 0.4rem } }

@media (prefers-reduced-motion: reduce) {
  * { animation: none !important; transition: none !important }
}
