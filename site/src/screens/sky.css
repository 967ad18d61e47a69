.sky { position: relative; width: min(100%, 56rem); margin: 1rem 0 -0.5rem }
svg { display: block; width: 100%; stroke-linecap: round; stroke-linejoin: round }

.beam { stroke: var(--accent-color); stroke-width: 4; stroke-dasharray: 0 18; opacity: 0.6; animation: beam 1s linear infinite }
.hill { fill: #332b63 }
.house { fill: #4c4290 }
.window { fill: #ffd966 }
.mount { fill: none; stroke: #a9a2d8; stroke-width: 4 }
.bowl { fill: #ece8ff }
.dish { transition: rotate 0.7s ease-in-out }

.star {
  position: absolute;
  display: grid;
  justify-items: center;
  gap: 0;
  width: max-content;
  padding: 0.5rem 0.6rem;
  translate: -50% -1.2rem;
  line-height: 1.3;

  b, small { padding: 0 0.3rem; border-radius: 0.4rem; background: #17133399 }
  b { font: 700 1.05rem var(--font-heading) }
  small { color: var(--muted-foreground) }
  .best { color: #ffd966 }
  &:hover .glow { scale: 1 }
  &[aria-pressed="true"] { background: none; color: var(--accent-color) }
  &[aria-pressed="true"] .glow { scale: 1; animation: ping 1.8s ease-out infinite }
}

.glow {
  width: 1.4rem;
  height: 1.4rem;
  margin-bottom: 0.6rem;
  border-radius: 50%;
  background: radial-gradient(#fff 25%, var(--accent-color) 65%);
  box-shadow: 0 0 1.4rem 0.3rem var(--accent-color);
  scale: 0.6;
  transition: scale 0.3s;
}

@media (width < 40rem) {
  .sky { margin-top: 2.2rem }
  .star { padding-inline: 0; font-size: 0.85rem }
  .star b { font-size: 0.9rem }
  .star small { font-size: 0.75rem }
  .glow { margin-bottom: 0.1rem }
}

@keyframes beam { to { stroke-dashoffset: -18 } }
@keyframes ping {
  from { outline: 2px solid var(--accent-color); outline-offset: 0 }
  to { outline: 2px solid transparent; outline-offset: 1.4rem }
}
