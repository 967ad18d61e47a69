/* How the pictograms and the room are drawn. */
.drawing {
  stroke: var(--ink);
  stroke-width: 2.4;
  stroke-linecap: round;
  stroke-linejoin: round;

  .ink { fill: var(--ink); stroke: none }
  .glass { fill: #ffffff1f }
  .shine { fill: none; stroke: #ffffffb8; stroke-width: 2.6 }
}

.pictogram { width: var(--picture, 2.5rem); height: var(--picture, 2.5rem); stroke-width: 3; flex: none }
.pictured { display: inline-flex; align-items: center; gap: 0.3rem; flex: none }

.sign {
  width: calc(var(--picture, 2.5rem) * 0.9);
  height: calc(var(--picture, 2.5rem) * 0.6);
  flex: none;
  fill: none;
  stroke: currentColor;
  stroke-width: 3;
  stroke-linecap: round;

  .dot { fill: currentColor }
}

.ollo { --accent-color: #f0a6dc; --wall: #cdeae2; --floor: #ecd3a4; --trim: #4f9c9c; --sky: #3c4a9b; --land: #58b9d0 }
.varrow { --accent-color: #ffb27d; --wall: #f6dcc0; --floor: #c99a7c; --trim: #96503f; --sky: #7a3562; --land: #3a2138 }
.thrum { --accent-color: #f7d154; --wall: #fbeab4; --floor: #cfd8a0; --trim: #b07f33; --sky: #2d6470; --land: #d9a441 }

.room-picture { display: block; width: 100%; height: auto }
.close-up { --pointer: none }

.scene {
  stroke-width: 2;

  .wall { fill: var(--wall); stroke: none }
  .floor { fill: var(--floor) }
  .trim { fill: var(--trim) }
  .sky { fill: var(--sky) }
  .land { fill: var(--land) }
  .joints { fill: none; stroke: var(--trim); opacity: 0.25 }
  .shadow { fill: var(--ink); stroke: none; opacity: 0.2 }
  .filling { stroke-opacity: 0.45; stroke-width: 1.5 }
  .film { stroke: none; opacity: 0.38 }
  .dashed-window { fill: #ffffff9e; stroke-dasharray: 4 4; stroke-width: 1.5 }
  .dashed-window + * > .filling { stroke-opacity: 1; stroke-dasharray: 4 4 }
  .through { opacity: 0.5 }
  .spare[data-thing="you"] > .body, .spare[data-thing="you"] > .front .through { filter: sepia(0.75); stroke-dasharray: 2.5 3 }
  .film, .through, .glass, .shine, .shadow, .fittings, .atmosphere, .pointer { pointer-events: none }
  [data-thing] { cursor: pointer }
  [data-thing]:hover:not(:has([data-thing]:hover)) > .body { filter: drop-shadow(0 0 3px #fff) }

  .atmosphere {
    .tint { stroke: none; opacity: 0.5 }
    .drift { stroke: none; opacity: 0.75; animation: drift 22s linear infinite }
    &[data-atmosphere="air"] { opacity: 0.3 }
    &:is([data-atmosphere="snow"], [data-atmosphere="feathers"]) .drift { animation-direction: reverse }
  }

  .hose {
    fill: none;

    .casing { stroke-width: 8 }
    .bore { stroke: #7fd08a; stroke-width: 5 }
    .flow { stroke: #f2fff0; stroke-width: 3; stroke-dasharray: 1 15; animation: flow 1.2s linear infinite }
    circle { fill: #d9a441 }
  }

  .cage {
    fill: #8e8aa8;

    > path { stroke: #4c4668; stroke-width: 3 }
    .padlock path { fill: none }
    .padlock rect { fill: #ffd966 }
  }

  .string { stroke-width: 1.5 }

  .thermometer {
    --mercury: #7a7392;
    stroke-width: 1.5;

    &.hot { --mercury: #d63a2e }
    &.cold { --mercury: #2a76c9 }
    rect { fill: #fffdf7 }
    path { stroke: var(--mercury); stroke-width: 3.5 }
    circle { fill: var(--mercury); stroke: none }
    text { fill: var(--ink); stroke: none; font: 700 13px var(--font-sans); text-anchor: middle }
  }

  .pointer path { display: var(--pointer, inline); fill: #ffd966; animation: bob 1.1s ease-in-out infinite alternate }
}

@keyframes drift { to { transform: translate(-190px, -150px) } }
@keyframes flow { to { stroke-dashoffset: -16 } }
@keyframes bob { to { transform: translateY(-7px) } }
