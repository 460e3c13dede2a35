.dials {
  grid-area: dials;
  display: flex;
  flex-direction: column;
  align-items: center;
  gap: 0.6rem;
  padding: 1rem;
  overflow-y: auto;
}

.reshuffle { align-self: stretch; margin-top: 0.4rem }
.advice { margin: 0; font-size: 0.85rem; text-align: center }

.knob {
  position: relative;
  flex: none;
  width: 9.5rem;
  text-align: center;
  user-select: none;

  &.loudness { width: 12.5rem }

  svg { display: block; width: 100%; overflow: visible; cursor: grab; touch-action: none }
  svg:active { cursor: grabbing }

  p { display: grid; margin: -19% 0 0; line-height: 1.2; pointer-events: none }
  small { font-size: 0.7rem; letter-spacing: 0.12em; text-transform: uppercase; color: var(--muted-foreground) }
  strong { font: italic 700 1.25rem/1.2 var(--serif) }

  .stop { color: var(--muted-foreground) }
  .stop line { stroke: currentColor; stroke-width: 2 }
  .stop text { fill: currentColor; font: 17px var(--serif); text-anchor: middle }
  .is-chosen { color: var(--brass) }
  .is-chosen text { font-weight: 700 }

  .cap { transition: rotate 0.15s ease-out }
  .cap line { stroke: #2a1f0c; stroke-width: 5; stroke-linecap: round }
  .knurl { fill: #8f6a25; stroke: #8f6a25; stroke-width: 5; stroke-dasharray: 4.5 3.53 }
  .face { fill: var(--brass); stroke: #f3d68f; stroke-width: 1.5 }

  &.loudness {
    .knurl { fill: #7c1d16; stroke: #7c1d16 }
    .face { fill: #c0352a; stroke: #e8766b }
    .cap line { stroke: #fff4dc }
  }

  input:focus-visible + svg .face { stroke: white; stroke-width: 4 }
}
