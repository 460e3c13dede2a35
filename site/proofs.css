.proofs {
  grid-area: proofs;
  overflow-y: auto;
  padding: 1.25rem 1.75rem 0;
  background: radial-gradient(ellipse at 50% 20%, #3d4a41, #1b221e 85%);
}

.proof {
  position: relative;
  max-width: 58rem;
  margin: 0 auto 1.25rem;
  box-shadow: 0 1px 2px #0008, 0 14px 40px #0009;

  /* This is the height that's left under the toolbar, in the proportions of A4. */
  .is-whole-page & { max-width: calc((100dvh - 6rem) * 210 / 297) }
}

.handle {
  position: absolute;
  pointer-events: none;

  > * { pointer-events: auto }
}

.opener {
  position: absolute;
  inset: 0 -5px;
  border-radius: 3px;
  cursor: pointer;

  .handle:hover & { background: #d9a44124; outline: 2px solid var(--brass) }

  /* The notch belongs to whatever is printed in it. The rest is cut wide, to keep its outline. */
  .is-notched & {
    clip-path: polygon(
      -2px -2px,
      calc(100% + 2px) -2px,
      calc(100% + 2px) calc(100% + 2px),
      var(--notch-right) calc(100% + 2px),
      var(--notch-right) var(--notch-top),
      -2px var(--notch-top)
    );
  }
}

.invention {
  position: absolute;

  > .offer { position: absolute; inset: 0; width: 100%; height: 100%; min-height: 0; border-radius: 3px; cursor: pointer }
  > .offer:is(:hover, :focus-visible, [aria-expanded=true]) { background: #d9a44124; outline: 2px solid var(--brass) }
}

.tack {
  position: absolute;
  top: -0.85rem;
  right: -0.7rem;
  z-index: 1;
  display: grid;
  place-items: center;
  width: 1.65rem;
  height: 1.65rem;
  min-height: 0;
  padding: 0;
  border-radius: 50%;
  background: #2a2520;
  color: white;
  box-shadow: 0 2px 5px #0008;
  opacity: 0;

  .handle:hover & { opacity: 1 }
  &[aria-pressed=true] { opacity: 1; background: var(--pin); rotate: 30deg }

  /* A finger can't hover, so it would press these without seeing them. */
  @media (pointer: coarse) { &[aria-pressed=false] { display: none } }
}

@media screen and (prefers-reduced-motion: no-preference) {
  .piece { transition: transform 0.3s cubic-bezier(0.2, 0.8, 0.2, 1) }
}
