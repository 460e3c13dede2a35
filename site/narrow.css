/* On a tablet the dials go above the paper. On a phone everything is in one column. */

@media screen and (max-width: 72rem) {
  .newsroom {
    grid-template: "toolbar toolbar" auto "stories dials" auto "stories proofs" minmax(0, 1fr) / 20rem minmax(0, 1fr);
  }

  .dials { flex-flow: row wrap; justify-content: center; gap: 0.25rem 0.75rem; padding: 0.6rem 1rem }
  .knob, .knob.loudness { width: min(7.5rem, 28vw) }
  .knob .stop text { font-size: 21px }
  .knob p { margin-top: -12% }
  .knob strong { font-size: 1.1rem }
  .reshuffle { align-self: center }
  .advice { flex-basis: 100% }
}

@media screen and (max-width: 48rem) {
  .newsroom { grid-template: "toolbar" auto "dials" auto "proofs" auto "stories" 1fr / minmax(0, 1fr); height: auto; min-height: 100dvh }
  .toolbar { flex-wrap: wrap; justify-content: space-between; gap: 0.25rem 0; padding-inline: 0.5rem }
  .toolbar h1 { flex-basis: 100%; text-align: center }
  .whole-page { display: none }
  .reshuffle { flex-basis: 100% }
  .proofs { padding: 0.9rem 0.75rem 0 }
}
