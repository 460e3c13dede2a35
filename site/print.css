@page { margin: 0 }

@media print {
  body { margin: 0 }
  .newsroom { display: block; height: auto; background: none }
  .newsroom > :not(.proofs), .handles, .invention { display: none }
  .proofs { overflow: visible; padding: 0; background: none }
  .proofs .proof { max-width: none; margin: 0; box-shadow: none; break-inside: avoid }
  .proof + .proof { break-before: page }
  .sheet { height: 100vh }

  /* Tinting a whole sheet takes a lot of ink, so that's left for those who ask. */
  .newsroom:not(.prints-tint) .sheet { --stock: white }
}
