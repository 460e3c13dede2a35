/* The newspaper itself. Its lengths are tenths of a millimeter, as in press/frame.stet. */

@font-face { font-family: "Front Page Blackletter"; src: url(./fonts/blackletter.ttf) }
@font-face { font-family: "Front Page Slab"; src: url(./fonts/slab.ttf) }
@font-face { font-family: "Front Page Poster"; src: url(./fonts/poster.ttf) }
@font-face { font-family: "Front Page Roman"; src: url(./fonts/spare_serif.ttf) }
@font-face { font-family: "Front Page Roman"; src: url(./fonts/spare_serif_bold.ttf); font-weight: 700 }
@font-face { font-family: "Front Page Roman"; src: url(./fonts/spare_serif_bold_italic.ttf); font-weight: 700; font-style: italic }
@font-face { font-family: "Front Page Gothic"; src: url(./fonts/spare_sans_bold.ttf); font-weight: 700 }
@font-face { font-family: "Front Page Gothic"; src: url(./fonts/spare_sans_bold_italic.ttf); font-weight: 700; font-style: italic }

.sheet {
  --ink: #1c1a17;
  --stock: #f6f0df;
  --spot: var(--ink);
  --film: grayscale(1) contrast(1.1);
  display: block;
  width: 100%;
  color: var(--ink);
  fill: var(--ink);
  text-rendering: geometricPrecision;

  .roman { font-family: "Times New Roman", "Liberation Serif", Tinos, Times, serif }
  .gothic { font-family: Arial, "Liberation Sans", Arimo, Helvetica, sans-serif }
  .spare-roman { font-family: "Front Page Roman", serif }
  .spare-gothic { font-family: "Front Page Gothic", sans-serif }
  .slab { font-family: "Front Page Slab", serif }
  .poster { font-family: "Front Page Poster", sans-serif }
  .blackletter { font-family: "Front Page Blackletter", serif }
  .bold { font-weight: 700 }
  .italic { font-style: italic }
  .capitals { text-transform: uppercase }

  .stock { fill: var(--stock) }
  image { mix-blend-mode: multiply; filter: var(--film) }
  .box { fill: none }
  .ear .box, .border { fill: none; stroke: var(--ink); stroke-width: 2 }
  .pattern-0 { stroke-width: 6 }
  .pattern-2 { stroke-width: 6; stroke-dasharray: 0 12; stroke-linecap: round }
  .pattern-3 { stroke-width: 4 }
  .mount, .inlay { fill: none; stroke: var(--spot) }
  .mount { stroke-width: 4 }
  .inlay { stroke-width: 1.5 }
  .motif { fill: var(--spot); fill-rule: evenodd }
  .motif.ground { opacity: 0.25 }
  .ring { fill: none; stroke: var(--spot); stroke-width: 2 }
  .writing-line { stroke: var(--ink); stroke-width: 2; stroke-dasharray: 2 8 }
  .emblem svg { width: 24px; height: 24px; stroke-width: 1.3; color: var(--spot) }

  .is-loud-lead .as-headline { fill: var(--spot) }

  &.is-loud .flash {
    .box { fill: var(--spot); stroke: none }
    text { fill: var(--stock) }
  }
}

.era-victorian { --ink: #2b2015; --stock: #efe2c2; --film: sepia(1) saturate(0.6) }
.era-jazz_age.is-loud, .era-jazz_age .is-loud-lead { --spot: #a8281e }
.era-postwar .column-rule, .era-tabloid .column-rule, .era-modern .column-rule { display: none }
.era-postwar { --stock: #f4f1e8; --spot: #b3261e }

.era-tabloid {
  --ink: #121212;
  --stock: #f7f6f2;
  --spot: #d8161d;
  --film: saturate(1.2);

  .is-loud-lead .as-headline { fill: var(--ink) }
  .nameplate .box { fill: var(--spot) }
  .nameplate text, .dateline text { fill: white }
  .dateline .box { fill: var(--ink) }
}

.era-modern {
  --ink: #17191c;
  --stock: #fff;
  --spot: #14507e;
  --film: none;

  .is-loud-lead .as-headline { fill: var(--ink) }
  .nameplate text, .as-byline { fill: var(--spot) }
  .as-subheading { fill: #4b5158 }
  .ear .box { stroke: none }
  .rule { fill: #9aa1a8 }
}

/* Each period mounts its greetings and ornaments in its own way. */
.sheet.era-victorian .inlay { stroke-width: 4; stroke-dasharray: 0 8; stroke-linecap: round; rx: 16px }
.sheet.era-jazz_age .inlay { rx: 22px }
.sheet.era-postwar .mount { rx: 22px }
.sheet.era-tabloid .mount { stroke-width: 7 }
.sheet.era-modern .mount { stroke-width: 2 }
.sheet.era-modern .greeting .mount { fill: #14507e0d }

.era-postwar, .era-tabloid, .era-modern {
  .inlay { display: none }
  .as-title { fill: var(--spot) }
}
