<svg xmlns="http://www.w3.org/2000/svg" width="1200" height="800" viewBox="0 0 300 200" preserveAspectRatio="xMidYMid slice" fill="white" stroke="black" stroke-width="1.1" stroke-linejoin="round" stroke-linecap="round">
  <defs>
    <pattern id="sky" width="300" height="2.2" patternUnits="userSpaceOnUse"><path d="M0 1H300" stroke-width=".45"/></pattern>
    <pattern id="light" width="2.2" height="2.2" patternUnits="userSpaceOnUse" patternTransform="rotate(-28)"><path d="M-1-1h5v5h-5z" stroke="none"/><path d="M-1 1h5" stroke-width=".55"/></pattern>
    <pattern id="dark" width="1.8" height="1.8" patternUnits="userSpaceOnUse" patternTransform="rotate(40)"><path d="M-1-1h5v5h-5z" stroke="none"/><path d="M-1 .9h5M.9-1v5" stroke-width=".7"/></pattern>
    <pattern id="upright" width="2" height="2" patternUnits="userSpaceOnUse"><path d="M-1-1h5v5h-5z" stroke="none"/><path d="M1-1v5" stroke-width=".7"/></pattern>
  </defs>
  <path d="M0 0H300V200H0z" fill="url(#sky)" stroke="none"/>
  <path d="M150 120L480 120L478 155zM150 120L472 193L462 227zM150 120L447 263L430 294zM150 120L408 326L385 352zM150 120L356 378L327 398zM150 120L293 417L261 431zM150 120L223 442L189 448zM150 120L150 450L115 448zM150 120L77 442L43 432zM150 120L7 417L-24 400zM150 120L-56 378L-82 355zM150 120L-108 326L-128 297zM150 120L-147 263L-161 231zM150 120L-172 193L-178 159zM150 120L-180 120L-178 85zM150 120L-172 47L-162 13zM150 120L-147 -23L-130 -54zM150 120L-108 -86L-85 -112zM150 120L-56 -138L-27 -158zM150 120L7 -177L39 -191zM150 120L77 -202L111 -208zM150 120L150 -210L185 -208zM150 120L223 -202L257 -192zM150 120L293 -177L324 -160zM150 120L356 -138L382 -115zM150 120L408 -86L428 -57zM150 120L447 -23L461 9zM150 120L472 47L478 81z" stroke="none"/>
  <path transform="translate(18 52) scale(1.2)" d="M0 0a7 7 0 0 1 8-9a11 11 0 0 1 20-5a9 9 0 0 1 15 5a6 6 0 0 1 7 9z" stroke-width=".8"/>
  <path transform="translate(222 40) scale(1.15)" d="M0 0a7 7 0 0 1 8-9a11 11 0 0 1 20-5a9 9 0 0 1 15 5a6 6 0 0 1 7 9z" stroke-width=".8"/>
  <path d="M86 30q4-4 7 0q3-4 7-1M102 22q4-4 7 0q3-4 7-1M200 62q4-4 7 0q3-4 7-1" fill="none"/>
  <path d="M-2 128q45-34 100-6q70 20 120-6q40-18 84 6v80H-2z" fill="url(#light)"/>
  <path d="M-2 156q150-14 304 0v46H-2z"/>
  <path d="M80 112h140v44H80z"/><path d="M80 112h140v5H80z" fill="url(#upright)" stroke="none"/>
  <path d="M80 122h140M80 128h140M80 134h140M80 140h140M80 146h140M80 151h140" stroke-width=".35"/>
  <path d="M73 112l17-26h120l17 26z" fill="url(#dark)"/><path d="M196 86V72h9v14z" fill="url(#upright)"/>
  <path d="M140 76V50h20v26z"/><path d="M143 68v-9a7 7 0 0 1 14 0v9z" fill="black"/><path d="M145.5 65q1.5-9 4.5-9t4.5 9z" stroke="none"/>
  <path d="M136 50l14-21l14 21z" fill="url(#dark)"/><path d="M150 29V12"/><path d="M150 13q5-3 9 0t9 0v8q-5 3-9 0t-9 0z" fill="black"/>
  <path d="M124 157v-57l26-26l26 26v57z"/><path d="M170 96l6 5v56h-6z" fill="url(#upright)" stroke="none"/>
  <path d="M119 103l31-31l31 31" fill="none" stroke-width="3.5"/><circle cx="150" cy="101" r="8"/><path d="M150 95v6h4" fill="none"/>
  <path d="M139 156v-26a11 11 0 0 1 22 0v26z" fill="url(#dark)"/><path d="M150 119v37"/>
  <path d="M87 144v-16a6 6 0 0 1 12 0v16z" fill="black"/><path d="M93 122v22M87 130.8h12M87 137.4h12" stroke="white" stroke-width=".8"/><path d="M105 144v-16a6 6 0 0 1 12 0v16z" fill="black"/><path d="M111 122v22M105 130.8h12M105 137.4h12" stroke="white" stroke-width=".8"/><path d="M183 144v-16a6 6 0 0 1 12 0v16z" fill="black"/><path d="M189 122v22M183 130.8h12M183 137.4h12" stroke="white" stroke-width=".8"/><path d="M201 144v-16a6 6 0 0 1 12 0v16z" fill="black"/><path d="M207 122v22M201 130.8h12M201 137.4h12" stroke="white" stroke-width=".8"/>
  <path d="M135 156h30v3h-30zM131 159h38v3h-38z"/>
  <path d="M-2 162q70-5 133 0q-8 22-32 40H-2zM169 162q70-5 133 0v40H205q-28-18-36-40z" fill="url(#light)"/>
  <g transform="translate(38 166) scale(1.35)"><path d="M-4 0q3-12 1-26h6q-2 14 2 26z" fill="black"/><path d="M-16-20a11 11 0 0 1-8-18a12 12 0 0 1 9-19a14 14 0 0 1 27-2a12 12 0 0 1 12 19a11 11 0 0 1-7 20a20 12 0 0 1-33 0z" fill="url(#dark)"/><path d="M-17-38a9 9 0 0 1 6-15a11 11 0 0 1 20-2a8 8 0 0 1 2 14a9 7 0 0 1-14 4a8 6 0 0 1-14-1z" fill="url(#light)" stroke-width=".6"/></g>
  <g transform="translate(264 164) scale(1.15)"><path d="M-4 0q3-12 1-26h6q-2 14 2 26z" fill="black"/><path d="M-16-20a11 11 0 0 1-8-18a12 12 0 0 1 9-19a14 14 0 0 1 27-2a12 12 0 0 1 12 19a11 11 0 0 1-7 20a20 12 0 0 1-33 0z" fill="url(#dark)"/><path d="M-17-38a9 9 0 0 1 6-15a11 11 0 0 1 20-2a8 8 0 0 1 2 14a9 7 0 0 1-14 4a8 6 0 0 1-14-1z" fill="url(#light)" stroke-width=".6"/></g>
  <g fill="black"><g transform="translate(150 190) scale(1.5)"><circle cy="-16" r="2.6"/><path d="M-2.5-13h5l3.5 9h-4v4h-1.5v-4h-1v4h-1.5v-4h-4z" stroke-width=".4"/><path d="M2-12l4.5-5M-2-12l-3 5" stroke-width="1.3"/></g><g transform="translate(122 172) scale(0.8)"><circle cy="-16" r="2.6"/><path d="M-3-13h6v13h-2.4v-6h-1.2v6h-2.4z" stroke-width=".4"/><path d="M2-12l4.5-5M-2-12l-3 5" stroke-width="1.3"/></g><g transform="translate(112 180) scale(0.9)"><circle cy="-16" r="2.6"/><path d="M-2.5-13h5l3.5 9h-4v4h-1.5v-4h-1v4h-1.5v-4h-4z" stroke-width=".4"/><path d="M2-12l4.5-5M-2-12l-3 5" stroke-width="1.3"/></g><g transform="translate(100 188) scale(1)"><circle cy="-16" r="2.6"/><path d="M-3-13h6v13h-2.4v-6h-1.2v6h-2.4z" stroke-width=".4"/><path d="M2-12l4.5-5M-2-12l-3 5" stroke-width="1.3"/></g><g transform="translate(85 194) scale(1.05)"><circle cy="-16" r="2.6"/><path d="M-2.5-13h5l3.5 9h-4v4h-1.5v-4h-1v4h-1.5v-4h-4z" stroke-width=".4"/><path d="M2-12l4.5-5M-2-12l-3 5" stroke-width="1.3"/></g><g transform="translate(180 172) scale(0.8)"><circle cy="-16" r="2.6"/><path d="M-2.5-13h5l3.5 9h-4v4h-1.5v-4h-1v4h-1.5v-4h-4z" stroke-width=".4"/><path d="M2-12l4.5-5M-2-12l-3 5" stroke-width="1.3"/></g><g transform="translate(191 180) scale(0.9)"><circle cy="-16" r="2.6"/><path d="M-3-13h6v13h-2.4v-6h-1.2v6h-2.4z" stroke-width=".4"/><path d="M2-12l4.5-5M-2-12l-3 5" stroke-width="1.3"/></g><g transform="translate(203 187) scale(1)"><circle cy="-16" r="2.6"/><path d="M-2.5-13h5l3.5 9h-4v4h-1.5v-4h-1v4h-1.5v-4h-4z" stroke-width=".4"/><path d="M2-12l4.5-5M-2-12l-3 5" stroke-width="1.3"/></g><g transform="translate(219 194) scale(1.05)"><circle cy="-16" r="2.6"/><path d="M-3-13h6v13h-2.4v-6h-1.2v6h-2.4z" stroke-width=".4"/><path d="M2-12l4.5-5M-2-12l-3 5" stroke-width="1.3"/></g></g>
</svg>
