<svg xmlns="http://www.w3.org/2000/svg" width="1200" height="800" viewBox="0 0 300 200" preserveAspectRatio="xMidYMid slice" fill="white" stroke="black" stroke-width="1.1" stroke-linejoin="round" stroke-linecap="round">
  <defs>
    <pattern id="sky" width="300" height="2.2" patternUnits="userSpaceOnUse"><path d="M0 1H300" stroke-width=".45"/></pattern>
    <pattern id="light" width="2.2" height="2.2" patternUnits="userSpaceOnUse" patternTransform="rotate(-28)"><path d="M-1-1h5v5h-5z" stroke="none"/><path d="M-1 1h5" stroke-width=".55"/></pattern>
    <pattern id="dark" width="1.8" height="1.8" patternUnits="userSpaceOnUse" patternTransform="rotate(40)"><path d="M-1-1h5v5h-5z" stroke="none"/><path d="M-1 .9h5M.9-1v5" stroke-width=".7"/></pattern>
    <pattern id="upright" width="2" height="2" patternUnits="userSpaceOnUse"><path d="M-1-1h5v5h-5z" stroke="none"/><path d="M1-1v5" stroke-width=".7"/></pattern>
  </defs>
  <path d="M0 0H300V200H0z" fill="url(#sky)" stroke="none"/>
  <path d="M150 95L480 95L478 130zM150 95L472 168L462 202zM150 95L447 238L430 269zM150 95L408 301L385 327zM150 95L356 353L327 373zM150 95L293 392L261 406zM150 95L223 417L189 423zM150 95L150 425L115 423zM150 95L77 417L43 407zM150 95L7 392L-24 375zM150 95L-56 353L-82 330zM150 95L-108 301L-128 272zM150 95L-147 238L-161 206zM150 95L-172 168L-178 134zM150 95L-180 95L-178 60zM150 95L-172 22L-162 -12zM150 95L-147 -48L-130 -79zM150 95L-108 -111L-85 -137zM150 95L-56 -163L-27 -183zM150 95L7 -202L39 -216zM150 95L77 -227L111 -233zM150 95L150 -235L185 -233zM150 95L223 -227L257 -217zM150 95L293 -202L324 -185zM150 95L356 -163L382 -140zM150 95L408 -111L428 -82zM150 95L447 -48L461 -16zM150 95L472 22L478 56z" stroke="none"/>
  <path d="M-5 8Q75 44 150 10Q225 44 305 8" fill="none"/>
  <path d="M-2 9L15 16L6 30z" fill="black"/>
  <path d="M20 18L38 22L29 37z" fill="white"/>
  <path d="M43 23L60 26L51 42z" fill="url(#light)"/>
  <path d="M65 26L82 26L74 43z" fill="black"/>
  <path d="M87 26L104 24L96 42z" fill="white"/>
  <path d="M109 23L126 19L118 38z" fill="url(#light)"/>
  <path d="M131 17L147 11L139 31z" fill="black"/>
  <path d="M153 11L169 17L161 31z" fill="white"/>
  <path d="M174 19L191 23L182 38z" fill="url(#light)"/>
  <path d="M196 24L213 26L204 42z" fill="black"/>
  <path d="M218 26L235 26L226 43z" fill="white"/>
  <path d="M240 26L257 23L249 42z" fill="url(#light)"/>
  <path d="M262 22L280 18L271 37z" fill="black"/>
  <path d="M285 16L302 9L294 30z" fill="white"/>
  <path d="M-2 168H302v34H-2z" fill="url(#light)"/>
  <ellipse cx="158" cy="183" rx="88" ry="10" fill="url(#dark)" stroke="none"/>
  <ellipse cx="150" cy="176" rx="84" ry="12"/>
  <path d="M84 138v34a66 9 0 0 0 132 0v-34z" fill="url(#upright)"/>
  <path d="M190 138v41q26 -3 26 -7v-34z" fill="url(#dark)" stroke="none"/>
  <path d="M84 138v7q7.3 13 14.7 5.5q7.3 13 14.7 1.8q7.3 13 14.7 1.0q7.3 13 14.7 0.4q7.3 13 14.7 0.0q7.3 13 14.7 -0.4q7.3 13 14.7 -1.0q7.3 13 14.7 -1.8q7.3 13 14.7 -5.5v-7z"/><ellipse cx="150" cy="138" rx="66" ry="9"/>
  <path d="M102 108v29a48 6 0 0 0 96 0v-29z" fill="url(#upright)"/>
  <path d="M179 108v34q19 -2 19 -5v-29z" fill="url(#dark)" stroke="none"/>
  <path d="M102 108v7q8.0 13 16.0 4.8q8.0 13 16.0 1.3q8.0 13 16.0 0.4q8.0 13 16.0 -0.4q8.0 13 16.0 -1.3q8.0 13 16.0 -4.8v-7z"/><ellipse cx="150" cy="108" rx="48" ry="6"/>
  <path d="M120 82v25a30 4 0 0 0 60 0v-25z" fill="url(#upright)"/>
  <path d="M168 82v28q12 -1 12 -3v-25z" fill="url(#dark)" stroke="none"/>
  <path d="M120 82v7q7.5 13 15.0 3.5q7.5 13 15.0 0.5q7.5 13 15.0 -0.5q7.5 13 15.0 -3.5v-7z"/><ellipse cx="150" cy="82" rx="30" ry="4"/>
  <path d="M128 83V63h4v20z" fill="url(#light)"/><path d="M130 61q-6-4 0-13q6 9 0 13z" fill="black"/>
  <path d="M138 83V63h4v20z" fill="url(#light)"/><path d="M140 61q-6-4 0-13q6 9 0 13z" fill="black"/>
  <path d="M148 83V63h4v20z" fill="url(#light)"/><path d="M150 61q-6-4 0-13q6 9 0 13z" fill="black"/>
  <path d="M158 83V63h4v20z" fill="url(#light)"/><path d="M160 61q-6-4 0-13q6 9 0 13z" fill="black"/>
  <path d="M168 83V63h4v20z" fill="url(#light)"/><path d="M170 61q-6-4 0-13q6 9 0 13z" fill="black"/>
  <g transform="translate(38 0)"><path d="M-9 120h18q2 30-8 36v22l8 4h-18l8-4v-22q-10-6-8-36z"/><path d="M-9 131h18q0 20-9 24q-9-4-9-24z" fill="url(#dark)"/><circle cx="-2" cy="112" r="1.5"/><circle cx="4" cy="104" r="2"/></g>
  <g transform="translate(262 0)"><path d="M-9 120h18q2 30-8 36v22l8 4h-18l8-4v-22q-10-6-8-36z"/><path d="M-9 131h18q0 20-9 24q-9-4-9-24z" fill="url(#dark)"/><circle cx="-2" cy="112" r="1.5"/><circle cx="4" cy="104" r="2"/></g>
</svg>
