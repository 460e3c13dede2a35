<svg xmlns="http://www.w3.org/2000/svg" width="1200" height="800" viewBox="0 0 300 200" preserveAspectRatio="xMidYMid slice" fill="white" stroke="black" stroke-width="1.1" stroke-linejoin="round" stroke-linecap="round">
  <defs>
    <pattern id="sky" width="300" height="2.2" patternUnits="userSpaceOnUse"><path d="M0 1H300" stroke-width=".45"/></pattern>
    <pattern id="light" width="2.2" height="2.2" patternUnits="userSpaceOnUse" patternTransform="rotate(-28)"><path d="M-1-1h5v5h-5z" stroke="none"/><path d="M-1 1h5" stroke-width=".55"/></pattern>
    <pattern id="dark" width="1.8" height="1.8" patternUnits="userSpaceOnUse" patternTransform="rotate(40)"><path d="M-1-1h5v5h-5z" stroke="none"/><path d="M-1 .9h5M.9-1v5" stroke-width=".7"/></pattern>
    <pattern id="upright" width="2" height="2" patternUnits="userSpaceOnUse"><path d="M-1-1h5v5h-5z" stroke="none"/><path d="M1-1v5" stroke-width=".7"/></pattern>
  </defs>
  <path d="M0 0H300V200H0z" fill="url(#sky)" stroke="none"/>
  <path d="M150 90L480 90L478 125zM150 90L472 163L462 197zM150 90L447 233L430 264zM150 90L408 296L385 322zM150 90L356 348L327 368zM150 90L293 387L261 401zM150 90L223 412L189 418zM150 90L150 420L115 418zM150 90L77 412L43 402zM150 90L7 387L-24 370zM150 90L-56 348L-82 325zM150 90L-108 296L-128 267zM150 90L-147 233L-161 201zM150 90L-172 163L-178 129zM150 90L-180 90L-178 55zM150 90L-172 17L-162 -17zM150 90L-147 -53L-130 -84zM150 90L-108 -116L-85 -142zM150 90L-56 -168L-27 -188zM150 90L7 -207L39 -221zM150 90L77 -232L111 -238zM150 90L150 -240L185 -238zM150 90L223 -232L257 -222zM150 90L293 -207L324 -190zM150 90L356 -168L382 -145zM150 90L408 -116L428 -87zM150 90L447 -53L461 -21zM150 90L472 17L478 51z" stroke="none"/>
  <path d="M-2 172H302v30H-2z" fill="url(#light)"/>
  <g transform="translate(150 0) scale(1 1)">
    <path d="M34 48c36-14 38 40-10 52l1-6c36-10 34-46 9-39z"/><path d="M48 168q62-34 42-116" fill="none" stroke-width="1.6"/>
    <path transform="translate(58 162) rotate(86)" d="M0 0q-7-10 0-21q7 11 0 21z" fill="black"/><path transform="translate(58 162) rotate(18)" d="M0 0q-7-10 0-21q7 11 0 21z" fill="url(#light)"/>
    <path transform="translate(71 151) rotate(76)" d="M0 0q-7-10 0-21q7 11 0 21z" fill="black"/><path transform="translate(71 151) rotate(8)" d="M0 0q-7-10 0-21q7 11 0 21z" fill="url(#light)"/>
    <path transform="translate(81 140) rotate(67)" d="M0 0q-7-10 0-21q7 11 0 21z" fill="black"/><path transform="translate(81 140) rotate(-1)" d="M0 0q-7-10 0-21q7 11 0 21z" fill="url(#light)"/>
    <path transform="translate(88 126) rotate(58)" d="M0 0q-7-10 0-21q7 11 0 21z" fill="black"/><path transform="translate(88 126) rotate(-10)" d="M0 0q-7-10 0-21q7 11 0 21z" fill="url(#light)"/>
    <path transform="translate(93 111) rotate(49)" d="M0 0q-7-10 0-21q7 11 0 21z" fill="black"/><path transform="translate(93 111) rotate(-19)" d="M0 0q-7-10 0-21q7 11 0 21z" fill="url(#light)"/>
    <path transform="translate(95 95) rotate(39)" d="M0 0q-7-10 0-21q7 11 0 21z" fill="black"/><path transform="translate(95 95) rotate(-29)" d="M0 0q-7-10 0-21q7 11 0 21z" fill="url(#light)"/>
    <path transform="translate(94 77) rotate(30)" d="M0 0q-7-10 0-21q7 11 0 21z" fill="black"/><path transform="translate(94 77) rotate(-38)" d="M0 0q-7-10 0-21q7 11 0 21z" fill="url(#light)"/>
    <path transform="translate(91 58) rotate(21)" d="M0 0q-7-10 0-21q7 11 0 21z" fill="black"/><path transform="translate(91 58) rotate(-47)" d="M0 0q-7-10 0-21q7 11 0 21z" fill="url(#light)"/>
  </g>
  <g transform="translate(150 0) scale(-1 1)">
    <path d="M34 48c36-14 38 40-10 52l1-6c36-10 34-46 9-39z"/><path d="M48 168q62-34 42-116" fill="none" stroke-width="1.6"/>
    <path transform="translate(58 162) rotate(86)" d="M0 0q-7-10 0-21q7 11 0 21z" fill="black"/><path transform="translate(58 162) rotate(18)" d="M0 0q-7-10 0-21q7 11 0 21z" fill="url(#light)"/>
    <path transform="translate(71 151) rotate(76)" d="M0 0q-7-10 0-21q7 11 0 21z" fill="black"/><path transform="translate(71 151) rotate(8)" d="M0 0q-7-10 0-21q7 11 0 21z" fill="url(#light)"/>
    <path transform="translate(81 140) rotate(67)" d="M0 0q-7-10 0-21q7 11 0 21z" fill="black"/><path transform="translate(81 140) rotate(-1)" d="M0 0q-7-10 0-21q7 11 0 21z" fill="url(#light)"/>
    <path transform="translate(88 126) rotate(58)" d="M0 0q-7-10 0-21q7 11 0 21z" fill="black"/><path transform="translate(88 126) rotate(-10)" d="M0 0q-7-10 0-21q7 11 0 21z" fill="url(#light)"/>
    <path transform="translate(93 111) rotate(49)" d="M0 0q-7-10 0-21q7 11 0 21z" fill="black"/><path transform="translate(93 111) rotate(-19)" d="M0 0q-7-10 0-21q7 11 0 21z" fill="url(#light)"/>
    <path transform="translate(95 95) rotate(39)" d="M0 0q-7-10 0-21q7 11 0 21z" fill="black"/><path transform="translate(95 95) rotate(-29)" d="M0 0q-7-10 0-21q7 11 0 21z" fill="url(#light)"/>
    <path transform="translate(94 77) rotate(30)" d="M0 0q-7-10 0-21q7 11 0 21z" fill="black"/><path transform="translate(94 77) rotate(-38)" d="M0 0q-7-10 0-21q7 11 0 21z" fill="url(#light)"/>
    <path transform="translate(91 58) rotate(21)" d="M0 0q-7-10 0-21q7 11 0 21z" fill="black"/><path transform="translate(91 58) rotate(-47)" d="M0 0q-7-10 0-21q7 11 0 21z" fill="url(#light)"/>
  </g>
  <path d="M112 38q0 66 32 78v16q-4 12-20 16h52q-16-4-20-16v-16q32-12 32-78z"/>
  <path d="M172 40q2 56-20 76v18q2 10 10 14h14q-16-4-20-16v-16q32-12 32-78z" fill="url(#dark)" stroke="none"/>
  <path d="M113 40q0 58 26 73q-18-22-19-73z" fill="url(#upright)" stroke="none"/><ellipse cx="150" cy="38" rx="39" ry="7" fill="url(#dark)" stroke-width="1.8"/>
  <ellipse cx="150" cy="120" rx="11" ry="3"/><path d="M147 58l4 11h12l-9 7l3 12l-10-7l-10 7l3-12l-9-7h12z" fill="black"/>
  <path d="M118 148h64v26h-64zM111 174h78v8h-78z" fill="black"/><path d="M131 154h38v14h-38z"/><path d="M136 159h28M140 163h20" stroke-width=".7"/>
</svg>
