<svg xmlns="http://www.w3.org/2000/svg" width="1200" height="800" viewBox="0 0 300 200" preserveAspectRatio="xMidYMid slice" fill="white" stroke="black" stroke-width="1.1" stroke-linejoin="round" stroke-linecap="round">
  <defs>
    <pattern id="sky" width="300" height="2.2" patternUnits="userSpaceOnUse"><path d="M0 1H300" stroke-width=".45"/></pattern>
    <pattern id="light" width="2.2" height="2.2" patternUnits="userSpaceOnUse" patternTransform="rotate(-28)"><path d="M-1-1h5v5h-5z" stroke="none"/><path d="M-1 1h5" stroke-width=".55"/></pattern>
    <pattern id="dark" width="1.8" height="1.8" patternUnits="userSpaceOnUse" patternTransform="rotate(40)"><path d="M-1-1h5v5h-5z" stroke="none"/><path d="M-1 .9h5M.9-1v5" stroke-width=".7"/></pattern>
    <pattern id="upright" width="2" height="2" patternUnits="userSpaceOnUse"><path d="M-1-1h5v5h-5z" stroke="none"/><path d="M1-1v5" stroke-width=".7"/></pattern>
  </defs>
  <path d="M0 0H300V200H0z" fill="url(#sky)" stroke="none"/>
  <path d="M222 128L552 128L550 163zM222 128L544 201L534 235zM222 128L519 271L502 302zM222 128L480 334L457 360zM222 128L428 386L399 406zM222 128L365 425L333 439zM222 128L295 450L261 456zM222 128L222 458L187 456zM222 128L149 450L115 440zM222 128L79 425L48 408zM222 128L16 386L-10 363zM222 128L-36 334L-56 305zM222 128L-75 271L-89 239zM222 128L-100 201L-106 167zM222 128L-108 128L-106 93zM222 128L-100 55L-90 21zM222 128L-75 -15L-58 -46zM222 128L-36 -78L-13 -104zM222 128L16 -130L45 -150zM222 128L79 -169L111 -183zM222 128L149 -194L183 -200zM222 128L222 -202L257 -200zM222 128L295 -194L329 -184zM222 128L365 -169L396 -152zM222 128L428 -130L454 -107zM222 128L480 -78L500 -49zM222 128L519 -15L533 17zM222 128L544 55L550 89z" stroke="none"/>
  <circle cx="222" cy="128" r="27"/>
  <path transform="translate(14 60) scale(1.3)" d="M0 0a7 7 0 0 1 8-9a11 11 0 0 1 20-5a9 9 0 0 1 15 5a6 6 0 0 1 7 9z" stroke-width=".8"/>
  <path transform="translate(205 44) scale(1.2)" d="M0 0a7 7 0 0 1 8-9a11 11 0 0 1 20-5a9 9 0 0 1 15 5a6 6 0 0 1 7 9z" stroke-width=".8"/>
  <path d="M70 26q4-4 7 0q3-4 7-1M250 72q4-4 7 0q3-4 7-1M266 62q4-4 7 0q3-4 7-1" fill="none"/>
  <path d="M-2 130v-14q22-8 38-4q16 6 30 18z" fill="url(#dark)"/><path d="M16 113l2-26h7l2 25z"/><path d="M17 99h9v6h-9zM17 87v-6l4.5-5l4.5 5v6z" fill="black"/>
  <path d="M-2 130H302v72H-2z"/>
  <path d="M-24 133.0q4.0 -1.0 8.0 0t8.0 0t8.0 0t8.0 0t8.0 0t8.0 0t8.0 0t8.0 0t8.0 0t8.0 0t8.0 0t8.0 0t8.0 0t8.0 0t8.0 0t8.0 0t8.0 0t8.0 0t8.0 0t8.0 0t8.0 0t8.0 0t8.0 0t8.0 0t8.0 0t8.0 0t8.0 0t8.0 0t8.0 0t8.0 0t8.0 0t8.0 0t8.0 0t8.0 0t8.0 0t8.0 0t8.0 0t8.0 0t8.0 0t8.0 0t8.0 0t8.0 0" fill="none" stroke-width="0.60"/>
  <path d="M-12 135.5q4.5 -1.2 9.1 0t9.1 0t9.1 0t9.1 0t9.1 0t9.1 0t9.1 0t9.1 0t9.1 0t9.1 0t9.1 0t9.1 0t9.1 0t9.1 0t9.1 0t9.1 0t9.1 0t9.1 0t9.1 0t9.1 0t9.1 0t9.1 0t9.1 0t9.1 0t9.1 0t9.1 0t9.1 0t9.1 0t9.1 0t9.1 0t9.1 0t9.1 0t9.1 0t9.1 0t9.1 0t9.1 0t9.1 0" fill="none" stroke-width="0.67"/>
  <path d="M-19 138.2q5.1 -1.5 10.2 0t10.2 0t10.2 0t10.2 0t10.2 0t10.2 0t10.2 0t10.2 0t10.2 0t10.2 0t10.2 0t10.2 0t10.2 0t10.2 0t10.2 0t10.2 0t10.2 0t10.2 0t10.2 0t10.2 0t10.2 0t10.2 0t10.2 0t10.2 0t10.2 0t10.2 0t10.2 0t10.2 0t10.2 0t10.2 0t10.2 0t10.2 0t10.2 0" fill="none" stroke-width="0.74"/>
  <path d="M-7 141.2q5.7 -1.8 11.3 0t11.3 0t11.3 0t11.3 0t11.3 0t11.3 0t11.3 0t11.3 0t11.3 0t11.3 0t11.3 0t11.3 0t11.3 0t11.3 0t11.3 0t11.3 0t11.3 0t11.3 0t11.3 0t11.3 0t11.3 0t11.3 0t11.3 0t11.3 0t11.3 0t11.3 0t11.3 0t11.3 0t11.3 0t11.3 0" fill="none" stroke-width="0.81"/>
  <path d="M-14 144.4q6.2 -2.0 12.4 0t12.4 0t12.4 0t12.4 0t12.4 0t12.4 0t12.4 0t12.4 0t12.4 0t12.4 0t12.4 0t12.4 0t12.4 0t12.4 0t12.4 0t12.4 0t12.4 0t12.4 0t12.4 0t12.4 0t12.4 0t12.4 0t12.4 0t12.4 0t12.4 0t12.4 0t12.4 0" fill="none" stroke-width="0.88"/>
  <path d="M-21 147.8q6.8 -2.2 13.5 0t13.5 0t13.5 0t13.5 0t13.5 0t13.5 0t13.5 0t13.5 0t13.5 0t13.5 0t13.5 0t13.5 0t13.5 0t13.5 0t13.5 0t13.5 0t13.5 0t13.5 0t13.5 0t13.5 0t13.5 0t13.5 0t13.5 0t13.5 0t13.5 0" fill="none" stroke-width="0.95"/>
  <path d="M-9 151.4q7.3 -2.5 14.6 0t14.6 0t14.6 0t14.6 0t14.6 0t14.6 0t14.6 0t14.6 0t14.6 0t14.6 0t14.6 0t14.6 0t14.6 0t14.6 0t14.6 0t14.6 0t14.6 0t14.6 0t14.6 0t14.6 0t14.6 0t14.6 0t14.6 0" fill="none" stroke-width="1.02"/>
  <path d="M-16 155.2q7.9 -2.8 15.7 0t15.7 0t15.7 0t15.7 0t15.7 0t15.7 0t15.7 0t15.7 0t15.7 0t15.7 0t15.7 0t15.7 0t15.7 0t15.7 0t15.7 0t15.7 0t15.7 0t15.7 0t15.7 0t15.7 0t15.7 0t15.7 0" fill="none" stroke-width="1.09"/>
  <path d="M-23 159.2q8.4 -3.0 16.8 0t16.8 0t16.8 0t16.8 0t16.8 0t16.8 0t16.8 0t16.8 0t16.8 0t16.8 0t16.8 0t16.8 0t16.8 0t16.8 0t16.8 0t16.8 0t16.8 0t16.8 0t16.8 0t16.8 0" fill="none" stroke-width="1.16"/>
  <path d="M-11 163.5q8.9 -3.2 17.9 0t17.9 0t17.9 0t17.9 0t17.9 0t17.9 0t17.9 0t17.9 0t17.9 0t17.9 0t17.9 0t17.9 0t17.9 0t17.9 0t17.9 0t17.9 0t17.9 0t17.9 0t17.9 0" fill="none" stroke-width="1.23"/>
  <path d="M-18 168.0q9.5 -3.5 19.0 0t19.0 0t19.0 0t19.0 0t19.0 0t19.0 0t19.0 0t19.0 0t19.0 0t19.0 0t19.0 0t19.0 0t19.0 0t19.0 0t19.0 0t19.0 0t19.0 0t19.0 0" fill="none" stroke-width="1.30"/>
  <path d="M-6 172.7q10.1 -3.8 20.1 0t20.1 0t20.1 0t20.1 0t20.1 0t20.1 0t20.1 0t20.1 0t20.1 0t20.1 0t20.1 0t20.1 0t20.1 0t20.1 0t20.1 0t20.1 0t20.1 0" fill="none" stroke-width="1.37"/>
  <path d="M-13 177.6q10.6 -4.0 21.2 0t21.2 0t21.2 0t21.2 0t21.2 0t21.2 0t21.2 0t21.2 0t21.2 0t21.2 0t21.2 0t21.2 0t21.2 0t21.2 0t21.2 0t21.2 0" fill="none" stroke-width="1.44"/>
  <path d="M-20 182.8q11.2 -4.2 22.3 0t22.3 0t22.3 0t22.3 0t22.3 0t22.3 0t22.3 0t22.3 0t22.3 0t22.3 0t22.3 0t22.3 0t22.3 0t22.3 0t22.3 0" fill="none" stroke-width="1.51"/>
  <path d="M-8 188.2q11.7 -4.5 23.4 0t23.4 0t23.4 0t23.4 0t23.4 0t23.4 0t23.4 0t23.4 0t23.4 0t23.4 0t23.4 0t23.4 0t23.4 0t23.4 0t23.4 0" fill="none" stroke-width="1.58"/>
  <path d="M-15 193.8q12.2 -4.8 24.5 0t24.5 0t24.5 0t24.5 0t24.5 0t24.5 0t24.5 0t24.5 0t24.5 0t24.5 0t24.5 0t24.5 0t24.5 0t24.5 0" fill="none" stroke-width="1.65"/>
  <path d="M-22 199.6q12.8 -5.0 25.6 0t25.6 0t25.6 0t25.6 0t25.6 0t25.6 0t25.6 0t25.6 0t25.6 0t25.6 0t25.6 0t25.6 0t25.6 0" fill="none" stroke-width="1.72"/>
  <path d="M140 22v128" stroke-width="2.2"/><path d="M140 22l-20 4l20 6z" fill="black"/>
  <path d="M137 34q-38 46-52 102q28-6 52 2z"/><path d="M137 34q-16 50-14 101l14 3z" fill="url(#light)" stroke="none"/><path d="M137 34v104M113 70l24 3M101 94l36 3M92 116l45 3" stroke-width=".5"/>
  <path d="M144 36q42 48 54 104q-26-10-50-4q10-50-4-100z"/><path d="M144 36q24 52 20 98l-16 2q10-50-4-100z" fill="url(#light)" stroke="none"/>
  <path d="M78 146q64 6 128-4q-8 20-26 26H96q-12-8-18-22z" fill="black"/><path d="M84 152q58 6 116-4" stroke="white" stroke-width="1.6" fill="none"/>
  <g fill="black"><g transform="translate(104 153) scale(0.9)"><circle cy="-16" r="2.6"/><path d="M-3-13h6v13h-2.4v-6h-1.2v6h-2.4z" stroke-width=".4"/><path d="M2-12l4.5-5M-2-12l-3 5" stroke-width="1.3"/></g></g>
</svg>
