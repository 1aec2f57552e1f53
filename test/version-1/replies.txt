{"reviews":[{"id":"0664888ed70511e27c29bee05e5e2458","kind":"reopening","stage":"awaiting_agency","cells":5,"made_at":"2027-01-08T05:52:15.050Z","field":{"member_id":"m0664888ed6b958bde791f5e9ec3b1f50","name":"field_officer","at":"2027-01-08T05:52:15.050Z"}},{"id":"0664888ed701295f568ec0da06414858","kind":"closure","stage":"awaiting_field","cells":5,"made_at":"2027-01-08T05:52:15.049Z"},{"id":"0664888ed6fd4185ce6ed1dba06d77f7","kind":"reopening","stage":"approved","cells":5,"made_at":"2027-01-08T05:52:15.048Z","field":{"member_id":"m0664888ed6b958bde791f5e9ec3b1f50","name":"field_officer","at":"2027-01-08T05:52:15.048Z"},"agency":{"member_id":"m0664888ed6d7e229fca82a77413230b9","name":"agency_head","at":"2027-01-08T05:52:15.049Z"}}]}
{"id":"0664888ed70511e27c29bee05e5e2458","kind":"reopening","stage":"awaiting_agency","cells":5,"made_at":"2027-01-08T05:52:15.050Z","field":{"member_id":"m0664888ed6b958bde791f5e9ec3b1f50","name":"field_officer","at":"2027-01-08T05:52:15.050Z"},"rows":["...","#.."],"changed":["***","-**"],"affected":[{"grower":"Wes","lease":"west","cells":3}],"stations":[{"station":{"name":"s0","at":{"x":0,"y":0}},"finding":{"verdict":"passing","samples":1,"high_samples":0,"geometric_mean":3.00}}],"limits":{"typical":14.0,"high":43.0,"max_percent_high":10,"min_samples":1,"max_samples":1,"max_age_days":3660}}
<svg xmlns="http://www.w3.org/2000/svg" width="816" height="306" font-family="sans-serif" font-size="13">
<pattern id="hatch" width="8" height="8" patternUnits="userSpaceOnUse"><path d="M0 8L8 0" stroke="#0007"/></pattern>
<rect width="100%" height="100%" fill="white"/>
<g transform="translate(24 24)">
<path fill='#d9d2b8' d='M0 64h64v64h-64z'/><path fill='#a8d8f0' d='M0 0h192v64h-192zM64 64h128v64h-128z'/><path fill='#e0705f' d=''/><path fill='#a9adb5' d=''/><path fill='#f3cd62' d=''/>
<g opacity='0.6'><polyline points='32,32 96,32' fill='none' stroke='#222' stroke-width='3'/><text x='43' y='26'>s0</text><circle cx='32' cy='32' r='7' fill='none' stroke='#0b6fb8' stroke-width='2'/></g>
<path fill="url(#hatch)" d="M0 0h192v64h-192zM64 64h128v64h-128z"/>
</g>
<g transform="translate(24 176)"><rect y='0' width='16' height='16' fill='#d9d2b8'/><text x='24' y='13'>Land</text><rect y='22' width='16' height='16' fill='#a8d8f0'/><text x='24' y='35'>Open</text><rect y='44' width='16' height='16' fill='#e0705f'/><text x='24' y='57'>Closed: a failing station reaches it</text><rect y='66' width='16' height='16' fill='#a9adb5'/><text x='24' y='79'>Closed: too few samples</text><rect y='88' width='16' height='16' fill='#f3cd62'/><text x='24' y='101'>Closed: clean, and waiting for signatures</text><g opacity='0.6'><circle cx='368' cy='8' r='7' fill='none' stroke='#0b6fb8' stroke-width='2'/></g><text x='384' y='13'>Passing station</text><g opacity='0.6'><polygon points='360,22 376,22 376,38 360,38' fill='none' stroke='#7a0c0c' stroke-width='2'/></g><text x='384' y='35'>Failing station</text><g opacity='0.6'><polygon points='368,43 377,52 368,61 359,52' fill='none' stroke='#333333' stroke-width='2'/></g><text x='384' y='57'>Station with too few samples</text><g opacity='0.6'><polyline points='360,74 376,74' fill='none' stroke='#222' stroke-width='3'/></g><text x='384' y='79'>Guarded line</text><rect x='360' y='88' width='16' height='16' fill='url(#hatch)'/><text x='384' y='101'>Changed by this review</text></g>
</svg>
{"id":"0664888ed701295f568ec0da06414858","kind":"closure","stage":"awaiting_field","cells":5,"made_at":"2027-01-08T05:52:15.049Z","rows":["XXX","#XX"],"changed":["***","-**"],"affected":[{"grower":"Wes","lease":"west","cells":3}],"stations":[{"station":{"name":"s0","at":{"x":0,"y":0}},"finding":{"verdict":"failing","samples":1,"high_samples":1,"geometric_mean":900.00}}],"limits":{"typical":14.0,"high":43.0,"max_percent_high":10,"min_samples":1,"max_samples":1,"max_age_days":3660}}
<svg xmlns="http://www.w3.org/2000/svg" width="816" height="306" font-family="sans-serif" font-size="13">
<pattern id="hatch" width="8" height="8" patternUnits="userSpaceOnUse"><path d="M0 8L8 0" stroke="#0007"/></pattern>
<rect width="100%" height="100%" fill="white"/>
<g transform="translate(24 24)">
<path fill='#d9d2b8' d='M0 64h64v64h-64z'/><path fill='#a8d8f0' d=''/><path fill='#e0705f' d='M0 0h192v64h-192zM64 64h128v64h-128z'/><path fill='#a9adb5' d=''/><path fill='#f3cd62' d=''/>
<g opacity='0.6'><text x='43' y='26'>s0</text><polygon points='24,24 40,24 40,40 24,40' fill='none' stroke='#7a0c0c' stroke-width='2'/></g>
<path fill="url(#hatch)" d="M0 0h192v64h-192zM64 64h128v64h-128z"/>
</g>
<g transform="translate(24 176)"><rect y='0' width='16' height='16' fill='#d9d2b8'/><text x='24' y='13'>Land</text><rect y='22' width='16' height='16' fill='#a8d8f0'/><text x='24' y='35'>Open</text><rect y='44' width='16' height='16' fill='#e0705f'/><text x='24' y='57'>Closed: a failing station reaches it</text><rect y='66' width='16' height='16' fill='#a9adb5'/><text x='24' y='79'>Closed: too few samples</text><rect y='88' width='16' height='16' fill='#f3cd62'/><text x='24' y='101'>Closed: clean, and waiting for signatures</text><g opacity='0.6'><circle cx='368' cy='8' r='7' fill='none' stroke='#0b6fb8' stroke-width='2'/></g><text x='384' y='13'>Passing station</text><g opacity='0.6'><polygon points='360,22 376,22 376,38 360,38' fill='none' stroke='#7a0c0c' stroke-width='2'/></g><text x='384' y='35'>Failing station</text><g opacity='0.6'><polygon points='368,43 377,52 368,61 359,52' fill='none' stroke='#333333' stroke-width='2'/></g><text x='384' y='57'>Station with too few samples</text><g opacity='0.6'><polyline points='360,74 376,74' fill='none' stroke='#222' stroke-width='3'/></g><text x='384' y='79'>Guarded line</text><rect x='360' y='88' width='16' height='16' fill='url(#hatch)'/><text x='384' y='101'>Changed by this review</text></g>
</svg>
{"id":"0664888ed6fd4185ce6ed1dba06d77f7","kind":"reopening","stage":"approved","cells":5,"made_at":"2027-01-08T05:52:15.048Z","field":{"member_id":"m0664888ed6b958bde791f5e9ec3b1f50","name":"field_officer","at":"2027-01-08T05:52:15.048Z"},"agency":{"member_id":"m0664888ed6d7e229fca82a77413230b9","name":"agency_head","at":"2027-01-08T05:52:15.049Z"},"rows":["...","#.."],"changed":["***","-**"],"affected":[{"grower":"Wes","lease":"west","cells":3}],"stations":[{"station":{"name":"s0","at":{"x":0,"y":0}},"finding":{"verdict":"passing","samples":1,"high_samples":0,"geometric_mean":2.00}}],"limits":{"typical":14.0,"high":43.0,"max_percent_high":10,"min_samples":1,"max_samples":1,"max_age_days":3660}}
<svg xmlns="http://www.w3.org/2000/svg" width="816" height="306" font-family="sans-serif" font-size="13">
<pattern id="hatch" width="8" height="8" patternUnits="userSpaceOnUse"><path d="M0 8L8 0" stroke="#0007"/></pattern>
<rect width="100%" height="100%" fill="white"/>
<g transform="translate(24 24)">
<path fill='#d9d2b8' d='M0 64h64v64h-64z'/><path fill='#a8d8f0' d='M0 0h192v64h-192zM64 64h128v64h-128z'/><path fill='#e0705f' d=''/><path fill='#a9adb5' d=''/><path fill='#f3cd62' d=''/>
<g opacity='0.6'><polyline points='32,32 96,32' fill='none' stroke='#222' stroke-width='3'/><text x='43' y='26'>s0</text><circle cx='32' cy='32' r='7' fill='none' stroke='#0b6fb8' stroke-width='2'/></g>
<path fill="url(#hatch)" d="M0 0h192v64h-192zM64 64h128v64h-128z"/>
</g>
<g transform="translate(24 176)"><rect y='0' width='16' height='16' fill='#d9d2b8'/><text x='24' y='13'>Land</text><rect y='22' width='16' height='16' fill='#a8d8f0'/><text x='24' y='35'>Open</text><rect y='44' width='16' height='16' fill='#e0705f'/><text x='24' y='57'>Closed: a failing station reaches it</text><rect y='66' width='16' height='16' fill='#a9adb5'/><text x='24' y='79'>Closed: too few samples</text><rect y='88' width='16' height='16' fill='#f3cd62'/><text x='24' y='101'>Closed: clean, and waiting for signatures</text><g opacity='0.6'><circle cx='368' cy='8' r='7' fill='none' stroke='#0b6fb8' stroke-width='2'/></g><text x='384' y='13'>Passing station</text><g opacity='0.6'><polygon points='360,22 376,22 376,38 360,38' fill='none' stroke='#7a0c0c' stroke-width='2'/></g><text x='384' y='35'>Failing station</text><g opacity='0.6'><polygon points='368,43 377,52 368,61 359,52' fill='none' stroke='#333333' stroke-width='2'/></g><text x='384' y='57'>Station with too few samples</text><g opacity='0.6'><polyline points='360,74 376,74' fill='none' stroke='#222' stroke-width='3'/></g><text x='384' y='79'>Guarded line</text><rect x='360' y='88' width='16' height='16' fill='url(#hatch)'/><text x='384' y='101'>Changed by this review</text></g>
</svg>
