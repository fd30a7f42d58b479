<svg xmlns="http://www.w3.org/2000/svg" viewBox="0 0 624 604" font-family="Arial, Helvetica, 'Liberation Sans', sans-serif" fill="#22282f">
<title>Parallel stories</title>
<rect width="624" height="604" fill="#fff"/>
<g class="header" transform="translate(32 32)">
<text x="0" y="26" font-size="26" font-weight="700" xml:space="preserve">Parallel stories</text>
<rect x="0" y="44" width="560" height="61" rx="4" fill="#ffe58a" stroke="#9a6700" stroke-width="3" stroke-dasharray="none"/>
<text x="12" y="73" font-size="17" font-weight="700" xml:space="preserve">This week’s lesson: First</text>
<text x="12" y="90" font-size="12" font-weight="400" xml:space="preserve">A 1 · B 4</text>
</g>
<g class="chart" transform="translate(58 191)">
<g class="ribbon">
<path d="M194 118 C254 118 254 118 314 118" fill="none" stroke="#fff" stroke-width="23"/>
<path d="M194 118 C254 118 254 118 314 118" fill="none" stroke="#b4cbe0" stroke-width="20"/>
</g>
<g class="ribbon">
<path d="M194 155 C254 155 254 155 314 155" fill="none" stroke="#fff" stroke-width="23"/>
<path d="M194 155 C254 155 254 155 314 155" fill="none" stroke="#b4cbe0" stroke-width="20"/>
</g>
<g class="ribbon">
<path d="M194 192 C254 192 254 192 314 192" fill="none" stroke="#fff" stroke-width="23"/>
<path d="M194 192 C254 192 254 192 314 192" fill="none" stroke="#b4cbe0" stroke-width="20"/>
</g>
<g class="ribbon">
<path d="M194 74 C202 74 202 74 211 74 C216 74 216 74 221 74 C229 74 237 82 237 90 C237 181 237 181 237 273 C237 281 245 289 253 289 C275 289 275 289 297 289 C305 289 305 289 314 289" fill="none" stroke="#fff" stroke-width="12"/>
<path d="M194 74 C202 74 202 74 211 74 C216 74 216 74 221 74 C229 74 237 82 237 90 C237 181 237 181 237 273 C237 281 245 289 253 289 C275 289 275 289 297 289 C305 289 305 289 314 289" fill="none" stroke="#c8553d" stroke-width="9"/>
</g>
<g class="ribbon">
<path d="M194 22 C202 22 202 22 211 22 C232 22 232 22 254 22 C262 22 270 30 270 38 C270 129 270 129 270 221 C270 229 278 237 286 237 C291 237 291 237 297 237 C305 237 305 237 314 237" fill="none" stroke="#fff" stroke-width="17"/>
<path d="M194 22 C202 22 202 22 211 22 C232 22 232 22 254 22 C262 22 270 30 270 38 C270 129 270 129 270 221 C270 229 278 237 286 237 C291 237 291 237 297 237 C305 237 305 237 314 237" fill="none" stroke="#f2b705" stroke-width="14"/>
</g>
<rect class="panel" x="0" y="-42" width="194" height="363" rx="8" fill="#ece8df" fill-opacity="0.72"/>
<rect class="panel" x="314" y="-42" width="194" height="363" rx="8" fill="#ece8df" fill-opacity="0.72"/>
<path class="ends" d="M195 118 H184 M313 118 H324" stroke="#b4cbe0" stroke-width="20"/>
<path class="ends" d="M195 155 H184 M313 155 H324" stroke="#b4cbe0" stroke-width="20"/>
<path class="ends" d="M195 192 H184 M313 192 H324" stroke="#b4cbe0" stroke-width="20"/>
<path class="ends" d="M195 74 H184 M313 289 H324" stroke="#c8553d" stroke-width="9"/>
<path class="ends" d="M195 22 H184 M313 237 H324" stroke="#f2b705" stroke-width="14"/>
<g class="book">
<text x="17" y="-15" font-size="17" font-weight="700" xml:space="preserve">A</text>
<g class="episode lesson">
<rect x="10" y="0" width="174" height="44" rx="4" fill="#ffe58a" stroke="#9a6700" stroke-width="3" stroke-dasharray="none"/>
<text x="17" y="19" font-size="12" font-weight="700" xml:space="preserve">1</text>
<text x="17" y="34" font-size="12" font-weight="400" xml:space="preserve">First</text>
<g class="badge">
<rect x="159" y="5" width="18" height="16" rx="8" fill="#fff" stroke="#22282f" stroke-width="1"/>
<text x="168" y="17" font-size="11" font-weight="700" text-anchor="middle">1</text>
</g>
</g>
<g class="episode parallel">
<rect x="10" y="52" width="174" height="44" rx="4" fill="#fff" stroke="#6f8aa3" stroke-width="1" stroke-dasharray="none"/>
<text x="17" y="71" font-size="12" font-weight="700" xml:space="preserve">2</text>
<text x="17" y="86" font-size="12" font-weight="400" xml:space="preserve">Second</text>
<g class="badge">
<rect x="159" y="57" width="18" height="16" rx="8" fill="#fff" stroke="#22282f" stroke-width="1"/>
<text x="168" y="69" font-size="11" font-weight="700" text-anchor="middle">2</text>
</g>
</g>
<g class="episode parallel">
<rect x="10" y="104" width="174" height="29" rx="4" fill="#fff" stroke="#6f8aa3" stroke-width="1" stroke-dasharray="none"/>
<text x="17" y="123" font-size="12" font-weight="700" xml:space="preserve">3</text>
</g>
<g class="episode parallel">
<rect x="10" y="141" width="174" height="29" rx="4" fill="#fff" stroke="#6f8aa3" stroke-width="1" stroke-dasharray="none"/>
<text x="17" y="160" font-size="12" font-weight="700" xml:space="preserve">4</text>
</g>
<g class="episode parallel">
<rect x="10" y="178" width="174" height="29" rx="4" fill="#fff" stroke="#6f8aa3" stroke-width="1" stroke-dasharray="none"/>
<text x="17" y="197" font-size="12" font-weight="700" xml:space="preserve">5</text>
</g>
</g>
<g class="book">
<text x="331" y="-15" font-size="17" font-weight="700" xml:space="preserve">B</text>
<g class="episode parallel">
<rect x="324" y="104" width="174" height="29" rx="4" fill="#fff" stroke="#6f8aa3" stroke-width="1" stroke-dasharray="none"/>
<text x="331" y="123" font-size="12" font-weight="700" xml:space="preserve">1</text>
</g>
<g class="episode parallel">
<rect x="324" y="141" width="174" height="29" rx="4" fill="#fff" stroke="#6f8aa3" stroke-width="1" stroke-dasharray="none"/>
<text x="331" y="160" font-size="12" font-weight="700" xml:space="preserve">2</text>
</g>
<g class="episode parallel">
<rect x="324" y="178" width="174" height="29" rx="4" fill="#fff" stroke="#6f8aa3" stroke-width="1" stroke-dasharray="none"/>
<text x="331" y="197" font-size="12" font-weight="700" xml:space="preserve">3</text>
</g>
<g class="episode lesson">
<rect x="324" y="215" width="174" height="44" rx="4" fill="#ffe58a" stroke="#9a6700" stroke-width="3" stroke-dasharray="none"/>
<text x="331" y="234" font-size="12" font-weight="700" xml:space="preserve">4</text>
<text x="331" y="249" font-size="12" font-weight="400" xml:space="preserve">First</text>
<g class="badge">
<rect x="473" y="220" width="18" height="16" rx="8" fill="#fff" stroke="#22282f" stroke-width="1"/>
<text x="482" y="232" font-size="11" font-weight="700" text-anchor="middle">1</text>
</g>
</g>
<g class="episode parallel">
<rect x="324" y="267" width="174" height="44" rx="4" fill="#fff" stroke="#6f8aa3" stroke-width="1" stroke-dasharray="none"/>
<text x="331" y="286" font-size="12" font-weight="700" xml:space="preserve">5</text>
<text x="331" y="301" font-size="12" font-weight="400" xml:space="preserve">Second</text>
<g class="badge">
<rect x="473" y="272" width="18" height="16" rx="8" fill="#fff" stroke="#22282f" stroke-width="1"/>
<text x="482" y="284" font-size="11" font-weight="700" text-anchor="middle">2</text>
</g>
</g>
</g>
</g>
<g class="legend" transform="translate(32 530)">
<g transform="translate(0 0)">
<path d="M0 8 C17 8 17 8 34 8" fill="none" stroke="#b4cbe0" stroke-width="12"/>
<text x="42" y="12" font-size="12" font-weight="400" xml:space="preserve">Same order</text>
</g>
<g transform="translate(131 0)">
<path d="M0 14 C17 14 17 2 34 2" fill="none" stroke="#c8553d" stroke-width="5"/>
<text x="42" y="12" font-size="12" font-weight="400" xml:space="preserve">Different order</text>
</g>
<g transform="translate(275 0)">
<rect x="0" y="0" width="34" height="16" rx="4" fill="#e6f2dc" stroke="#5c8447" stroke-width="1" stroke-dasharray="4 3"/>
<text x="42" y="12" font-size="12" font-weight="400" xml:space="preserve">Only in this book</text>
</g>
<g transform="translate(433 0)">
<rect x="0" y="0" width="34" height="16" rx="4" fill="#ffe58a" stroke="#9a6700" stroke-width="3" stroke-dasharray="none"/>
<text x="42" y="12" font-size="12" font-weight="400" xml:space="preserve">Lesson</text>
</g>
<g transform="translate(0 26)">
<g class="badge">
<rect x="8" y="0" width="18" height="16" rx="8" fill="#fff" stroke="#22282f" stroke-width="1"/>
<text x="17" y="12" font-size="11" font-weight="700" text-anchor="middle">1</text>
</g>
<text x="42" y="12" font-size="12" font-weight="400" xml:space="preserve">Episodes that move are numbered. Cards with the same number are parallel.</text>
</g>
</g>
</svg>
