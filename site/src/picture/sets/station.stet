// A country platform at dusk, with the train already in.
import ../shapes { scatter }

pub view Station(time: F64) {
  <linearGradient id="station-sky" x1="0" y1="0" x2="0" y2="1">
    <stop offset="0" stop-color="#6f9aa0"/>
    <stop offset="0.5" stop-color="#e9c79a"/>
  </linearGradient>
  <rect x="136" y="46" width="456" height="268" fill="url(#station-sky)"/>
  <Carriage/>
  <Steam time={time}/>
  <WaitingRoom/>
  <Canopy/>
  <rect x="136" y="312" width="456" height="34" fill="#9a8f84"/>
  <rect x="136" y="312" width="456" height="3.5" fill="#e8dcc0"/>
  <Bench/>
}

view Carriage() {
  <path d="M380 150Q380 136 400 136H600V150Z" fill="#b9b4a8"/>
  <rect x="380" y="149" width="220" height="70" fill="#e2d2a6"/>
  <rect x="380" y="216" width="220" height="82" fill="#3f7d68"/>
  <rect x="380" y="298" width="220" height="15" fill="#39413f"/>
  <path d="M380 222H600M380 290H600" stroke="#e6c26a"/>
  for window in 0..4 {
    <g transform="translate({408 + window * 48} 162)">
      <rect width="34" height="46" rx="5" fill="#ffe9ad" stroke="#9c7a48" stroke-width="1.6"/>
      <path d="M1 2H12Q10 22 1 32ZM33 2H22Q24 22 33 32Z" fill="#d99a76"/>
      <rect y="68" width="34" height="50" rx="2" fill="none" stroke="#336856"/>
    </g>
  }
}

view Steam(time: F64) {
  for puff in 0..9 {
    age = (time * 0.11 + F64(puff) / 9.0).floor_mod(1.0)
    <circle
      cx={505.0 + scatter(puff, 7) * 70.0 + age * 20.0}
      cy={318.0 - age * 120.0}
      r={9.0 + age * 24.0}
      fill="#fff"
      opacity={age * (1.0 - age) * 1.1}
    />
  }
}

view WaitingRoom() {
  <pattern id="bricks" width="20" height="14" patternUnits="userSpaceOnUse">
    <path d="M0 0H20M0 7H20M0 14H20M5 0V7M15 7V14" stroke="#d9ad8c" stroke-width="0.5"/>
  </pattern>
  <rect x="136" y="46" width="258" height="268" fill="#c88f70"/>
  <rect x="136" y="46" width="258" height="268" fill="url(#bricks)"/>
  <rect x="388" y="46" width="9" height="268" fill="#e6d3b4"/>
  <path d="M152 313V170A23 23 0 0 1 198 170V313Z" fill="#3f7d68" stroke="#e6d3b4" stroke-width="4"/>
  <path d="M160 214V172A15 15 0 0 1 190 172V214Z" fill="#ffe9ad"/>
  <g transform="translate(238 172)">
    <circle r="17" fill="#fbf3de" stroke="#2f4a44" stroke-width="3"/>
    for hour in 0..12 {
      <path d="M0-14V-11.5" transform="rotate({hour * 30})" stroke="#2f4a44" stroke-width="0.8"/>
    }
    <path
      d="M-4.6-10.6L0 0L-8 0.4"
      fill="none"
      stroke="#2f4a44"
      stroke-width="1.4"
      stroke-linecap="round"
    />
  </g>
  <rect x="274" y="156" width="92" height="17" rx="8.5" fill="#3f7d68" stroke="#fbf3de"/>
  <text x="320" y="167.6" text-anchor="middle" font-size="8.5" font-weight="700" fill="#fbf3de">
    "LITTLE PARTING"
  </text>
}

view Canopy() {
  <rect x="136" y="46" width="456" height="14" fill="#2f4a44"/>
  for board in 0..46 {
    <path d="M{136 + board * 10} 60h9.4v10l-4.7 5l-4.7-5Z" fill="#f0e4c8"/>
  }
}

view Bench() {
  <path d="M262 330V240M382 330V240" stroke="#2f4a44" stroke-width="4"/>
  for slat in 0..3 {
    <rect x="254" y={242 + slat * 12} width="136" height="8" rx="2" fill="#8a5a36"/>
  }
  <rect x="252" y="284" width="140" height="7" rx="2" fill="#a26c42"/>
  <path d="M222 299v-5h14v5" fill="none" stroke="#4a2e1c" stroke-width="2"/>
  <rect x="208" y="298" width="42" height="32" rx="3" fill="#7a4a2a"/>
  <path d="M217 298v32M241 298v32" stroke="#4a2e1c" stroke-width="2.5"/>
}
