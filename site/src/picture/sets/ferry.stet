// The stern of a ferry at sunset. Stagehands rock the sea.
import math { tau }

import ../shapes { scatter }

pub view Ferry(time: F64) {
  <linearGradient id="ferry-sky" x1="0" y1="0" x2="0" y2="1">
    <stop offset="0" stop-color="#5a78b0"/>
    <stop offset="0.38" stop-color="#e08f96"/>
    <stop offset="0.68" stop-color="#ffcf8f"/>
  </linearGradient>
  <rect x="136" y="46" width="456" height="268" fill="url(#ferry-sky)"/>
  <g transform="rotate({(time * tau / 5.5).cos() * 1.6} 364 230)"><Horizon/></g>
  for row in 0..3 { <Waves row={row} time={time}/> }
  <Railing/>
  <Cabin/>
  <rect x="136" y="312" width="456" height="34" fill="#b9855a"/>
  <path d="M136 320H592M136 329H592M136 339H592" stroke="#96663f" stroke-width="0.7"/>
  <rect x="492" y="286" width="64" height="44" rx="2" fill="#e8e2d4"/>
  <rect x="490" y="283" width="68" height="7" rx="2" fill="#1e3a66"/>
  <text x="527" y="312" text-anchor="middle" font-size="7" font-weight="700" fill="#b8433a">
    "LIFE VESTS"
  </text>
}

view Horizon() {
  <circle cx="468" cy="214" r="46" fill="#fff0c0" opacity="0.25"/>
  <circle cx="468" cy="214" r="28" fill="#fff2c6"/>
  for cloud in 0..7 {
    <rect
      x={200.0 + F64(cloud) * 52.0}
      y={70.0 + scatter(cloud, 8) * 120.0}
      width={40.0 + scatter(cloud, 9) * 40.0}
      height="5"
      rx="2.5"
      fill="#ffe3d0"
      opacity="0.55"
    />
  }
  <path d="M232 228Q262 204 292 212T340 228Z" fill="#a2749a"/>
  <path d="M269 212l1.5-20h5l1.5 20Z" fill="#fdf1e2"/>
  <circle cx="273" cy="190" r="2.6" fill="#c9503f"/>
  <rect x="100" y="226" width="540" height="100" fill="#5d8fb4"/>
  <path
    d="M444 230H492M452 235H484M460 240H476"
    stroke="#ffe9b8"
    stroke-width="1.8"
    stroke-linecap="round"
  />
}

// Each row is a cutout that slides to and fro.
view Waves(row: Int, time: F64) {
  slide = (time * 1.1 + F64(row) * 2.0).sin() * 9.0

  <path
    transform="translate({slide} {248 + row * 18})"
    d="M100 0{"q13 9 26 0".repeat(21)}V70H100Z"
    fill={if row == 0 { "#4c7fa8" } else if row == 1 { "#3c6c98" } else { "#2f5a86" }}
  />
}

view Railing() {
  <g stroke="#f4efe4">
    for post in 0..9 { <path d="M{226 + post * 44} 250V313" stroke-width="3"/> }
    <path d="M200 271H592M200 292H592" stroke-width="1.8"/>
  </g>
  <rect x="200" y="246" width="392" height="5.5" fill="#96582f"/>
  <g fill="none" stroke-width="8">
    <circle cx="402" cy="277" r="16" stroke="#f9f5ec"/>
    <circle cx="402" cy="277" r="16" stroke="#d8483a" stroke-dasharray="12.57"/>
  </g>
}

view Cabin() {
  <path d="M136 46H196L206 313H136Z" fill="#f0e6d6"/>
  <path d="M136 282H205L206 313H136Z" fill="#1e3a66"/>
  <circle cx="168" cy="172" r="15" fill="#ffe1a0" stroke="#c99a44" stroke-width="4"/>
  <path d="M196 52Q400 100 592 52" fill="none" stroke="#f4efe4" stroke-width="0.6"/>
  for flag in 1..20 {
    along = F64(flag) / 20.0
    <path
      d="M{192.0 + along * 400.0} {52.0 + 96.0 * along * (1.0 - along)}h10l-5 11Z"
      fill={if flag % 3 == 0 { "#d8483a" } else if flag % 3 == 1 { "#f9f5ec" } else { "#f2bf3c" }}
    />
  }
}
