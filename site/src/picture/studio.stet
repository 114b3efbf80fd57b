// The parts of the sound stage that the audience never sees.
import ../rules/geometry { Point, point }
import ./shapes { xy }

// This goes behind the set.
pub view Studio(is_rolling: Bool) {
  <rect width="640" height="360" fill="#17151f"/>
  <rect y="312" width="640" height="48" fill="#24212d"/>
  for panel in 0..16 {
    <rect x={panel * 40 + 2} y="30" width="36" height="279" rx="3" fill="#1c1a26"/>
  }
  <g fill="none" stroke="#37333f" stroke-width="1.4">
    <path d="M0 7H640M0 19H640"/>
    for bay in 0..27 { <path d="M{bay * 24} 19l12-12l12 12"/> }
    <path d="M170 19V46M364 19V46M558 19V46" stroke-width="0.8"/>
  </g>
  <path d="M136 120L108 312H136M592 120L604 312" fill="none" stroke="#4a3b2e" stroke-width="3"/>
  <rect x="133" y="43" width="462" height="270" fill="#5c4834"/>
  <path
    d="M30 338C60 358 130 346 200 353S420 350 640 356"
    fill="none"
    stroke="#100f16"
    stroke-width="1.6"
  />
  <g class="red-light" class.lit={is_rolling}>
    <rect x="24" y="44" width="68" height="19" rx="3"/>
    <text x="58" y="57" text-anchor="middle">"ROLLING"</text>
  </g>
}

// The key light is on a stand if it's low, and hangs from the rigging if it's high.
pub view Lamp(at: Point) {
  toward = point(370.0, 200.0) - at

  <g class="lamp">
    if at.y > 200.0 {
      <path class="stand" d="M{xy(at)}V336m-15 16l15-16l15 16"/>
    } else {
      <path class="stand" d="M{xy(at)}V19m-7 0h14"/>
    }
    <g transform="translate({xy(at)}) rotate({toward.y.atan2(toward.x).to_degrees()})">
      <linearGradient id="beam">
        <stop offset="0" stop-color="#ffe9b0" stop-opacity="0.4"/>
        <stop offset="1" stop-color="#ffe9b0" stop-opacity="0"/>
      </linearGradient>
      <path d="M9-7L95-44V44L9 7Z" fill="url(#beam)"/>
      <rect x="-11" y="-8" width="20" height="16" rx="3" fill="#4d4959"/>
      <path d="M-7-5V5M-3-5V5M1-5V5" stroke="#2a2733" stroke-width="1.2"/>
      <path d="M9-8L18-13M9 8L18 13" stroke="#4d4959" stroke-width="2"/>
      <ellipse cx="9.5" rx="2.6" ry="7" fill="#fff3cf"/>
    </g>
  </g>
}
