// A terrace outside a party, under a plywood moon.
import ../shapes { scatter }

pub view Terrace() {
  <linearGradient id="terrace-sky" x1="0" y1="0" x2="0" y2="1">
    <stop offset="0" stop-color="#39438f"/>
    <stop offset="0.45" stop-color="#6a69b4"/>
    <stop offset="0.8" stop-color="#d596b4"/>
  </linearGradient>
  <rect x="136" y="46" width="456" height="268" fill="url(#terrace-sky)"/>
  for star in 0..70 {
    <circle
      cx={215.0 + scatter(star, 1) * 372.0}
      cy={50.0 + scatter(star, 2) * 150.0}
      r={0.35 + scatter(star, 3) * 0.6}
      fill="#fff8e0"
    />
  }
  <Moon/>
  <Hills/>
  <Balustrade/>
  <House/>
  <rect x="136" y="312" width="456" height="34" fill="#8d7d9e"/>
  <path d="M136 312H592V316H136Z" fill="#6c5e84"/>
  <path d="M150 316H204L300 346H176Z" fill="#ffd68c" opacity="0.35"/>
}

view Moon() {
  <circle cx="538" cy="168" r="44" fill="#fff4d0" opacity="0.1"/>
  <circle cx="538" cy="168" r="33" fill="#fff4d0" opacity="0.14"/>
  <path d="M529 46V148M547 46V148" stroke="#d8d2f0" stroke-width="0.3" opacity="0.6"/>
  <circle cx="539.2" cy="169" r="23" fill="#b98d55"/>
  <circle cx="538" cy="168" r="23" fill="#fdf0c8"/>
  <g fill="#ecd9a6">
    <circle cx="530" cy="161" r="4.6"/>
    <circle cx="546" cy="174" r="5.6"/>
    <circle cx="533" cy="179" r="2.4"/>
    <circle cx="545" cy="157" r="2"/>
  </g>
}

view Hills() {
  <path d="M136 236Q230 200 320 228T470 222T592 226V314H136Z" fill="#7568a8"/>
  <path d="M136 256Q260 226 380 248T592 240V314H136Z" fill="#514c8c"/>
  for lamp in 0..36 {
    <circle
      cx={230.0 + scatter(lamp, 4) * 350.0}
      cy={250.0 + scatter(lamp, 5) * 40.0}
      r="0.8"
      fill="#ffd98a"
    />
  }
  for (x, height) in [(240, 78), (256, 56), (375, 50), (572, 70), (584, 52)] key x {
    <path
      d="M{x - 7} 266q-1 {-height * 2 / 3} 7 {-height}q8 {height / 3} 7 {height}Z"
      fill="#3b4478"
    />
  }
}

view Balustrade() {
  for post in 0..24 {
    <path
      transform="translate({222 + post * 16} 266)"
      d="M-3.5 0H3.5Q1 8 2.5 14Q8 28 2.5 36L4 42H-4L-2.5 36Q-8 28-2.5 14Q-1 8-3.5 0Z"
      fill="#bcaed0"
    />
  }
  <rect x="210" y="259" width="382" height="8" fill="#dcd0e6"/>
  <rect x="210" y="306" width="382" height="7" fill="#a596be"/>
}

view House() {
  <rect x="136" y="46" width="82" height="268" fill="#a98fae"/>
  <rect x="212" y="46" width="6" height="268" fill="#8a7398"/>
  <path d="M150 313V140A27 27 0 0 1 204 140V313Z" fill="#ffd68c"/>
  <path
    d="M150 313V140A27 27 0 0 1 204 140V313M177 113V313M150 142H204M150 186H204M150 230H204M150 274H204"
    fill="none"
    stroke="#f6ebe0"
    stroke-width="2.4"
  />
  for bloom in 0..46 {
    <ellipse
      cx={208.0 + scatter(bloom, 6) * 22.0 - F64(bloom) * 0.1}
      cy={56.0 + F64(bloom) * 3.2}
      rx="3.6"
      ry="6"
      fill={if bloom % 3 == 0 { "#47795f" } else if bloom % 3 == 1 { "#c9a6ee" } else { "#a57fd8" }}
    />
  }
}
