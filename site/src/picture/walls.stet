// The bare room, in the manner of the people who built it. Its colors are in drawing.css.
import ../story/peoples { People }

pub view Walls(people: People) {
  <pattern id="masonry" width="84" height="48" patternUnits="userSpaceOnUse">
    <path class="joints" d={joints(people)}/>
  </pattern>
  <rect class="wall" width="1000" height="400"/>
  <rect fill="url(#masonry)" stroke="none" width="1000" height="400"/>
  <Porthole people={people}/>
  <path class="floor" d="M-5 400 H1005 V665 H-5 Z"/>
  for board in -4..=4 {
    <path class="joints" d="M{500 + board * 115} 402 L{500 + board * 190} 660"/>
  }
  <rect class="trim" x="-5" y="382" width="1010" height="20"/>
  <path
    class="trim"
    d="M-5 -5 H1005 V420 L968 402 V150 Q968 14 800 14 H200 Q32 14 32 150 V402 L-5 420 Z"
  />
}

// The Ollo build in scales, the Varrow in bricks and the Thrum in honeycomb.
table joints(people: People) -> Str {
  :ollo   => "M0 0 q21 40 42 0 q21 40 42 0 M-21 24 q21 40 42 0 q21 40 42 0 q21 40 42 0"
  :varrow => "M0 1 H84 M0 25 H84 M21 1 V25 M63 25 V48"
  :thrum  => "M0 24 L14 0 H42 L56 24 L42 48 H14 Z M56 24 H84"
}

view Porthole(people: People) {
  <clipPath id="porthole"><circle cx="500" cy="225" r="100"/></clipPath>
  <circle class="trim" cx="500" cy="225" r="112"/>
  <g clip-path="url(#porthole)" stroke="none">
    <rect class="sky" x="400" y="125" width="200" height="200"/>
    <path
      d="M440 175 h0 M470 150 h0 M565 235 h0 M425 230 h0 M490 205 h0"
      stroke="#fff"
      stroke-width="4"
    />
    <circle cx="535" cy="185" r="21" fill="#ffe3a3"/>
    <ellipse
      cx="535"
      cy="185"
      rx="37"
      ry="7"
      transform="rotate(-18 535 185)"
      fill="none"
      stroke="#fff6dd"
      stroke-width="3"
    />
    <path class="land" d="{horizon(people)} V330 H400 Z"/>
  </g>
  <circle cx="500" cy="225" r="100" fill="none"/>
}

table horizon(people: People) -> Str {
  :ollo   => "M400 272 q12 -16 25 0 t25 0 t25 0 t25 0 t25 0 t25 0 t25 0 t25 0"
  :varrow => "M400 290 L440 238 H456 L492 284 L526 252 H538 L600 300"
  :thrum  => "M400 290 q22 -90 44 -4 q28 -120 56 0 q18 -64 36 0 q30 -76 64 4"
}
