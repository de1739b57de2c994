// The steamroller. Its style sheet has its colors, and road.css moves it along.

pub view Steamroller(progress: F64) {
  <svg class="steamroller" viewBox="0 0 800 560" aria-hidden="true">
    <ellipse class="ground" cx="410" cy="505" rx="410" ry="58"/>
    <Steam/>
    <path class="tread" d="M35 345a145 145 0 0 1 290 0v60h-290z"/>
    <Cab/>
    <Boiler/>
    <Wheel x={330.0} y={225.0} radius={58.0} degrees={progress * 2400.0}/>
    <path class="tread" d="M25 370a155 155 0 0 1 310 0v25h-310z"/>
    <Wheel x={180.0} y={395.0} radius={155.0} degrees={progress * 620.0}/>
    <Drum degrees={progress * 840.0}/>
  </svg>
}

view Steam() {
  <g class="steam">
    for puff in 0..5 {
      <circle cx="548" cy="50" r="30" style.animation-delay="{puff * -480}ms"/>
    }
  </g>
}

view Cab() {
  <path class="brass-rod" d="M55 80v190M410 80v140"/>
  <path class="overalls" d="M115 250q0-68 42-68t42 68z"/>
  <circle class="skin" cx="160" cy="158" r="29"/>
  <path class="iron" d="M130 146q2-28 32-27q22 1 27 19l19 8z"/>
  <path d="M174 157v3M166 172q10 5 17-3M190 208l44-12" fill="none"/>
  <path class="green" d="M12 225h100l22 25h126v150h-230q-18 0-18-18z"/>
  <path class="red" d="M18 72q10-30 40-30h350q30 0 40 30z"/>
  <path class="cream" d="M18 72h430v10{"a21.5 17 0 0 1-43 0".repeat(10)}z"/>
}

view Boiler() {
  <path class="brass" d="M432 222v-32a24 24 0 0 1 48 0v32z"/>
  <path class="iron" d="M530 220l-7-140h50l-7 140z"/>
  <path class="brass" d="M521 84l-12-26h78l-12 26z"/>
  <rect class="green" x="250" y="215" width="270" height="150"/>
  <path class="gleam" d="M395 240h120"/>
  <path class="brass" d="M405 215h14v150h-14zM485 215h14v150h-14z"/>
  <rect class="iron" x="512" y="208" width="80" height="164" rx="14"/>
  <rect class="red" x="350" y="285" width="130" height="44" rx="22"/>
  <text x="415" y="316">"DORIS"</text>
}

view Drum(degrees: F64) {
  <linearGradient id="steel">
    <stop offset="0" stop-color="#6b7482"/>
    <stop offset="0.4" stop-color="#dbe2ea"/>
    <stop offset="1" stop-color="#59616e"/>
  </linearGradient>
  <path d="M565 305a115 115 0 0 1 230 0v130h-230z" fill="url(#steel)"/>
  <Wheel x={680.0} y={435.0} radius={115.0} degrees={degrees}/>
  <path class="green" d="M585 215q25-62 95-62h24v50h-24q-55 0-70 55h-25z"/>
  <path class="green" d="M662 190h36l-4 245a14 14 0 0 1-28 0z"/>
  <rect class="brass" x="655" y="138" width="56" height="18" rx="8"/>
  <circle class="brass" cx="680" cy="435" r="20"/>
}

view Wheel(x: F64, y: F64, radius: F64, degrees: F64) {
  <g transform="translate({x} {y}) rotate({degrees})">
    <circle class="rim" r={radius}/>
    <circle class="red" r={radius * 0.88}/>
    <circle class="hollow" r={radius * 0.76}/>
    for spoke in 0..5 {
      <rect
        class="red"
        x={radius * -0.06}
        y={radius * -0.77}
        width={radius * 0.12}
        height={radius * 1.54}
        transform="rotate({spoke * 36})"
      />
    }
    <circle class="brass" r={radius * 0.2}/>
  </g>
}
