// The parts of the drawing that carry no data.
import ./scene

// The patterns that geologists use for each rock, and the hatching for rock that's only inferred.
// They're drawn once, for every picture on the page.
pub view Patterns() {
  <svg class="patterns" aria-hidden="true">
    <defs>
      <pattern id="granite" width="14" height="14" patternUnits="userSpaceOnUse">
        <path class="grain" d="M 1 4 h 5 M 3.5 1.5 v 5 M 8 11 h 5 M 10.5 8.5 v 5"/>
      </pattern>
      <pattern id="gneiss" width="16" height="6" patternUnits="userSpaceOnUse">
        <path class="grain" d="M 0 3 q 4 -4 8 0 t 8 0"/>
      </pattern>
      <pattern id="schist" width="14" height="7" patternUnits="userSpaceOnUse">
        <path class="grain" d="M 0 1.5 h 9 M 6 5 h 8"/>
      </pattern>
      <pattern id="fault" width="14" height="14" patternUnits="userSpaceOnUse">
        <path class="grain" d="M 1 6 l 3 -5 l 3 4 z M 8 9 l 5 0 l -3 4 z"/>
      </pattern>
      <pattern id="water" width="27" height="24" patternUnits="userSpaceOnUse">
        <path class="drop" d="M 5.5 1 q 3.4 5 3.4 6.6 a 3.4 3.4 0 0 1 -6.8 0 q 0 -1.6 3.4 -6.6 z"/>
      </pattern>
      <pattern
        id="hatching"
        width="7"
        height="7"
        patternUnits="userSpaceOnUse"
        patternTransform="rotate(-45)"
      >
        <rect class="haze" width="7" height="7"/>
        <rect class="haze stripe" width="2.5" height="7"/>
      </pattern>
      <linearGradient id="sky" x2="0" y2="1">
        <stop class="zenith" offset="0"/>
        <stop class="horizon" offset="0.8"/>
      </linearGradient>
    </defs>
  </svg>
}

pub view Backdrop() {
  <rect fill="url(#sky)" width={scene.width} height={scene.base}/>
  <circle class="sun" cx="214" cy="34" r="17"/>
  <path
    class="far-range"
    d="M 0 250 V 96 l 46 -34 l 30 26 l 58 -52 l 52 48 l 40 -22 l 120 70 H 960 l 84 -78 l 44 40 l 34 -16 l 56 46 l 58 -54 l 44 30 V 250 z"
  />
  <path
    class="near-range"
    d="M 0 250 V 142 l 52 30 l 54 -36 l 120 60 H 1100 l 96 -40 l 36 18 l 48 -34 V 250 z"
  />
  for x in [12, 30, 1222, 1246, 1267] {
    <path
      class="pine"
      transform="translate({x} {scene.floor}) scale({0.8 + F64(x % 5) / 8.0})"
      d="M 0 -34 l 7 13 h -3 l 6 16 h -8.5 v 5 h -3 v -5 h -8.5 l 6 -16 h -3 z"
    />
  }
}

// Snow lies along the ridge, and thickest on the peaks.
pub view Snow(skyline: Str) {
  <clipPath id="above-snow-line">
    <path d="M 0 0 V 62 {"l 17 12 l 12 -9 l 21 15 l 14 -18 ".repeat(20)} V 0 z"/>
  </clipPath>
  <path class="snow" clip-path="url(#above-snow-line)" d={skyline}/>
  <path class="ridge" d={skyline}/>
}

// The drill rig, with its booms against the face.
pub view Rig(face: Int) {
  <g class="rig" style.translate="{scene.x_of(face)}px {scene.floor}px">
    <path class="beam" d="M -16 -9 L 0 -23 V 0 z"/>
    <path class="boom" d="M -13 -6 L -7 -16 H 0 M -13 -5 L -6 -7 H 0"/>
    <path class="body" d="M -32 -3 v -5 h 9 v -5 h 7 l 4 6 v 4 z"/>
    <circle class="wheel" cx="-28" cy="-2.5" r="2.5"/>
    <circle class="wheel" cx="-16" cy="-2.5" r="2.5"/>
  </g>
}
