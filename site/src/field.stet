// Draws what the shadow has marked.
import ./curve { Curve }
import ./dial { Dial }
import ./engraving { Engraving }
import ./hour_line { HourLine }
import ./inks
import ./labels { Numeral, badge_radius }
import ./ornaments { Serpent }
import ./paths
import ./point { Point }
import ./reversal { Reversal }

pub view Field(engraving: Engraving) {
  <g fill="none" stroke-linecap="round" stroke-linejoin="round">
    for line in engraving.month_lines {
      <path
        class="month month-{line.month}"
        d={path_of(line.curve)}
        stroke={inks.blue}
        stroke-width="0.9"
      />
    }
    for at, curve in engraving.solstices key at {
      <path class="solstice" d={path_of(curve)} stroke={inks.blue} stroke-width="2.6"/>
    }
    for line in engraving.hour_lines if line.detail != :left_out {
      <Hour line={line} dial={engraving.design.dial}/>
    }
    if engraving.anniversary is some(line) and line.curve.reaches_plate() {
      <path class="anniversary" d={path_of(line.curve)} stroke={inks.violet} stroke-width="4.6"/>
    }
    if engraving.trail is some(curve) {
      <path
        class="trail"
        d={path_of(curve)}
        stroke={inks.green}
        stroke-width="4.4"
        stroke-dasharray="0 8"
      />
    }
  </g>
  for line in engraving.month_lines {
    if line.badge is some(place) { <Badge month={line.month} place={place}/> }
  }
  for at, reversal in engraving.reversals key at { <Backward reversal={reversal}/> }
  for line in engraving.hour_lines if line.detail == :labeled {
    <HourNumeral numeral={line.numeral} is_pale={line.is_numeral_pale}/>
  }
}

fn path_of(curve: Curve) -> Text { paths.of_cuts(curve.segments()) }

// The shadow meets an hour's loop twice a day, so each half of the year has its own ink.
view Hour(line: HourLine, dial: Dial) {
  cuts = line.curve.segments()
  climbing = cuts.filter(cut => cut.is_climbing(dial))
  sinking = cuts.filter(cut => not cut.is_climbing(dial))

  <g class="hour hour-{line.hour}" stroke-width={if line.detail == :labeled { 1.6 } else { 1.0 }}>
    <path class="sinking" d={paths.of_cuts(sinking)} stroke={inks.pale_ink}/>
    <path class="climbing" d={paths.of_cuts(climbing)} stroke={inks.ink}/>
    if line.tick(dial) is some(middle) { <HourTick middle={middle}/> }
  </g>
}

view HourTick(middle: Point) {
  (north, south) = labels.tick_ends(middle)

  <line
    class="tick"
    x1={north.x}
    y1={north.y}
    x2={south.x}
    y2={south.y}
    stroke={inks.ink}
    stroke-width="2"
    stroke-linecap="butt"
  />
}

// A pale numeral is in italic too, so that color isn't the only sign.
view HourNumeral(numeral: Numeral, is_pale: Bool) {
  <text
    class="numeral"
    transform="translate({numeral.middle.x} {numeral.middle.y}) rotate({numeral.turn.to_degrees()})"
    y="7"
    font-size="20"
    font-weight="bold"
    font-style={if is_pale { "italic" } else { "normal" }}
    fill={if is_pale { inks.pale_ink } else { inks.ink }}
    stroke={inks.ivory}
    stroke-width="4"
    stroke-linejoin="round"
    paint-order="stroke"
  >
    {numeral.text}
  </text>
}

view Badge(month: Int, place: Point) {
  <g class="month-badge badge-{month}" transform="translate({place.x} {place.y})">
    <circle r={badge_radius} fill={inks.blue}/>
    <text y="4" font-size="12" fill={inks.ivory}>{month}</text>
  </g>
}

// The stretch that the shadow covers backward, with a star wherever it's seen to turn round.
view Backward(reversal: Reversal) {
  place = reversal.serpent else return
  samples = reversal.curve.samples

  <g class="serpent" transform="translate({place.x.to_fixed(1)} {place.y.to_fixed(1)})">
    <Serpent/>
  </g>
  <path
    class="backward"
    d={path_of(reversal.curve)}
    fill="none"
    stroke={inks.red}
    stroke-width="5.5"
    stroke-linecap="round"
  />

  for at in [0, samples.size - 1] {
    if samples[at].fate is :marked(turn) {
      <path
        class="standstill"
        transform="translate({turn.x} {turn.y})"
        d={ornaments.star(8, 10.0, 4.0)}
        fill={inks.gold}
        stroke={inks.red}
        stroke-width="1.2"
      />
    }
  }
}
