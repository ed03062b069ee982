// The plate's decorations. Each is drawn round the origin.
import math { tau }
import ./inks
import ./paths
import ./point { Point }
import ./world { World }

// A braid that's grown from the world. More days give it more waves, more tilt gives it more
// strands, and a stretched orbit bunches it up toward the perihelion.
pub view Braid(world: World) {
  waves = (14.0 + 3.0 * F64(world.half_days).ln()).round()
  strands = 3 + (world.tilt / 30.0).to_int_clamped(0, 2)

  <g
    fill="none"
    stroke={inks.ink}
    stroke-width="0.9"
    opacity="0.8"
    transform="rotate({world.perihelion})"
  >
    for strand in 0..strands {
      <path d={wave(waves, F64(strand) / F64(strands), world.stretch)}/>
    }
  </g>
}

fn wave(waves: F64, phase: F64, bunching: F64) -> Text {
  paths.closed(List.filled_by(720, i => {
    angle = tau * F64(i) / 720.0
    swing = (waves * (angle + bunching * angle.sin()) + tau * phase).sin()
    Point.polar(483.0 + 9.0 * swing, angle)
  }))
}

pub fn star(points: Size, outer: F64, inner: F64) -> Text {
  paths.closed(List.filled_by(2 * points, i => {
    Point.polar(if i % 2 == 0 { outer } else { inner }, tau * F64(i) / F64(2 * points))
  }))
}

// A sun in splendor, 100 in radius.
pub view SunFace() {
  <g
    fill="none"
    stroke={inks.pale_ink}
    stroke-width="1.3"
    stroke-linecap="round"
    stroke-linejoin="round"
  >
    for ray in 0..12 {
      <g transform="rotate({ray * 30})">
        <path d="M-7,-43L0,-100L7,-43Z" fill={inks.gold}/>
        <path d="M0,-43V-100L7,-43Z" fill={inks.pale_ink}/>
        <path
          transform="rotate(15)"
          d="M-4,-44C-11,-58 4,-64 0,-86C12,-66 -1,-58 4,-44Z"
          fill={inks.gold}
        />
        <circle transform="rotate(15)" cy="-95" r="1.6" fill={inks.pale_ink}/>
      </g>
    }
    <circle r="44" fill={inks.gold}/>
    <circle r="40" fill={inks.ivory} stroke-width="0.7"/>
    for side in [-1, 1] {
      <g transform="scale({side} 1)">
        <path d="M28,-15Q16,-25 5,-14Q3,-3 7,7Q4,11 0,11"/>
        <path d="M9,-8Q17,-15 25,-8Q17,-3 9,-8Z"/>
        <circle cx="17" cy="-9" r="2.3" fill={inks.pale_ink}/>
        <path d="M0,19Q4,17 13,19Q7,27 0,27M0,22Q7,22 13,19"/>
        <circle cx="24" cy="9" r="6" fill={inks.gold} stroke="none"/>
      </g>
    }
  </g>
}

// This is 100 in radius too.
pub view CompassRose() {
  <g fill="none" stroke={inks.pale_ink} stroke-linejoin="round" transform="translate(0 10)">
    <circle r="54"/>
    <circle r="50" stroke-width="8" pathLength="64" stroke-dasharray="0.2 0.8"/>
    <circle r="46"/>
    for turn in [45, 135, 225, 315, 90, 180, 270, 0] {
      <g transform="rotate({turn}) scale({if turn % 90 == 0 { 1.0 } else { 0.6 }})">
        <path d="M0,0L-11,-11L0,-76Z" fill={inks.gold}/>
        <path d="M0,0L11,-11L0,-76Z" fill={if turn == 0 { inks.blue } else { inks.pale_ink }}/>
      </g>
    }
    <circle r="4" fill={inks.ivory}/>
    <text y="-82" font-size="26" fill={inks.blue} stroke="none">"N"</text>
  </g>
}

// A serpent that bites its own tail. It has to fit `serpent_width`, in reversal.stet.
pub view Serpent() {
  <g
    transform="rotate(180) scale(1.2)"
    stroke={inks.ink}
    stroke-width="0.8"
    stroke-linejoin="round"
  >
    <path d={serpent_body()} fill={inks.green}/>
    for scale in 2..22 {
      <path
        transform="rotate({-14 * scale}) translate(0 -30) scale({1.0 - F64(scale) / 34.0})"
        d="M1.5,-3L-1.5,0L1.5,3"
        fill="none"
        stroke={inks.gold}
        stroke-width="1.1"
      />
    }
    <path d="M-7,-34Q0,-41 8,-37L19,-31L8,-29L16,-22Q3,-20 -6,-25Z" fill={inks.green}/>
    <circle cx="4" cy="-33.5" r="1.9" fill={inks.gold} stroke="none"/>
  </g>
}

fn serpent_body() -> Text {
  var outside = List<Point>(), inside = List<Point>()
  for i in 0..=60 {
    from_tail = F64(i) / 60.0
    girth = 0.6 + 4.4 * from_tail.sqrt()
    angle = 0.2 + (tau - 0.3) * from_tail
    outside.push(Point.polar(30.0 + girth, angle))
    inside.push(Point.polar(30.0 - girth, angle))
  }

  paths.closed(outside + inside.reversed())
}
