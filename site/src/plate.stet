// The whole plate, as an SVG that can stand by itself.
import ./dial { field_radius }
import ./engraving { Engraving }
import ./field { Field }
import ./inks
import ./ornaments { Braid, CompassRose, SunFace }
import ./words

pub view Plate(engraving: Engraving, motto: Str) {
  dial = engraving.design.dial

  <svg
    class="plate"
    viewBox="-500 -500 1000 1000"
    role="img"
    aria-label="A sundial's plate for {words.inscription(dial)}, with the motto {motto}"
    font-family="Palatino, 'Palatino Linotype', 'Times New Roman', serif"
    text-anchor="middle"
  >
    <Blank/>
    <Braid world={dial.world}/>
    <Lettering motto={motto} inscription={words.inscription(dial)}/>
    for at, disk in engraving.medallions key at {
      <g transform="translate({disk.middle.x} {disk.middle.y}) scale({disk.radius / 100.0})">
        if at == 0 { <SunFace/> } else { <CompassRose/> }
      </g>
    }
    <g class="marks"><Field engraving={engraving}/></g>
    <circle cy={dial.pin_foot().y} r="4" fill={inks.gold} stroke={inks.ink}/>
  </svg>
}

view Blank() {
  <defs>
    <linearGradient id="brass" x1="0" y1="0" x2="1" y2="1">
      <stop offset="0.1" stop-color="#f7e2a0"/>
      <stop offset="0.35" stop-color="#c79a45"/>
      <stop offset="0.55" stop-color="#efd388"/>
      <stop offset="0.9" stop-color="#9c6f28"/>
    </linearGradient>
    <radialGradient id="face" cx="0.44" cy="0.4" r="0.62">
      <stop offset="0" stop-color="#fcf3d8"/>
      <stop offset="0.7" stop-color={inks.ivory}/>
      <stop offset="1" stop-color="#e8d096"/>
    </radialGradient>
  </defs>
  <g stroke={inks.ink}>
    <circle r="497" fill="url(#brass)" stroke-width="2"/>
    <circle r="469" fill={inks.lapis} stroke-width="1.5"/>
    <circle r="426" fill="url(#brass)"/>
    <circle r="420" fill={inks.ivory}/>
    <circle r={field_radius + 4.0} fill="url(#brass)" stroke-width="0.7"/>
    <circle r={field_radius} fill="url(#face)" stroke-width="1.2"/>
  </g>
}

view Lettering(motto: Str, inscription: Str) {
  // A long motto is cut smaller, so that it stays in the top half of the band.
  size = min(29.0, 1040.0 / F64(motto.char_count()))

  <defs>
    <path id="upper-band" d="M-438,0A438,438 0 0 1 438,0"/>
    <path id="lower-band" d="M-454,0A454,454 0 0 0 454,0"/>
  </defs>
  <g fill={inks.gold}>
    <text font-size={size} letter-spacing="0.25em">
      <textPath class="motto" href="#upper-band" startOffset="50%">{motto}</textPath>
    </text>
    <text font-size="19" letter-spacing="4">
      <textPath class="inscription" href="#lower-band" startOffset="50%">{inscription}</textPath>
    </text>
    for side in [-90, 90] {
      for (step, radius) in [(-4, 6.0), (0, 14.0), (4, 6.0)] key step {
        <path
          transform="rotate({side + step}) translate(0 -447)"
          d={ornaments.star(4, radius, radius / 3.0)}
        />
      }
    }
  </g>
}
