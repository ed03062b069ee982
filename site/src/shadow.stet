// The pin and its moving shadow. They're a layer of their own, so the plate isn't repainted for
// each frame.
import ./dial { field_radius }
import ./inks
import ./paths
import ./playback
import ./point { Point, center }
import ./workshop

pub view Shadow() {
  live foot = workshop.dial.pin_foot()
  live dusk = ((6.0 - playback.sun.altitude()) / 12.0).clamp(0.0, 1.0)

  <svg class="shadow-layer" viewBox="-500 -500 1000 1000" aria-hidden="true">
    <clipPath id="field"><circle r={field_radius}/></clipPath>
    <circle class="night" r="498" fill="#0f35b0" opacity={0.38 * @dusk}/>
    match playback.fate {
      :marked(tip) => {
        <StrikingHour/>
        <Streak foot={@foot} tip={tip}/>
        <circle class="tip" cx={tip.x.to_fixed(1)} cy={tip.y.to_fixed(1)} r="6"/>
      }
      :off_plate => {
        away = center.bearing_to(Point { x: -playback.sun.east, y: playback.sun.north })
        <Streak foot={@foot} tip={@foot.plus(Point.polar(2.0 * field_radius, away))}/>
      }
      :dark => {}
    }
    <g transform="translate({@foot.x} {@foot.y})" stroke={inks.ink}>
      <circle r="10" fill={inks.pale_ink}/>
      <circle r="6" fill={inks.gold}/>
    </g>
  </svg>
}

view Streak(foot: Point, tip: Point) {
  <g clip-path="url(#field)">
    <path
      class="streak"
      transform="translate({foot.x} {foot.y}) rotate({foot.bearing_to(tip).to_degrees().to_fixed(2)})"
      d="M-7,0L-1.5,{-foot.distance_to(tip)}h3L7,0Z"
    />
  </g>
}

// An hour's line glows as the shadow crosses it, which shows how to read a tangled plate.
view StrikingHour() {
  live hour = (playback.minute + 30) / 60 % workshop.hours
  live minutes_away = ((playback.minute + 30) % 60 - 30).abs()
  live line = workshop.engraved.line_of(if @hour == 0 { workshop.hours } else { @hour })
  live path = @line.map(found => paths.of_cuts(found.curve.segments()))

  <path class="striking" d={@path} opacity={1.0 - F64(@minutes_away) / 30.0}/>
}
