// The almanac as a picture, with the clock across and the days down.
import ./almanac { Almanac }
import ./chart
import ./minutes { Light }
import ./playback
import ./words
import ./workshop

// With more rows than this, a spell's line would hide its row's color, so it's dashed.
const most_roomy_rows = 20

// These classes give each light the tally's color for it.
pub table color_class(light: Light) -> Literal {
  :on_plate  => "is-marked"
  :off_plate => "is-off"
  :dark      => "is-dark"
}

pub view DaylightChart(almanac: Almanac, on.pick: Int) {
  live length = minutes.in_day(almanac.design)
  live days = almanac.days()
  live backward = almanac.backward_spans()

  <div class="chart">
    <div class="clock-axis" aria-hidden="true">
      <b>"Clock"</b>
      for quarter in 0..=4 {
        <span style.left="{25 * quarter}%">{words.clock(@length * quarter / 4)}</span>
      }
    </div>
    <div class="day-axis" aria-hidden="true">
      <b>"Day"</b>
      for day in chart.labeled_days(@days) {
        <span style.top="{100.0 * (F64(day) - 0.5) / F64(@days)}%">"{day}"</span>
      }
    </div>
    // The Clock and Day sliders do the same by keyboard.
    <div
      class="plot"
      role="presentation"
      on.click={on.pick(
        chart.minute_under(almanac.design, event.x / event.width, event.y / event.height)
      )}
    >
      <svg
        viewBox="0 0 {@length} {@days}"
        preserveAspectRatio="none"
        role="img"
        aria-label={words.chart_description(almanac)}
      >
        for light in Light.all {
          <path class={color_class(light)} d={chart.light_path(almanac, light)}/>
        }
        for at, spell in @backward key at {
          line = chart.spell_path(almanac.design, spell)
          <g class="spell-mark" class.dashed={@days > most_roomy_rows}>
            <path class="spell-edge" d={line}/>
            <path class="spell-line" d={line}/>
          </g>
        }
      </svg>
      <Marker/>
    </div>
    <ul class="chart-key">
      for light in Light.all { <li class={color_class(light)}>{light.label}</li> }
      if not @backward.is_empty() { <li class="spell-key">"Moving backward"</li> }
      <li class="marker-key">"Now"</li>
    </ul>
  </div>
}

// It's a layer of its own, so the chart isn't repainted for each frame.
view Marker() {
  live across = (F64(playback.minute) + 0.5) / F64(minutes.in_day(workshop.current))
  live down = (F64(playback.day) + 0.5) / F64(workshop.dial.world.cycle_days())

  <svg class="marker-layer" aria-hidden="true">
    <circle
      class="marker"
      cx="{(100.0 * @across).to_fixed(2)}%"
      cy="{(100.0 * @down).to_fixed(2)}%"
      r="6"
    />
  </svg>
}
