// The almanac of daylight: its chart, the day that's showing, and the records.
import worker
import ./almanac { Almanac }
import ./daylight_chart { DaylightChart, color_class }
import ./minutes { Light }
import ./playback
import ./words
import ./workshop

// The last almanac that was finished, which may be for an earlier design.
var latest: Almanac? = none

live is_out_of_date = @latest?.design != workshop.current

// A long almanac would hold up the plate and the shadow, so it's made on another core.
task keep_up {
  run while @is_out_of_date
  restart on workshop.current

  // While a slider is being dragged, each almanac would be thrown away unfinished.
  if @latest is not none { await sleep(200ms) }

  design = workshop.current
  @latest = await worker.run(() => Almanac(design)) else Almanac(design)
}

pub view Daylight() {
  <section class="daylight" aria-busy={@is_out_of_date}>
    <header>
      <h2>"Daylight"</h2>
      if @is_out_of_date {
        <strong class="catching-up">
          if @latest is none { "Working it out…" } else { "Out of date, catching up…" }
        </strong>
      }
    </header>
    if @latest is some(almanac) {
      <div class="pages">
        <DaylightChart
          almanac={almanac}
          on.pick={if not @is_out_of_date { playback.pause_at(value) }}
        />
        <Today almanac={almanac}/>
        <Records almanac={almanac}/>
      </div>
    }
  </section>
}

view Today(almanac: Almanac) {
  // An almanac that's out of date may have fewer days than the Day slider.
  live day = playback.day % almanac.days()
  live crossings = almanac.crossings_on(@day)

  // The next one takes the first place in the list, so its button keeps the focus once it's used.
  live listed = if @crossings.is_empty() and almanac.next_after(@day) is some(next) {
    [next]
  } else {
    @crossings
  }

  // The list keeps room for any day's, so that what's under it holds still as the days play.
  live rows = max(almanac.most_crossings_in_a_day(), 2)

  <div class="today">
    <h3>"Day {@day + 1}"</h3>
    <dl class="times">
      for light in Light.all {
        <div class={color_class(light)}>
          <dt>{light.label}</dt>
          <dd>{words.duration(almanac.minutes_on(@day, light))}</dd>
        </div>
      }
    </dl>
    <div
      class="crossings"
      tabindex="-1"
      style.grid-template-rows="repeat({@rows}, minmax(30px, auto))"
    >
      if @crossings.is_empty() {
        <p>
          if almanac.minutes_on(@day, :dark) == 0 {
            "The sun is up all day."
          } else {
            "It's dark all day."
          }
        </p>
      }
      for at, crossing in @listed key at {
        is_next = @crossings.is_empty()
        <MinuteButton
          minute={crossing.minute}
          label={
            if is_next {
              words.next_crossing(almanac.design, crossing)
            } else {
              words.crossing(almanac, crossing)
            }
          }
          is_red={not is_next and almanac.is_backward_at(crossing.minute)}
        />
      }
    </div>
  </div>
}

view Records(almanac: Almanac) {
  <div class="records">
    <h3>"Records"</h3>
    <p>{words.sunrise_count(almanac)}</p>
    for is_lit in [true, false] {
      span = almanac.longest(is_lit) else continue
      <MinuteButton minute={span.start} label={words.longest(almanac.design, span, is_lit)}/>
    }
  </div>
}

// Pauses on the minute.
view MinuteButton(minute: Int, label: Str, is_red: Bool = false) {
  <button
    class="small"
    class.is-backward={is_red}
    disabled={@is_out_of_date}
    on.click={playback.pause_at(minute)}
  >
    {label}
  </button>
}
