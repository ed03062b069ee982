// The controls that move the shadow.
import icons { Icon }
import ./controls { Slider }
import ./minutes
import ./playback { Pace }
import ./words
import ./workshop

pub view TimeBar() {
  live day_count = workshop.dial.world.cycle_days()

  <div class="time-bar">
    <div>
      <PlayButton pace={:hours} unit="hours"/>
      <Slider
        label="Clock"
        reading={words.clock(playback.minute)}
        position={F64(playback.minute)}
        high={F64(minutes.in_day(workshop.current) - 1)}
        on.slide={playback.go_to_minute(value.to_int_clamped())}
      />
    </div>
    <div>
      <PlayButton pace={:days} unit="days" disabled={@day_count == 1}/>
      <Slider
        label="Day"
        reading="{playback.day + 1} of {@day_count}, in month {playback.now.month()}"
        position={F64(playback.day)}
        high={F64(@day_count - 1)}
        on.slide={playback.go_to_day(value.to_int_clamped())}
      />
    </div>
    <p class="year-start faint">{words.year_start(workshop.current)}</p>
  </div>
}

view PlayButton(pace: Pace, unit: Str, disabled: Bool = false) {
  live is_playing = playback.pace == pace and not disabled
  live label = "{if @is_playing { "Pause" } else { "Play" }} the {unit}"

  <button
    class="icon"
    class.primary={@is_playing}
    aria-label={@label}
    data-tip={@label}
    disabled={disabled}
    on.click={playback.toggle(pace)}
  >
    <Icon name={if @is_playing { icons.pause } else { icons.play }}/>
  </button>
}
