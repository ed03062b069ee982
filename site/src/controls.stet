// The controls that change the design.
import icons { Icon }
import ./design { Setting, day_stop, day_stops }
import ./presets { Preset }
import ./words
import ./workshop

pub view Presets() {
  <div class="presets" role="group" aria-label="Worlds to start from">
    for preset in Preset.all {
      <button
        class="small"
        aria-pressed={workshop.preset == preset}
        on.click={workshop.start_from(preset.design())}
      >
        {preset.title}
      </button>
    }
    <button
      class="small"
      on.click={workshop.start_from(presets.invent(Random.below(1_000_000_000)))}
    >
      <Icon name={icons.dices}/>"Invent one"
    </button>
  </div>
  <p class="story">
    {workshop.preset?.story else "A world of your own. Your browser's Back button undoes a change."}
  </p>
}

pub view Settings() {
  <section>
    <h2>"The planet"</h2>
    for setting in [Setting.days, :tilt, :stretch, :perihelion] {
      <SettingSlider setting={setting}/>
    }
  </section>
  <section>
    <h2>"The dial"</h2>
    for setting in [Setting.latitude, :longitude, :pin, :hours] {
      <SettingSlider setting={setting}/>
    }
  </section>
}

view SettingSlider(setting: Setting) {
  live amount = workshop.current.get(setting)
  live reading = words.reading(workshop.current, setting)

  if setting == :days {
    <Slider
      label={setting.label}
      reading={@reading}
      position={F64(day_stop(@amount))}
      high={F64(day_stops.size - 1)}
      on.slide={workshop.adjust(setting, day_stops[value.to_int_clamped()])}
    />
  } else {
    <Slider
      label={setting.label}
      reading={@reading}
      position={@amount}
      low={setting.low}
      high={setting.high}
      step={setting.step}
      on.slide={workshop.adjust(setting, value)}
    />
  }
}

pub view Slider(
  label: Str,
  reading: Str,
  position: F64,
  high: F64,
  on.slide: F64,
  low: F64 = 0.0,
  step: F64 = 1.0,
) {
  <div class="slider">
    <span aria-hidden="true">{label}</span>
    <span class="reading" aria-hidden="true">{reading}</span>
    <input
      type="range"
      aria-label={label}
      aria-valuetext={reading}
      min={low}
      max={high}
      step={step}
      disabled={low == high}
      value={position}
      on.input={on.slide(value)}
    />
  </div>
}
