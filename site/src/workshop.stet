// The design that's being worked on. It's kept in the page's address and nowhere else, so a link
// shares it, a reload keeps it, and Back undoes a change.
import router
import unicode
import ./anniversary { DayNumber, read_day }
import ./design { Design, Setting }
import ./engraving { Engraving }
import ./mottoes { Motto }
import ./presets { Preset }

pub var fresh_starts = 0

pub live current = read_address()
pub live dial = @current.dial
pub live hours = @current.hours
pub live engraved = Engraving(@current, @anniversary)
pub live preset = Preset.all.first_where(choice => choice.design().dial == @dial)

// This is the day as it was chosen, which the present design may not have.
live anniversary = read_day(router.query("anniversary") else "")

pub live own_motto = mottoes.fitted(router.query("motto") else "")
pub live usual_motto = Motto.suiting(@engraved)

pub live motto =
  unicode.upper(if @own_motto.is_blank() { @usual_motto.latin } else { @own_motto.trim() })

pub fn write_motto(text: Str) {
  router.step(address_of(@current, text, @anniversary), name: "motto")
}

// For a slider, whose moves in a row are one step for Back to undo.
pub fn adjust(setting: Setting, value: F64) {
  var changed = copy @current
  changed.set(setting, value)
  router.step(address_of(changed, @own_motto, @anniversary), name: setting.name)
}

// For a button, whose change is always a step of its own.
pub fn change_to(chosen: Design) { router.step(address_of(chosen, @own_motto, @anniversary)) }

pub fn set_anniversary(day: DayNumber?) { router.step(address_of(@current, @own_motto, day)) }

pub fn start_from(chosen: Design) {
  @fresh_starts += 1
  change_to(chosen)
}

// Whatever is missing or unreadable is as it is on the first preset.
fn read_address() -> Design {
  var found = Preset.ouroboros.design()
  for setting in Setting.all {
    if router.query(setting.name)?.to_float() is some(value) { found.set(setting, value) }
  }

  found
}

fn address_of(chosen: Design, written: Str, day: DayNumber?) -> Href {
  (place, world) = (chosen.dial, chosen.dial.world)
  planet: Href = "?days={world.days_per_year()}&tilt={world.tilt}&stretch={world.stretch}&perihelion={world.perihelion}"
  site: Href = "{planet}&latitude={place.latitude}&longitude={place.longitude}"
  plate: Href = "{site}&pin={place.pin_height}&hours={chosen.hours}&motto={written}"
  if day is some(number) { "{plate}&anniversary={number}" } else { plate }
}
