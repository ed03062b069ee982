// All that someone can choose about a sundial.
import ./dial { Dial, Fate }
import ./instant { Instant }
import ./sky { Sun }
import ./spells { Spell }

// How many hours the planet's people divide their day into.
pub type Hours = Int where 6 <= it <= 96

pub data Design { dial: Dial, hours: Hours = 24 }

// A case's name is also its name in the page's address.
pub table Setting | label: Str        | low: F64 | high: F64 | step: F64 {
  days            | "Day length"      | 0.5      | 1000.0    | 0.5
  tilt            | "Axial tilt"      | 0.0      | 85.0      | 0.1
  stretch         | "Orbit stretch"   | 0.0      | 0.7       | 0.001
  perihelion      | "Nearest the sun" | 0.0      | 360.0     | 1.0
  latitude        | "Latitude"        | -90.0    | 90.0      | 0.5
  longitude       | "Longitude"       | -180.0   | 180.0     | 1.0
  pin             | "Pin height"      | 40.0     | 200.0     | 1.0
  hours           | "Hours in a day"  | 6.0      | 96.0      | 2.0
}

pub fn Design.get(self, setting: Setting) -> F64 {
  match setting {
    :days => @dial.world.days_per_year()
    :tilt => @dial.world.tilt
    :stretch => @dial.world.stretch
    :perihelion => @dial.world.perihelion
    :latitude => @dial.latitude
    :longitude => @dial.longitude
    :pin => F64(@dial.pin_height)
    :hours => F64(@hours)
  }
}

// Takes the nearest value that the setting allows.
pub fn Design.set(edit self, setting: Setting, wanted: F64) {
  if wanted.is_nan() { return }

  steps = ((wanted.clamp(setting.low, setting.high) - setting.low) / setting.step).round()
  value = (setting.low + steps * setting.step).round_to(3)
  match setting {
    :days => @dial.world.half_days = (2.0 * value).to_int_clamped()
    :tilt => @dial.world.tilt = value
    :stretch => @dial.world.stretch = value
    :perihelion => @dial.world.perihelion = value
    :latitude => @dial.latitude = value
    :longitude => @dial.longitude = value
    :pin => @dial.pin_height = value.to_int_clamped()
    :hours => @hours = value.to_int_clamped()
  }
}

// `share` is the class that gives it the tally's color.
pub table Light | label: Str      | share: Literal {
  on_plate      | "On the plate"  | "is-marked"
  off_plate     | "Off the plate" | "is-off"
  dark          | "Dark"          | "is-dark"
}

// The whole minutes that the Day and Clock sliders can show are numbered from 0, which is day 1 at
// 00:00, on through every day.
pub fn Design.minutes_in_day(self) -> Int { 60 * @hours }
pub fn Design.minutes_in_cycle(self) -> Int { @dial.world.cycle_days() * @minutes_in_day() }

pub fn Design.instant_of(self, minute: Int) -> Instant {
  length = @minutes_in_day()
  @dial.instant_at(F64(minute / length) + F64(minute % length) / F64(length))
}

pub fn Design.sun_at(self, minute: Int) -> Sun { @dial.sun(@instant_of(minute)) }

// The whole minutes of a spell, from the first up to one that's left out. They count on past the
// end of the cycle.
pub fn Design.minutes_of(self, spell: Spell) -> (Int, Int) {
  // A minute's date is rounded to a tick, which can move it into the spell or out of it.
  var start = @minute_at(spell.start), end = @minute_at(spell.end) + 2
  while start < end and not @is_in(spell, start) { start += 1 }
  while start < end and not @is_in(spell, end - 1) { end -= 1 }

  (start, end)
}

pub fn Design.is_in(self, spell: Spell, minute: Int) -> Bool {
  spell.covers(@instant_of(minute % @minutes_in_cycle()).year_part())
}

fn Design.minute_at(self, years: F64) -> Int {
  (@dial.days_at(years) * F64(@minutes_in_day())).floor().to_int_clamped()
}

pub fn light_of(fate: Fate) -> Light {
  match fate {
    :marked(_) => :on_plate
    :off_plate => :off_plate
    :dark => :dark
  }
}

// The stops on the slider for day length, as days in a year. Half are for slow worlds, since that's
// where one day more or less changes the sky.
pub const day_stops: List<F64> = [
  1000.0, 669.0, 500.0, 365.0, 200.0, 100.0, 60.0, 40.0, 24.0, 16.0, 12.0, 10.0,
  8.0, 6.0, 5.0, 4.0, 3.5, 3.0, 2.5, 2.0, 1.5, 1.0, 0.5,
]

pub fn day_stop(days_per_year: F64) -> Int { day_stops.count(stop => stop > days_per_year) }
