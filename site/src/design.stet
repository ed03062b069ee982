// All that someone can choose about a sundial.
import ./dial { Dial }

// How many hours the planet's people divide their day into.
pub type Hours = Int where 6 <= it <= 96

pub data Design { dial: Dial, hours: Hours = 24 }

// A case's name is also its name in the page's address.
pub table Setting | label: Str        | low: F64 | high: F64 | step: F64 {
  days            | "Day length"      | 0.5      | 1000.0    | 0.5
  tilt            | "Axial tilt"      | 0.0      | 85.0      | 0.1
  stretch         | "Orbit stretch"   | 0.0      | 0.7       | 0.001
  perihelion      | "Nearest the sun" | 0.0      | 360.0     | 1.0
  latitude        | "Latitude"        | -90.0    | 90.0      | 0.5
  longitude       | "Longitude"       | -180.0   | 180.0     | 1.0
  pin             | "Pin height"      | 40.0     | 200.0     | 1.0
  hours           | "Hours in a day"  | 6.0      | 96.0      | 2.0
}

pub fn Design.get(self, setting: Setting) -> F64 {
  match setting {
    :days => @dial.world.days_per_year()
    :tilt => @dial.world.tilt
    :stretch => @dial.world.stretch
    :perihelion => @dial.world.perihelion
    :latitude => @dial.latitude
    :longitude => @dial.longitude
    :pin => F64(@dial.pin_height)
    :hours => F64(@hours)
  }
}

// Takes the nearest value that the setting allows.
pub fn Design.set(edit self, setting: Setting, wanted: F64) {
  if wanted.is_nan() { return }

  steps = ((wanted.clamp(setting.low, setting.high) - setting.low) / setting.step).round()
  value = (setting.low + steps * setting.step).round_to(3)
  match setting {
    :days => @dial.world.half_days = (2.0 * value).to_int_clamped()
    :tilt => @dial.world.tilt = value
    :stretch => @dial.world.stretch = value
    :perihelion => @dial.world.perihelion = value
    :latitude => @dial.latitude = value
    :longitude => @dial.longitude = value
    :pin => @dial.pin_height = value.to_int_clamped()
    :hours => @hours = value.to_int_clamped()
  }
}

// The stops on the slider for day length, as days in a year. Half are for slow worlds, since that's
// where one day more or less changes the sky.
pub const day_stops: List<F64> = [
  1000.0, 669.0, 500.0, 365.0, 200.0, 100.0, 60.0, 40.0, 24.0, 16.0, 12.0, 10.0,
  8.0, 6.0, 5.0, 4.0, 3.5, 3.0, 2.5, 2.0, 1.5, 1.0, 0.5,
]

pub fn day_stop(days_per_year: F64) -> Int { day_stops.count(stop => stop > days_per_year) }
