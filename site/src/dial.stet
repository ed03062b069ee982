// A round, level plate with an upright pin, and what becomes of the shadow of the pin's tip.
// North is at the top of the plate, and east is on the right.
import ./instant { Instant }
import ./orbit
import ./point { Point, center }
import ./sky { Latitude, Sun }
import ./world { World }

// The radius of the field, which is the part of the plate that takes marks.
pub const field_radius = 380.0

pub type Longitude = F64 where -180.0 <= it <= 180.0
pub type PinHeight = Int where 40 <= it <= 200

pub data Dial {
  world: World,
  latitude: Latitude,
  // In degrees east of where the clock says noon at the first perihelion.
  longitude: Longitude = 0.0,
  pin_height: PinHeight = 100,
}

pub type Fate = marked(Point) | dark | off_plate

// Shadows mostly fall toward the pole, so the pin stands on the other side of the center. At the
// equator and the poles, they fall evenly round it.
pub fn Dial.pin_foot(self) -> Point {
  Point { x: 0.0, y: 90.0 * (2.0 * @latitude.to_radians()).sin() }
}

pub fn Dial.sun(self, instant: Instant) -> Sun { sky.sun_at(@world, @latitude, instant) }

pub fn Dial.fate(self, instant: Instant) -> Fate {
  claim (result is not :dark) == (@sun(instant).up > 0.0)
  claim if result is :marked(point) { point.distance_to(center) <= field_radius }

  @fate_under(@sun(instant))
}

pub fn Dial.fate_under(self, sun: Sun) -> Fate {
  if not (sun.up > 0.0) { return :dark }

  foot = @pin_foot()
  reach = F64(@pin_height) / sun.up
  tip = Point { x: foot.x - reach * sun.east, y: foot.y + reach * sun.north }
  if tip.distance_to(center) <= field_radius { :marked(tip) } else { :off_plate }
}

// Time at the dial is counted in days, from the midnight that begins the first one.
pub fn Dial.instant_at(self, days: F64) -> Instant {
  Instant((days - @days_at(0.0)) / @world.days_per_year(), days)
}

pub fn Dial.days_at(self, years: F64) -> F64 {
  0.5 + @longitude / 360.0 + years * @world.days_per_year()
}

// Whether the date is in the half of the year that leads from this place's winter to its summer.
pub fn Dial.is_sun_climbing(self, years: F64) -> Bool {
  (sky.solar_longitude(@world, years).cos() > 0.0) == (@latitude >= 0.0)
}

// The dates of this place's solstices. The equator goes by the north's seasons.
pub fn Dial.midwinter(self) -> F64 {
  @date_of(if @latitude >= 0.0 { 270.0 } else { 90.0 })
}

pub fn Dial.midsummer(self) -> F64 {
  @date_of(if @latitude >= 0.0 { 90.0 } else { 270.0 })
}

fn Dial.date_of(self, solar_longitude: F64) -> F64 {
  anomaly = (solar_longitude - @world.perihelion).to_radians()
  orbit.years_at_true(@world.stretch, anomaly).floor_mod(1.0)
}
