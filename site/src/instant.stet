// A moment on the planet, as a date and a time of day. Both are whole numbers of ticks, so that
// it's never in doubt whether two moments are the same one.

// The ticks in a whole year, and also in a whole day.
pub const ticks = 8_640_000
pub const months_in_year = 12

pub type Tick = Int where 0 <= it < ticks

// The year begins at perihelion. The clock keeps local mean time, from midnight.
pub data Instant { date: Tick, clock: Tick }

// Whole years and whole days are dropped.
pub fn Instant.new(years: F64, days: F64) -> Instant {
  Instant { date: nearest_tick(years), clock: nearest_tick(days) }
}

pub fn Instant.year_part(self) -> F64 { F64(@date) / F64(ticks) }
pub fn Instant.day_part(self) -> F64 { F64(@clock) / F64(ticks) }

pub fn Instant.month(self) -> Int { 1 + @date * months_in_year / ticks }

// Goes the short way round, which may be through midnight or the new year.
pub fn Instant.halfway_to(self, other: Instant) -> Instant {
  Instant { date: halfway(@date, other.date), clock: halfway(@clock, other.clock) }
}

fn halfway(from: Tick, to: Tick) -> Tick {
  gap = (to - from + ticks / 2).floor_mod(ticks) - ticks / 2
  (from + gap / 2).floor_mod(ticks)
}

fn nearest_tick(turns: F64) -> Tick {
  count = (turns * F64(ticks)).round().to_int() else panic("a time is always finite")
  count.floor_mod(ticks)
}

expect Instant(1.25, -0.25) == Instant(0.25, 0.75)
expect Instant(0.9, 0.2).halfway_to(Instant(0.2, 0.4)) == Instant(0.05, 0.3)
