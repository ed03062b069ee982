// A moment on the planet, as a date and a time of day. Both are whole numbers of grains, so that
// it's never in doubt whether two moments are the same one.

// A turn is a whole year for the date, and a whole day for the clock.
pub const grains_per_turn = 8_640_000
pub const months_in_year = 12

pub type Grain = Int where 0 <= it < grains_per_turn

// The year begins at perihelion. The clock keeps local mean time, from midnight.
pub data Instant { date: Grain, clock: Grain }

// Whole years and whole days are dropped.
pub fn Instant.new(years: F64, days: F64) -> Instant {
  Instant { date: nearest_grain(years), clock: nearest_grain(days) }
}

pub fn Instant.year_part(self) -> F64 { F64(@date) / F64(grains_per_turn) }
pub fn Instant.day_part(self) -> F64 { F64(@clock) / F64(grains_per_turn) }

pub fn Instant.month(self) -> Int { 1 + @date * months_in_year / grains_per_turn }

// Goes the short way round, which may be through midnight or the new year.
pub fn Instant.halfway_to(self, other: Instant) -> Instant {
  Instant { date: halfway(@date, other.date), clock: halfway(@clock, other.clock) }
}

fn halfway(from: Grain, to: Grain) -> Grain {
  gap = (to - from + grains_per_turn / 2).floor_mod(grains_per_turn) - grains_per_turn / 2
  (from + gap / 2).floor_mod(grains_per_turn)
}

fn nearest_grain(turns: F64) -> Grain {
  count = (turns * F64(grains_per_turn)).round().to_int() else panic("a time is always finite")
  count.floor_mod(grains_per_turn)
}

expect Instant(1.25, -0.25) == Instant(0.25, 0.75)
expect Instant(0.9, 0.2).halfway_to(Instant(0.2, 0.4)) == Instant(0.05, 0.3)
