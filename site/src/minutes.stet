// The whole minutes that the Day and Clock sliders can show, and the light that each one has.
// They're numbered from 0, which is day 1 at 00:00, on through every day. Days count from 0 too.
import ./design { Design }
import ./dial { Fate }
import ./instant { Instant, grains_per_turn }
import ./sky { Sun }
import ./spells { Spell }

pub table Light | label: Str {
  on_plate      | "On the plate"
  off_plate     | "Off the plate"
  dark          | "Dark"
}

// An unbroken daylight, night or spell. Its minutes may count on past the end of the cycle.
pub data Span { start: Int, length: Int }

// The first minute that's left out.
pub fn Span.end(self) -> Int { @start + @length }

pub fn in_day(design: Design) -> Int { 60 * design.hours }
pub fn in_cycle(design: Design) -> Int { design.dial.world.cycle_days() * in_day(design) }

// The day that a minute is in, and what the Clock reads then, as minutes since midnight.
pub fn day_of(design: Design, minute: Int) -> Int { minute / in_day(design) }
pub fn clock_of(design: Design, minute: Int) -> Int { minute % in_day(design) }

// What the Clock reads at any moment. That's the nearest minute, but never the next midnight.
pub fn clock_nearest(design: Design, instant: Instant) -> Int {
  min((instant.clock * in_day(design) + grains_per_turn / 2) / grains_per_turn, in_day(design) - 1)
}

// The last day runs into the first, so a minute that's past the end of the cycle comes round again.
pub fn instant_of(design: Design, minute: Int) -> Instant {
  day = day_of(design, minute) % design.dial.world.cycle_days()
  design.dial.instant_at(F64(day) + F64(clock_of(design, minute)) / F64(in_day(design)))
}

// Where a day's path ends. After the last day that isn't quite minute 0, since a date that's
// halfway between two grains is rounded the other way there.
pub fn midnight_after(design: Design, day: Int) -> Instant { design.dial.instant_at(F64(day + 1)) }

pub fn sun_at(design: Design, minute: Int) -> Sun { design.dial.sun(instant_of(design, minute)) }

pub fn light_of(fate: Fate) -> Light {
  match fate {
    :marked(_) => :on_plate
    :off_plate => :off_plate
    :dark => :dark
  }
}

// What the shadow does with the sliders set to this minute.
pub spec fn shown(design: Design, minute: Int) -> Light {
  opaque
  light_of(design.dial.fate(instant_of(design, minute)))
}

// The whole minutes of a spell, of which a brief one may have none.
pub fn of_spell(design: Design, spell: Spell) -> Span {
  // A minute's date is rounded to a grain, which can move it into the spell or out of it. So this
  // begins with the minute just outside each end, and trims. Adding 1 reaches the minute after the
  // spell, and adding 2 takes that one in, since `end` itself is left out.
  var start = latest_by(design, spell.start), end = latest_by(design, spell.end) + 2
  while start < end and not is_in_spell(design, spell, start) { start += 1 }
  while start < end and not is_in_spell(design, spell, end - 1) { end -= 1 }

  Span { start, length: end - start }
}

pub fn is_in_spell(design: Design, spell: Spell, minute: Int) -> Bool {
  spell.covers(instant_of(design, minute).year_part())
}

// The last minute that isn't after this time.
fn latest_by(design: Design, years: F64) -> Int {
  (design.dial.days_at(years) * F64(in_day(design))).floor().to_int_clamped()
}
