// Plain models of the sky, for several files' tests. They may look like copies of the code that
// they check, but they have to stay apart from it, or one slip would change both.
import ./design { Design }
import ./dial { Dial }
import ./instant { Instant, grains_per_turn }
import ./minutes { Light }

// What the shadow does at one minute of the cycle, worked out by itself.
pub fn light_at(design: Design, minute: Int) -> Light {
  length = 60 * design.hours
  days = F64(minute / length) + F64(minute % length) / F64(length)
  match design.dial.fate(design.dial.instant_at(days)) {
    :marked(_) => :on_plate
    :off_plate => :off_plate
    :dark => :dark
  }
}

// Whether the date is from midwinter up to midsummer, which is left out.
pub fn is_before_midsummer(dial: Dial, at: Instant) -> Bool {
  (winter, summer) = (Instant(dial.midwinter(), 0.0).date, Instant(dial.midsummer(), 0.0).date)
  (at.date - winter).floor_mod(grains_per_turn) < (summer - winter).floor_mod(grains_per_turn)
}
