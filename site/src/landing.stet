// Whether a dial's own shadow ever lands on the plate. The plate's samples can't say, since a graze
// of the rim may fall between two of them. Nor can the almanac, which may still be catching up.
import ./design { Design }
import ./leaps { leap_to_landing }
import ./minutes { shown }

pub fn ever_lands(design: Design) -> Bool {
  claim if result { lands_at_some_minute(design) }
  claim if is_no_landing_leapt(design) and not result { not lands_at_some_minute(design) }

  var minute = 0
  while minute < minutes.in_cycle(design) {
    invariant minute >= 0
    invariant if is_no_landing_leapt(design) {
      every passed in 0..min(minute, minutes.in_cycle(design)) {
        shown(design, passed) != :on_plate
      }
    }

    sun = minutes.sun_at(design, minute)
    if design.dial.fate_under(sun) is :marked(_) {
      prove shown(design, minute) == :on_plate
      return true
    }

    prove shown(design, minute) != :on_plate
    minute += leap_to_landing(design, sun)
  }

  false
}

pub spec fn lands_at_some_minute(design: Design) -> Bool {
  any minute in 0..minutes.in_cycle(design) { shown(design, minute) == :on_plate }
}

// No leap from a minute that's off the plate or dark passes over one that's on it. That rests on
// trigonometry, so it's only tested.
pub spec fn is_no_landing_leapt(design: Design) -> Bool {
  opaque
  every from in 0..minutes.in_cycle(design) {
    length = leap_to_landing(design, minutes.sun_at(design, from))
    end = min(from + length, minutes.in_cycle(design))
    shown(design, from) == :on_plate
      or every minute in from..end { shown(design, minute) != :on_plate }
  }
}
