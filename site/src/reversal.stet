import ./curve { Curve }
import ./dial { Dial }
import ./point { Point }
import ./spells { Spell }
import ./tracing

// One backward spell, as it's seen from a dial.
pub data Reversal { spell: Spell, curve: Curve }

// A spell has no ornament unless the plate sees some of it.
pub fn Reversal.ornament(self) -> Point? {
  claim (result is none) == every sample in @curve.samples { sample.fate is not :marked(_) }
  claim if result is some(place) {
    any sample in @curve.samples { identical(sample.fate, :marked(place)) }
  }

  marks = @curve.marks()
  marks.get(marks.size / 2)?.point
}

// A longitude where a dial would mark some of the spell, if there is one. At any moment the tip is
// nearest the center where the sun is highest, so that's the one place to try for each moment.
pub fn Reversal.viewpoint(self, dial: Dial) -> F64? {
  longitudes = tracing.times_during(dial.world, @spell).filter_map(years => noon_view(dial, years))
  longitudes.get(longitudes.size / 2)
}

// The whole longitude where the sun is highest at this time, if a dial there would mark it.
fn noon_view(dial: Dial, years: F64) -> F64? {
  on_equator = Dial { ..dial, latitude: 0.0, longitude: 0.0 }
  sun = on_equator.sun(on_equator.instant_at(on_equator.days_at(years)))
  longitude = F64(sun.east.atan2(sun.up).to_degrees().round().to_int_clamped(-180, 180))
  moved = Dial { ..dial, longitude }
  if moved.fate(moved.instant_at(moved.days_at(years))) is :marked(_) { longitude } else { none }
}

// In a cycle of two years each spell comes twice, at opposite times of day.
pub fn find_reversals(dial: Dial) -> List<Reversal> {
  claim every reversal in result { reversal.curve.is_cast_by(dial) }

  yearly = spells.find(dial.world)
  var reversals = List<Reversal>()
  for year in 0..dial.world.cycle_years() {
    for first in yearly {
      spell = Spell { start: first.start + F64(year), end: first.end + F64(year) }
      reversals.push(Reversal { spell, curve: tracing.during(dial, spell) })
    }
  }

  reversals.sort_by(
    reversal => dial.days_at(reversal.spell.start).floor_mod(F64(dial.world.cycle_days()))
  )
  reversals
}
