import ./curve { Curve }
import ./dial { Dial }
import ./point { Point }
import ./spells { Spell }
import ./tracing

// One backward spell, as it's seen from a dial.
pub data Reversal { spell: Spell, curve: Curve }

// A spell has no ornament unless the plate sees some of it.
pub fn Reversal.ornament(self) -> Point? {
  claim (result is none) == every sample in @curve.samples { sample.fate is not :marked(_) }
  claim if result is some(place) {
    any sample in @curve.samples { identical(sample.fate, :marked(place)) }
  }

  marks = @curve.marks()
  marks.get(marks.size / 2)?.point
}

// The longitude where the sun is highest in the middle of the spell, if a dial there would mark it.
pub fn Reversal.viewpoint(self, dial: Dial) -> F64? {
  on_equator = Dial { ..dial, latitude: 0.0, longitude: 0.0 }
  sun = on_equator.sun(on_equator.instant_at(on_equator.days_at(@spell.middle())))
  longitude = F64(sun.east.atan2(sun.up).to_degrees().round().to_int_clamped(-180, 180))
  if tracing.during(Dial { ..dial, longitude }, @spell).marks().is_empty() { return none }

  longitude
}

// In a cycle of two years each spell comes twice, at opposite times of day.
pub fn find_reversals(dial: Dial) -> List<Reversal> {
  claim every reversal in result { reversal.curve.is_cast_by(dial) }

  yearly = spells.find(dial.world)
  var reversals = List<Reversal>()
  for year in 0..dial.world.cycle_years() {
    for first in yearly {
      spell = Spell { start: first.start + F64(year), end: first.end + F64(year) }
      reversals.push(Reversal { spell, curve: tracing.during(dial, spell) })
    }
  }

  reversals.sort_by(
    reversal => dial.days_at(reversal.spell.start).floor_mod(F64(dial.world.cycle_days()))
  )
  reversals
}
