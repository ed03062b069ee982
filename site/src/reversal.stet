import ./curve { Curve, Mark }
import ./design { Design }
import ./dial { Dial }
import ./minutes { Light, shown }
import ./point { Point }
import ./spells { Spell }
import ./tracing

// A serpent is at most this wide, from its head to its far side. Two this far apart never touch.
const serpent_width = 88.0

// One backward spell, as it's seen from a dial. `serpent` is where its serpent is centered.
pub type Reversal {
  pub readonly spell: Spell,
  pub readonly curve: Curve,
  pub readonly serpent: Point?,
}
  // Every spell that the plate sees has a serpent, on one of its own marks, and no other has one.
  claim (@serpent is none) == every sample in @curve.samples { sample.fate is not :marked(_) }
  claim if @serpent is some(place) {
    any sample in @curve.samples { identical(sample.fate, :marked(place)) }
  }

// The best light that the spell has at this dial, which is what the list says of it.
pub fn Reversal.light(self) -> Light {
  claim (result == :on_plate) == (@serpent is not none)

  if @serpent is not none { return :on_plate }
  if @curve.samples.all(sample => sample.fate is :dark) { :dark } else { :off_plate }
}

// A spell with a minute on the plate has its serpent, and one with a lit minute isn't at night.
pub spec fn Reversal.agrees_with_its_minutes(self, design: Design) -> Bool {
  span = minutes.of_spell(design, @spell)
  every minute in span.start..span.end() {
    match shown(design, minute) {
      :on_plate => @light() == :on_plate
      :off_plate => @light() != :dark
      :dark => true
    }
  }
}

// A longitude where a dial would mark some of the spell, if there is one. At any moment the tip is
// nearest the center where the sun is highest, so that's the one place to try for each moment.
pub fn Reversal.viewpoint(self, dial: Dial) -> F64? {
  longitudes = tracing.times_during(dial.world, @spell).filter_map(years => noon_view(dial, years))
  longitudes.get(longitudes.size / 2)
}

// The whole longitude where the sun is highest at this time, if a dial there would mark it.
fn noon_view(dial: Dial, years: F64) -> F64? {
  on_equator = Dial { ..dial, latitude: 0.0, longitude: 0.0 }
  sun = on_equator.sun(on_equator.instant_at(on_equator.days_at(years)))
  longitude = F64(sun.east.atan2(sun.up).to_degrees().round().to_int_clamped(-180, 180))
  moved = Dial { ..dial, longitude }
  if moved.fate(moved.instant_at(moved.days_at(years))) is :marked(_) { longitude } else { none }
}

pub fn find_reversals(design: Design) -> List<Reversal> {
  claim every reversal in result { reversal.curve.is_cast_by(design.dial) }
  claim every reversal in result { reversal.agrees_with_its_minutes(design) }

  // A serpent lies on an earlier one only if it would at every one of its marks.
  claim every at, reversal in result {
    if reversal.serpent is some(place) and is_on_a_serpent(place, result[..at]) {
      every mark in reversal.curve.marks() { is_on_a_serpent(mark.point, result[..at]) }
    }
  }

  var reversals = List<Reversal>()
  for spell in spells_in_order(design.dial) {
    curve = tracing.during(design, spell)
    serpent = serpent_place(curve.marks(), reversals.filter_map(earlier => earlier.serpent))
    reversals.push(Reversal { spell, curve, serpent })
  }

  reversals
}

// The cycle's spells, in the order that they begin by this dial's own day and clock.
fn spells_in_order(dial: Dial) -> List<Spell> {
  found = spells.through_cycle(dial.world, spells.find(dial.world))
  found.sorted_by(spell => dial.days_at(spell.start).floor_mod(F64(dial.world.cycle_days())))
}

// A serpent rings the middle mark, unless that's crowded and another is clear of the places taken.
fn serpent_place(marks: [Mark], taken: [Point]) -> Point? {
  claim (result is none) == marks.is_empty()
  claim if result is some(place) {
    (any mark in marks { identical(mark.point, place) })
      and (is_clear(place, taken) or every mark in marks { not is_clear(mark.point, taken) })
  }

  // It moves only if it has to and that helps, and then no farther than it has to.
  claim if result is some(place) {
    middle = marks[marks.size / 2].point
    identical(place, middle)
      or (not is_clear(middle, taken) and is_clear(place, taken) and every mark in marks {
        not (is_clear(mark.point, taken)
          and mark.point.distance_to(middle) < place.distance_to(middle))
      })
  }

  usual = (try marks.get(marks.size / 2)).point
  if is_clear(usual, taken) { return usual }

  clear = marks.filter(mark => is_clear(mark.point, taken))
  clear.min_by(mark => mark.point.distance_to(usual))?.point else usual
}

fn is_clear(place: Point, taken: [Point]) -> Bool {
  taken.all(other => place.distance_to(other) >= serpent_width)
}

spec fn is_on_a_serpent(place: Point, reversals: [Reversal]) -> Bool {
  any reversal in reversals {
    reversal.serpent is some(other) and not (place.distance_to(other) >= serpent_width)
  }
}
