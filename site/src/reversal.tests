import ./fixtures { HalfDaysUpTo8 }
import ./instant { Instant }
import ./plain_models { light_at }
import ./world { World }

test "a spell that comes at 18:00 is seen at noon from 90° west, unless it's in the polar night" {
  world = World { half_days: 2, tilt: 80.0, stretch: 0.0, perihelion: 0.0 }
  dial = Dial { world, latitude: 40.0 }
  [winter, summer] = find_reversals(Design { dial }) else panic("there's one at each solstice")
  expect summer.viewpoint(dial) == -90.0
  expect winter.viewpoint(dial) is none
}

type WholeLongitude = Int where -180 <= it <= 180

fn is_seen_from(dial: Dial, longitude: F64, spell: Spell) -> Bool {
  not tracing.during(Design { dial: Dial { ..dial, longitude } }, spell).marks().is_empty()
}

// Mistakes gather where a spell is about to go out of sight, so this walks from pole to pole.
test "a spell has a viewpoint if any longitude sees it, and is seen from there" (
  drawn: Dial,
  half_days: HalfDaysUpTo8,
  elsewhere: WholeLongitude,
) {
  set_time_limit(120s)
  world = World { ..drawn.world, half_days }
  for latitude in -90..=90 by 2 {
    dial = Dial { ..drawn, world, latitude: F64(latitude) }
    for reversal in find_reversals(Design { dial }) {
      if reversal.viewpoint(dial) is some(longitude) {
        expect longitude == longitude.round() and is_seen_from(dial, longitude, reversal.spell)
      } else {
        for turn in 0..360 by 30 {
          longitude = F64((elsewhere + turn).floor_mod(360) - 180)
          expect not is_seen_from(dial, longitude, reversal.spell)
        }
      }
    }
  }
}

fn marks_at(xs: [F64]) -> List<Mark> {
  xs.map(x => Mark { instant: Instant(0.0, 0.0), point: Point { x, y: 0.0 } })
}

fn place_among(taken: [F64]) -> F64? {
  marks = marks_at([-120.0, -90.0, -30.0, 0.0, 30.0, 100.0, 130.0])
  serpent_place(marks, taken.map(x => Point { x, y: 0.0 }))?.x
}

test "a crowded serpent moves to the nearest clear mark, and stays if there's none" {
  expect place_among([]) == 0.0 and place_among([88.0]) == 0.0
  expect place_among([87.0]) == -30.0
  expect place_among([0.0]) == -90.0 and place_among([-10.0]) == 100.0
  expect place_among([0.0, -170.0]) == 100.0
  expect place_among([-70.0, 70.0]) == 0.0
  expect serpent_place([], []) is none
}

// A steep tilt brings a spell at each solstice, so there are more serpents to collide.
test "on any slow world, a serpent moves only to get clear, and no farther than it has to" (
  drawn: Dial,
  half_days: HalfDaysUpTo8,
) {
  set_time_limit(120s)
  world = World { ..drawn.world, half_days, tilt: each(drawn.world.tilt, 85.0) }
  for latitude in -90..=90 by 15 {
    var earlier = List<Point>()
    dial = Dial { ..drawn, world, latitude: F64(latitude) }
    for reversal in find_reversals(Design { dial }) {
      points = reversal.curve.marks().map(mark => mark.point)
      expect (reversal.serpent is none) == points.is_empty()
      place = reversal.serpent else continue
      usual = points[points.size / 2]
      clear = points.filter(point => not earlier.any(other => point.distance_to(other) < 88.0))
      expect if clear.is_empty() { place == usual } else { clear.has(place) }
      expect clear.all(point => point.distance_to(usual) >= place.distance_to(usual))
      earlier.push(place)
    }
  }
}

// A plain model, which tries each minute between the spell's two times.
fn best_light(design: Design, spell: Spell) -> Light {
  [start, end] = [spell.start, spell.end].map(years => {
    (design.dial.days_at(years) * F64(60 * design.hours)).ceil().to_int_clamped()
  }) else panic("a spell has two ends")

  lights =
    List.filled_by(end - start, i => light_at(design, (start + i) % minutes.in_cycle(design)))
  if lights.has(:on_plate) {
    :on_plate
  } else if lights.has(:off_plate) {
    :off_plate
  } else {
    :dark
  }
}

// This closes in on a latitude where the spell's best light changes, so that it's as brief as can
// be.
test "a spell is never given less light than one of its minutes has" (
  drawn: Dial,
  half_days: HalfDaysUpTo8,
) {
  set_time_limit(120s)
  world = World { ..drawn.world, half_days, stretch: max(drawn.world.stretch, 0.6) }
  var design = Design { dial: Dial { ..drawn, world } }
  pole = each(-90.0, 90.0)
  for at, spell in spells_in_order(design.dial) {
    design.dial.latitude = drawn.latitude
    first = best_light(design, spell)
    var same = drawn.latitude, other = pole
    for _ in 0..20 {
      design.dial.latitude = (same + other) / 2.0
      (best, said) = (best_light(design, spell), find_reversals(design)[at].light())
      expect said == best or said == :on_plate or best == :dark
      if best == first { same = design.dial.latitude } else { other = design.dial.latitude }
    }
  }
}
