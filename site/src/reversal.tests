import ./world { World }

test "a spell that comes at 18:00 is seen at noon from 90° west, unless it's in the polar night" {
  world = World { half_days: 2, tilt: 80.0, stretch: 0.0, perihelion: 0.0 }
  dial = Dial { world, latitude: 40.0 }
  [winter, summer] = find_reversals(dial) else panic("there's one at each solstice")
  expect summer.viewpoint(dial) == -90.0
  expect winter.viewpoint(dial) is none
}

type FewHalfDays = Int where 1 <= it <= 8
type WholeLongitude = Int where -180 <= it <= 180

fn is_seen_from(dial: Dial, longitude: F64, spell: Spell) -> Bool {
  not tracing.during(Dial { ..dial, longitude }, spell).marks().is_empty()
}

// Mistakes gather where a spell is about to go out of sight, so this walks from pole to pole.
test "a spell has a viewpoint if any longitude sees it, and is seen from there" (
  drawn: Dial,
  half_days: FewHalfDays,
  elsewhere: WholeLongitude,
) {
  set_time_limit(120s)
  world = World { ..drawn.world, half_days }
  for latitude in -90..=90 by 2 {
    dial = Dial { ..drawn, world, latitude: F64(latitude) }
    for reversal in find_reversals(dial) {
      if reversal.viewpoint(dial) is some(longitude) {
        expect longitude == longitude.round() and is_seen_from(dial, longitude, reversal.spell)
      } else {
        for turn in 0..360 by 30 {
          longitude = F64((elsewhere + turn).floor_mod(360) - 180)
          expect not is_seen_from(dial, longitude, reversal.spell)
        }
      }
    }
  }
}
