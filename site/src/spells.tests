import ./fixtures { HalfDaysUpTo16 }
import ./instant { Instant }
import ./world { Bearing, Stretch, Tilt, earth, mars, mercury }

fn Spell.middle(self) -> F64 { (@start + @end) / 2.0 }

expect find(earth).is_empty() and find(mars).is_empty()

test "Mercury's sun backs up by a degree, for four Earth days on each side of perihelion" {
  [spell] = find(mercury) else panic("there should be one spell")
  expect (spell.length() * 88.0).is_near(8.2, 0.2)
  expect spell.middle().is_near(1.0, 1e-6)

  // These are from the closed form. The published 1.11° needs one more digit of eccentricity.
  expect spell.retreat(mercury).is_near(1.156, 0.001)
  finer = World { ..mercury, stretch: 0.2056 }
  expect find(finer)[0].retreat(finer).is_near(1.111, 0.001)
  expect spell.covers(0.0) and spell.covers(1.99) and not spell.covers(0.5)
}

test "a steep tilt alone turns the sun back at both solstices" {
  spells = find(World { half_days: 2, tilt: 80.0, stretch: 0.0, perihelion: 0.0 })
  expect spells.map(spell => spell.middle().to_fixed(4)) == ["0.2500", "0.7500"]
}

// This knows nothing of rates. It watches the sun from the equator for a moment, and is positive
// if that turned toward the west.
fn westward_turn(world: World, years: F64) -> F64 {
  (earlier, later) = (years - 1e-4, years + 1e-4)
  from = sky.sun_at(world, 0.0, Instant(earlier, earlier * world.days_per_year()))
  to = sky.sun_at(world, 0.0, Instant(later, later * world.days_per_year()))
  from.east * to.up - from.up * to.east
}

test "the spells are when a watcher sees the sun go east" (
  half_days: HalfDaysUpTo16,
  tilt: Tilt,
  stretch: Stretch,
  perihelion: Bearing,
) {
  world = World { half_days, tilt, stretch, perihelion }
  spells = find(world)
  for i in 0..200 {
    years = F64(i) / 200.0
    turn = westward_turn(world, years)

    // The watcher can't tell which way a sun is going that has all but stopped.
    if turn.abs() < 1e-5 { continue }
    expect spells.any(spell => spell.covers(years)) == (turn < 0.0)
  }
}
