import ./spells
import ./world { earth, mercury }

test "on an equinox, the shadow runs in a straight line from west to east" {
  dial = Dial { world: World { ..earth, perihelion: 0.0 }, latitude: 45.0 }
  cuts = equal_date(dial, 0.0).segments()
  expect cuts.size > 50
  expect cuts.all(
    cut => cut.from.point.y.is_near(-10.0, 1e-6) and cut.from.point.x <= cut.to.point.x
  )
}

test "under the midnight sun at a pole, a date is an unbroken circle" {
  world = World { half_days: 730, tilt: 45.0, stretch: 0.0, perihelion: 90.0 }
  curve = equal_date(Dial { world, latitude: 90.0 }, 0.0)
  expect curve.segments().size == 240
  expect curve.marks().all(mark => mark.point.x.hypot(mark.point.y).is_near(100.0, 1e-6))
  expect equal_date(Dial { world, latitude: 90.0 }, 0.5).marks().is_empty()
}

test "on Mercury, the shadow goes east all day, except in the spell" {
  dial = Dial { world: mercury, latitude: 30.0 }
  spell = spells.find(mercury)[0]
  westward = whole_cycle(dial).segments().filter(cut => cut.to.point.x < cut.from.point.x)
  expect not westward.is_empty()
  expect westward.all(cut => spell.covers(cut.from.instant.halfway_to(cut.to.instant).year_part()))
}

// The proofs only know about the samples, so this looks between them.
fn is_lit_throughout(dial: Dial, curve: Curve) -> Bool {
  curve.segments().all(cut => dial.sun(cut.from.instant.halfway_to(cut.to.instant)).up > 0.0)
}

test "no darkness hides between two joined marks, even with the shortest pin" (
  drawn: Dial,
  at: Instant,
) {
  world = World { ..drawn.world, half_days: drawn.world.half_days % 6 + 1 }
  dial = Dial { ..drawn, world, pin_height: 40 }
  expect is_lit_throughout(dial, equal_time(dial, at.day_part()))
  expect is_lit_throughout(dial, equal_date(dial, at.year_part()))
  expect is_lit_throughout(dial, whole_cycle(dial))
  expect spells.find(world).all(spell => is_lit_throughout(dial, during(dial, spell)))
}
