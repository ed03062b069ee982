import ./world { World }

test "a spell that comes at 18:00 is seen at noon from 90° west, unless it's in the polar night" {
  world = World { half_days: 2, tilt: 80.0, stretch: 0.0, perihelion: 0.0 }
  dial = Dial { world, latitude: 40.0 }
  [winter, summer] = find_reversals(dial) else panic("there's one at each solstice")
  expect summer.viewpoint(dial) == -90.0
  expect winter.viewpoint(dial) is none
}
