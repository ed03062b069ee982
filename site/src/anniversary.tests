import ./plain_models { light_at }
import ./presets { Preset }
import ./world { World }

test read_day {
  "1"                    => 1
  "1999"                 => 1999
  "0"                    => none
  "2000"                 => none
  "-5"                   => none
  "1.5"                  => none
  "soon"                 => none
  ""                     => none
  "99999999999999999999" => none
}

test "too few days are counted round from day 1 again" {
  days = [1, 23, 24, 25, 48, 100, 1999].map(chosen => {
    Anniversary(Preset.thule.design(), DayNumber(chosen)).day
  })

  expect days == [1, 23, 24, 1, 24, 4, 7]
}

test "every day on any Day slider can be the anniversary" (world: World) {
  expect DayNumber.of(world.cycle_days()) is not none
}

test "there's a line just when the tip lands, and it has the tip's place at every minute" (
  design: Design,
  chosen: DayNumber,
) {
  set_time_limit(120s)
  anniversary = Anniversary(design, chosen)
  cuts = anniversary.curve.segments()
  expect anniversary.curve.reaches_plate() == not cuts.is_empty()

  joined = Set.of(cuts.flat_map(cut => [cut.from.instant, cut.to.instant]))
  length = 60 * design.hours
  for minute in (anniversary.day - 1) * length..anniversary.day * length {
    expect joined.has(minutes.instant_of(design, minute)) == (light_at(design, minute) == :on_plate)
  }

  expect joined.has(minutes.midnight_after(design, anniversary.day - 1))
    == (light_at(design, anniversary.day * length) == :on_plate)
}
