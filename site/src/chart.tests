import ./dial { Dial }
import ./fixtures { HalfDaysUpTo12, slow_design }
import ./plain_models { light_at }
import ./presets { Preset }
import ./spells
import ./world { World }

// The minutes of the cycle that a path's bars cover. Each bar begins "Mfrom,dayHto".
fn minutes_in(path: Str, length: Int) -> List<Int> {
  path.split('M').list()[1..].flat_map(bar => {
    numbers = bar
      .replace("H", ",")
      .replace("v", ",")
      .replace(".5", "")
      .split(',')
      .list()
      .filter_map(number => number.to_int())
    [from, day, to, ..] = numbers else panic("not a bar")
    List.filled_by(to - from, i => day * length + from + i)
  })
}

fn expect_true_chart(design: Design) {
  (almanac, length) = (Almanac(design), 60 * design.hours)

  all = List.filled_by(design.dial.world.cycle_days() * length, minute => minute)
  for light in Light.all {
    expect minutes_in(light_path(almanac, light), length)
      == all.filter(minute => light_at(design, minute) == light)
  }

  yearly = spells.find(design.dial.world)
  red = almanac.backward_spans().flat_map(span => minutes_in(spell_path(design, span), length))
  expect red.sorted() == all.filter(
    minute => yearly.any(spell => spell.covers(minutes.instant_of(design, minute).year_part()))
  )
}

// Every minute is read back, so these have up to 6 days in a year.
test "the chart draws each minute once in its own color, and in red just if it's backward" (
  wanted: Design,
  half_days: HalfDaysUpTo12,
) {
  set_time_limit(120s)
  expect_true_chart(slow_design(wanted, half_days))
}

test "a minute whose date is rounded into a spell is red" {
  world = World { half_days: 9, tilt: 85.0, stretch: 0.044, perihelion: 0.0 }
  dial = Dial { world, latitude: 0.0, longitude: -19.0, pin_height: 40 }
  expect_true_chart(Design { dial, hours: 26 })
}

test "the chart's corners are the first and last minutes" {
  design = Preset.thule.design()
  expect [(0.0, 0.0), (1.0, 0.0), (1.0, 1.0)].map(((x, y)) => minute_under(design, x, y))
    == [0, 2879, 24 * 2880 - 1]
}
