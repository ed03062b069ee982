import ./dial { Dial }
import ./fixtures { HalfDaysUpTo40, slow_design }
import ./plain_models { light_at }
import ./presets { Preset }
import ./words
import ./world { World }

// A plain model, which tries every minute and walks from each sunrise or sunset to the next.
fn expect_matches_model(design: Design) {
  (days, length) = (design.dial.world.cycle_days(), 60 * design.hours)
  total = days * length
  lights = List.filled_by(total, minute => light_at(design, minute))
  lit = lights.map(light => light != :dark)
  changes = List
    .filled_by(total, minute => minute)
    .filter(minute => lit[minute] != lit[(minute + total - 1) % total])
  expected = changes.map(minute => Crossing { minute, is_sunrise: lit[minute] })

  almanac = Almanac(design)
  expect almanac.crossings == expected
  expect almanac.sunrises() * 2 == expected.size
  for day in 0..days {
    expect almanac.crossings_on(day) == expected.filter(crossing => crossing.minute / length == day)
    expect almanac.next_after(day)
      == expected.min_by(crossing => (crossing.minute - (day + 1) * length).floor_mod(total))
    for light in Light.all {
      expect almanac.minutes_on(day, light)
        == lights[day * length..(day + 1) * length].count(other => other == light)
    }
  }

  for is_lit in [true, false] {
    var spans = List<Span>()
    for start in changes.filter(minute => lit[minute] == is_lit) {
      var end = start
      while lit[end % total] == is_lit { end += 1 }

      spans.push(Span { start, length: end - start })
    }

    expect almanac.longest(is_lit) == spans.sorted_by(span => (-span.length, span.start)).first()
  }
}

test "each preset's almanac matches a plain model" {
  set_time_limit(120s)
  expect_matches_model(each(Preset.all).design())
}

// The model tries every minute, so these have up to 20 days in a year.
test "so does any slow world's" (wanted: Design, half_days: HalfDaysUpTo40) {
  set_time_limit(120s)
  expect_matches_model(slow_design(wanted, half_days))
}

test "so does that of the longest cycle, two years of 999½ days" {
  set_time_limit(120s)
  world = World { half_days: 1999, tilt: 60.0, stretch: 0.7, perihelion: 270.0 }
  expect_matches_model(Design { dial: Dial { world, latitude: 55.0, pin_height: 160 }, hours: 6 })
}

test "the first minute of all is a sunrise or a sunset if the last one differs from it" {
  runs = [Run { start: 0, end: 5, light: :off_plate }, Run { start: 5, end: 9, light: :dark }]
  expect crossings_in(runs)
    == [Crossing { minute: 0, is_sunrise: true }, Crossing { minute: 5, is_sunrise: false }]
  expect crossings_in([
    Run { start: 0, end: 5, light: :dark },
    Run { start: 5, end: 9, light: :on_plate },
  ]) == [Crossing { minute: 0, is_sunrise: false }, Crossing { minute: 5, is_sunrise: true }]
}

// No design is known to give this, since a summer with no night brings a winter with no day.
test "a sun that never sets has no records, and the page says why" {
  design = Preset.mercury.design()
  runs = [
    Run { start: 0, end: 700, light: :off_plate },
    Run { start: 700, end: 1440, light: :on_plate },
  ]
  almanac = Almanac { design, runs, crossings: crossings_in(runs), spells: [] }
  expect words.sunrise_count(almanac) == "The sun never sets."
  expect almanac.longest(true) is none and almanac.longest(false) is none
  expect almanac.next_after(0) is none
}
