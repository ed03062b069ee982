import ./dial { Dial }
import ./presets { Preset }
import ./spells
import ./world { World, earth }

test "a minute past the end of the cycle comes round again" (design: Design, minute: u16) {
  expect instant_of(design, in_cycle(design) + minute) == instant_of(design, minute)
}

test "the midnight after the last day keeps its own date, where that's rounded the other way" {
  design = Design {
    dial: Dial { world: World { ..earth, half_days: 256 }, latitude: 0.0, longitude: 1.0 },
  }

  first = instant_of(design, 0)
  expect midnight_after(design, 127) == Instant { ..first, date: first.date + 1 }
  expect midnight_after(design, 0) == instant_of(design, 1440)
}

// These are the minutes from 23:27 to 00:33.
test "a spell's minutes count on past the end of the cycle" {
  design = Preset.mercury.design()
  expect of_spell(design, spells.find(design.dial.world)[0]) == Span { start: 1407, length: 67 }
}
