import ./dial { Dial }
import ./fixtures { plain }
import ./plain_models { light_at }
import ./presets { Preset }
import ./world { World }

test "the runs cover each minute once, with its own light" {
  set_time_limit(120s)
  design = each(Preset.all).design()
  var next = 0
  for run in survey(design) {
    expect run.start == next and run.start < run.end
    for minute in run.start..run.end { expect light_at(design, minute) == run.light }

    next = run.end
  }

  expect next == minutes.in_cycle(design)
}

// The tip reaches the rim when the sun is atan(100 / 380) up, which is 58.97 minutes after six.
test "a plain day on the equator has five runs" {
  world = World { ..plain, half_days: 2 }
  expect survey(Design { dial: Dial { world, latitude: 0.0 } }) == [
    Run { start: 0, end: 361, light: :dark },
    Run { start: 361, end: 419, light: :off_plate },
    Run { start: 419, end: 1022, light: :on_plate },
    Run { start: 1022, end: 1080, light: :off_plate },
    Run { start: 1080, end: 1440, light: :dark },
  ]
}
