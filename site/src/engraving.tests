import ./dial { Dial }
import ./fixtures { plain }
import ./point { Point }
import ./world { World, mercury }

test "the tally for a plain world's equator matches one worked out by hand" {
  engraving = Engraving(Design { dial: Dial { world: plain, latitude: 0.0 }, hours: 6 })

  // Of 6 hours, 3 are marked and 3 are dark, on each of 240 dates. The solstices fall on two of the
  // 12 months. Each month has 234 more times, of which 98 are within 75.26° of noon, and 2 where it
  // crosses the rim. Another 18 are lit but off the plate, and sunrise and sunset are dark.
  expect engraving.hour_lines.map(line => line.hour) == [2, 3, 4]
  expect engraving.tally.total() == 6 * 240 + 12 * (234 + 2)
  expect engraving.tally.marked == 3 * 240 + 12 * (98 + 2)
  expect engraving.tally.off_plate == 12 * 18
}

test "Mercury's spell has a serpent at noon, but not at midnight or on the horizon" {
  at_noon = Engraving(Design { dial: Dial { world: mercury, latitude: 45.0 }, hours: 24 }).reversals
  expect at_noon.size == 2
  [place] = at_noon.filter_map(reversal => reversal.serpent) else panic("one should be seen")
  expect place.distance_to(Point { x: 0.0, y: -10.0 }) < 0.01

  at_dusk = Engraving(Design {
    dial: Dial { world: mercury, latitude: 45.0, longitude: 90.0 },
    hours: 24,
  }).reversals

  expect at_dusk.size == 2 and at_dusk.all(reversal => reversal.serpent is none)
}

test "on any dial, no medallion is under a mark" (dial: Dial) {
  set_time_limit(120s)
  engraving = Engraving(Design { dial, hours: 12 })
  curves = engraving.hour_lines.map(line => line.curve)
    + engraving.month_lines.map(line => line.curve)
    + engraving.solstices
  marks = curves.flat_map(curve => curve.marks())
  for disk in engraving.medallions {
    expect marks.all(mark => mark.point.distance_to(disk.middle) > disk.radius)
  }
}

test "on any dial, no numeral or badge is on top of another" (design: Design) {
  set_time_limit(120s)
  engraving = Engraving(design)
  frames = engraving.hour_lines
      .filter(line => line.detail == :labeled)
      .map(line => line.numeral.frame())
    + engraving.month_lines.filter_map(line => line.badge).map(labels.badge_frame)
  for at, frame in frames { expect not frames[..at].any(other => frame.overlaps(other)) }
}

test "the tally has every moment of every kind of curve" (drawn: Dial, chosen_day: DayNumber?) {
  set_time_limit(120s)
  dial = Dial { ..drawn, world: World { ..drawn.world, half_days: drawn.world.half_days % 4 + 1 } }
  engraving = Engraving(Design { dial, hours: 6 }, chosen_day)
  var curves = List.filled_by(6, hour => tracing.equal_time(dial, F64(hour) / 6.0))
    + engraving.month_lines.map(line => line.curve)
    + engraving.solstices
    + engraving.reversals.map(reversal => reversal.curve)
    + [engraving.trail else panic("a slow world has a trail")]
  if engraving.anniversary is some(line) { curves.push(line.curve) }
  moments = Set.of(curves.flat_map(curve => curve.samples.map(sample => sample.instant)))

  var counted = Tally { marked: 0, dark: 0, off_plate: 0 }
  for moment in moments {
    match dial.fate(moment) {
      :marked(_) => counted.marked += 1
      :dark => counted.dark += 1
      :off_plate => counted.off_plate += 1
    }
  }

  expect engraving.tally == counted
}

test "an anniversary's dark moments are counted too, and those that it shares just once" {
  design = Design {
    dial: Dial { world: World { ..plain, half_days: 48 }, latitude: 90.0 },
    hours: 24,
  }

  (before, after) = (Engraving(design).tally, Engraving(design, 1).tally)

  // The day has 1,441 minutes, with both midnights. An hour's curve has 240 dates, which on a year
  // of 24 days come every 2.4 hours from noon. So it shares noon, and the two midnights.
  expect after == Tally { ..before, dark: before.dark + 1441 - 3 }
}

test "on any dial, an anniversary changes only the tally and the medallions, which keep clear" (
  dial: Dial,
  chosen_day: DayNumber,
) {
  set_time_limit(120s)
  design = Design { dial, hours: 6 }
  (before, after) = (Engraving(design), Engraving(design, chosen_day))
  expect Engraving {
    ..after,
    anniversary: none,
    medallions: before.medallions,
    tally: before.tally,
  } == before

  line = after.anniversary else panic("a day was chosen")
  for disk in after.medallions { expect not crosses(line.curve, disk) }
}

fn crosses(curve: Curve, disk: Disk) -> Bool {
  curve.segments().any(cut => {
    disk.middle.distance_to_segment(cut.from.point, cut.to.point) < disk.radius + 2.0
  })
}

test "a medallion makes way for an anniversary that would cross it" {
  world = World { half_days: 48, tilt: 85.0, stretch: 0.7, perihelion: 90.0 }
  design = Design { dial: Dial { world, latitude: 40.0, pin_height: 150 }, hours: 6 }
  engraving = Engraving(design, 1)
  line = engraving.anniversary else panic("a day was chosen")
  expect Engraving(design).medallions.any(disk => crosses(line.curve, disk))
  expect not engraving.medallions.is_empty()
  expect not engraving.medallions.any(disk => crosses(line.curve, disk))
}
