import ./curve { Segment }
import ./point { center }
import ./read_back { is_before_midsummer }
import ./world { World, earth, mercury }

const plain = World { half_days: 730, tilt: 0.0, stretch: 0.0, perihelion: 0.0 }

expect by_importance(12) == [6, 12, 3, 9, 5, 7, 4, 8, 2, 10, 1, 11]

test "the tally for a plain world's equator matches one worked out by hand" {
  engraving = Engraving(Design { dial: Dial { world: plain, latitude: 0.0 }, hours: 6 })

  // Of 6 hours, 3 are marked and 3 are dark, on each of 240 dates. The solstices fall on two of the
  // 12 months. Each month has 234 more times, of which 98 are within 75.26° of noon, and 2 where it
  // crosses the rim. Another 18 are lit but off the plate, and sunrise and sunset are dark.
  expect engraving.hour_lines.map(line => line.hour) == [2, 3, 4]
  expect engraving.tally.total() == 6 * 240 + 12 * (234 + 2)
  expect engraving.tally.marked == 3 * 240 + 12 * (98 + 2)
  expect engraving.tally.off_plate == 12 * 18
}

test "Mercury's spell is ornamented at noon, but not at midnight or on the horizon" {
  at_noon = Engraving(Design { dial: Dial { world: mercury, latitude: 45.0 }, hours: 24 }).reversals
  expect at_noon.size == 2
  [place] = at_noon.filter_map(reversal => reversal.ornament) else panic("one should be seen")
  expect place.distance_to(Point { x: 0.0, y: -10.0 }) < 0.01

  at_dusk = Engraving(Design {
    dial: Dial { world: mercury, latitude: 45.0, longitude: 90.0 },
    hours: 24,
  }).reversals

  expect at_dusk.size == 2 and at_dusk.all(reversal => reversal.ornament is none)
}

test "a short pin and many hours lose labels, and then lines" {
  count = each(12, 48, 96)
  hours = Engraving(Design {
    dial: Dial { world: earth, latitude: 42.0, pin_height: 60 },
    hours: count,
  }).hour_lines

  expect hours.any(line => line.detail == :line_only) == (count > 12)
  expect hours.any(line => line.detail == :left_out) == (count == 96)
  expect hours.any(line => line.hour == count / 2 and line.detail == :labeled)
}

// The hours that lost their lines, though no line that stays is within 14 of all their marks.
fn lost_without_cause(engraving: Engraving) -> List<Int> {
  kept =
    engraving.hour_lines.filter(line => line.detail != :left_out).map(line => line.curve.segments())
  engraving.hour_lines
    .filter(line => line.detail == :left_out and not kept.any(cuts => is_along(line.curve, cuts)))
    .map(line => line.hour)
}

fn is_along(curve: Curve, cuts: [Segment]) -> Bool {
  curve.marks().all(mark => {
    cuts.any(cut => mark.point.distance_to_segment(cut.from.point, cut.to.point) < 14.0)
  })
}

test "an hour keeps its line if it parts from its neighbor just as it meets the rim" {
  world = World { half_days: 5, tilt: 70.0, stretch: 0.57, perihelion: 106.0 }
  expect lost_without_cause(Engraving(Design {
    dial: Dial { world, latitude: 17.0, pin_height: 124 },
    hours: 96,
  })) == []

  slowest = World { half_days: 1, tilt: 48.61147158315768, stretch: 0.5, perihelion: 0.0 }
  dial = Dial { world: slowest, latitude: 0.0, pin_height: 64 }
  expect lost_without_cause(Engraving(Design { dial, hours: 75 })) == []
}

test "on any dial, a line is lost only beside one that stays" (design: Design) {
  set_time_limit(120s)
  expect lost_without_cause(Engraving(design)) == []
}

// How near to the pin a line comes, and how far from it.
fn reach(line: HourLine, dial: Dial) -> (F64, F64) {
  distances = line.curve.marks().map(mark => mark.point.distance_to(dial.pin_foot())).sorted()
  (distances[0], distances[distances.size - 1])
}

test "on any dial, a line isn't lost to a much longer or shorter one" (dial: Dial) {
  set_time_limit(120s)
  hours = Engraving(Design { dial, hours: 96 }).hour_lines
  kept = hours.filter(line => line.detail != :left_out).map(line => reach(line, dial))
  for lost in hours.filter(line => line.detail == :left_out) {
    (near, far) = reach(lost, dial)
    expect kept.any(other => other.0.is_near(near, 14.0) and other.1.is_near(far, 14.0))
  }
}

test "on any dial, no medallion is under a mark" (dial: Dial) {
  set_time_limit(120s)
  engraving = Engraving(Design { dial, hours: 12 })
  curves = engraving.hour_lines.map(line => line.curve)
    + engraving.month_lines.map(line => line.curve)
    + engraving.solstices
  marks = curves.flat_map(curve => curve.marks())
  for disk in engraving.medallions {
    expect marks.all(mark => mark.point.distance_to(disk.middle) > disk.radius)
  }
}

test "on any dial, no numeral or badge is on top of another" (design: Design) {
  set_time_limit(120s)
  engraving = Engraving(design)
  frames = engraving.hour_lines
      .filter(line => line.detail == :labeled)
      .map(line => line.numeral.frame())
    + engraving.month_lines.filter_map(line => line.badge).map(labels.badge_frame)
  for at, frame in frames { expect not frames[..at].any(other => frame.overlaps(other)) }
}

// A plain model of a numeral's ink. It walks the samples for marks whose neighbors aren't marked.
fn should_be_pale(line: HourLine, dial: Dial) -> Bool {
  (samples, middle) = (line.curve.samples, line.numeral.middle)
  radius = middle.x.hypot(middle.y)
  if dial.world.tilt < 1.0 or not radius.is_near(401.0, 0.01) { return false }

  foot = Point { x: middle.x * 380.0 / radius, y: middle.y * 380.0 / radius }
  var nearest = Numeral { ..line.numeral, middle: center, turn: 0.0 }.frame().right, is_pale = false
  for at, sample in samples {
    :marked(point) = sample.fate else continue
    before = samples[(at - 1).floor_mod(samples.size)]
    after = samples[(at + 1) % samples.size]
    if before.fate is :marked(_) and after.fate is :marked(_) { continue }

    expect point.distance_to(center) > 379.0
    if point.distance_to(foot) >= nearest { continue }

    nearest = point.distance_to(foot)
    cut_from = if before.fate is :marked(_) { before } else { sample }
    is_pale = not is_before_midsummer(dial, cut_from.instant)
  }

  is_pale
}

test "on any dial, a numeral is pale just where the pale half meets the rim" (design: Design) {
  set_time_limit(120s)
  for line in Engraving(design).hour_lines {
    expect line.is_numeral_pale == should_be_pale(line, design.dial)
  }
}

test "the tally has every moment of every kind of curve" (drawn: Dial, chosen_day: DayNumber?) {
  set_time_limit(120s)
  dial = Dial { ..drawn, world: World { ..drawn.world, half_days: drawn.world.half_days % 4 + 1 } }
  engraving = Engraving(Design { dial, hours: 6 }, chosen_day)
  var curves = List.filled_by(6, hour => tracing.equal_time(dial, F64(hour) / 6.0))
    + engraving.month_lines.map(line => line.curve)
    + engraving.solstices
    + engraving.reversals.map(reversal => reversal.curve)
    + [engraving.trail else panic("a slow world has a trail")]
  if engraving.anniversary is some(line) { curves.push(line.curve) }
  moments = Set.of(curves.flat_map(curve => curve.samples.map(sample => sample.instant)))

  var counted = Tally { marked: 0, dark: 0, off_plate: 0 }
  for moment in moments {
    match dial.fate(moment) {
      :marked(_) => counted.marked += 1
      :dark => counted.dark += 1
      :off_plate => counted.off_plate += 1
    }
  }

  expect engraving.tally == counted
}

test "an anniversary's dark moments are counted too, and those that it shares just once" {
  design = Design {
    dial: Dial { world: World { ..plain, half_days: 48 }, latitude: 90.0 },
    hours: 24,
  }

  (before, after) = (Engraving(design).tally, Engraving(design, 1).tally)

  // The day has 1,441 minutes, with both midnights. An hour's curve has 240 dates, which on a year
  // of 24 days come every 2.4 hours from noon. So it shares noon, and the two midnights.
  expect after == Tally { ..before, dark: before.dark + 1441 - 3 }
}

test "on any dial, an anniversary changes only the tally and the medallions, which keep clear" (
  dial: Dial,
  chosen_day: DayNumber,
) {
  set_time_limit(120s)
  design = Design { dial, hours: 6 }
  (before, after) = (Engraving(design), Engraving(design, chosen_day))
  expect Engraving {
    ..after,
    anniversary: none,
    medallions: before.medallions,
    tally: before.tally,
  } == before

  line = after.anniversary else panic("a day was chosen")
  for disk in after.medallions { expect not crosses(line.curve, disk) }
}

fn crosses(curve: Curve, disk: Disk) -> Bool {
  curve.segments().any(cut => {
    disk.middle.distance_to_segment(cut.from.point, cut.to.point) < disk.radius + 2.0
  })
}

test "a medallion makes way for an anniversary that would cross it" {
  world = World { half_days: 48, tilt: 85.0, stretch: 0.7, perihelion: 90.0 }
  design = Design { dial: Dial { world, latitude: 40.0, pin_height: 150 }, hours: 6 }
  engraving = Engraving(design, 1)
  line = engraving.anniversary else panic("a day was chosen")
  expect Engraving(design).medallions.any(disk => crosses(line.curve, disk))
  expect not engraving.medallions.is_empty()
  expect not engraving.medallions.any(disk => crosses(line.curve, disk))
}
