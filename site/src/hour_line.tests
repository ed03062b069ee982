import ./curve { Segment }
import ./engraving { Engraving }
import ./plain_models { is_before_midsummer }
import ./point { center }
import ./world { World, earth }

expect by_importance(12) == [6, 12, 3, 9, 5, 7, 4, 8, 2, 10, 1, 11]

test "a short pin and many hours lose labels, and then lines" {
  count = each(12, 48, 96)
  hours = Engraving(Design {
    dial: Dial { world: earth, latitude: 42.0, pin_height: 60 },
    hours: count,
  }).hour_lines

  expect hours.any(line => line.detail == :line_only) == (count > 12)
  expect hours.any(line => line.detail == :left_out) == (count == 96)
  expect hours.any(line => line.hour == count / 2 and line.detail == :labeled)
}

// The hours that lost their lines, though no line that stays is within 14 of all their marks.
fn lost_without_cause(engraving: Engraving) -> List<Int> {
  kept =
    engraving.hour_lines.filter(line => line.detail != :left_out).map(line => line.curve.segments())
  engraving.hour_lines
    .filter(line => line.detail == :left_out and not kept.any(cuts => is_along(line.curve, cuts)))
    .map(line => line.hour)
}

fn is_along(curve: Curve, cuts: [Segment]) -> Bool {
  curve.marks().all(mark => {
    cuts.any(cut => mark.point.distance_to_segment(cut.from.point, cut.to.point) < 14.0)
  })
}

test "an hour keeps its line if it parts from its neighbor just as it meets the rim" {
  world = World { half_days: 5, tilt: 70.0, stretch: 0.57, perihelion: 106.0 }
  expect lost_without_cause(Engraving(Design {
    dial: Dial { world, latitude: 17.0, pin_height: 124 },
    hours: 96,
  })) == []

  slowest = World { half_days: 1, tilt: 48.61147158315768, stretch: 0.5, perihelion: 0.0 }
  dial = Dial { world: slowest, latitude: 0.0, pin_height: 64 }
  expect lost_without_cause(Engraving(Design { dial, hours: 75 })) == []
}

test "on any dial, a line is lost only beside one that stays" (design: Design) {
  set_time_limit(120s)
  expect lost_without_cause(Engraving(design)) == []
}

// How near to the pin a line comes, and how far from it.
fn reach(line: HourLine, dial: Dial) -> (F64, F64) {
  distances = line.curve.marks().map(mark => mark.point.distance_to(dial.pin_foot())).sorted()
  (distances[0], distances[distances.size - 1])
}

test "on any dial, a line isn't lost to a much longer or shorter one" (dial: Dial) {
  set_time_limit(120s)
  hours = Engraving(Design { dial, hours: 96 }).hour_lines
  kept = hours.filter(line => line.detail != :left_out).map(line => reach(line, dial))
  for lost in hours.filter(line => line.detail == :left_out) {
    (near, far) = reach(lost, dial)
    expect kept.any(other => other.0.is_near(near, 14.0) and other.1.is_near(far, 14.0))
  }
}

// A plain model of a numeral's ink. It walks the samples for marks whose neighbors aren't marked.
fn should_be_pale(line: HourLine, dial: Dial) -> Bool {
  (samples, middle) = (line.curve.samples, line.numeral.middle)
  radius = middle.x.hypot(middle.y)
  if dial.world.tilt < 1.0 or not radius.is_near(401.0, 0.01) { return false }

  foot = Point { x: middle.x * 380.0 / radius, y: middle.y * 380.0 / radius }
  var nearest = Numeral { ..line.numeral, middle: center, turn: 0.0 }.frame().right, is_pale = false
  for at, sample in samples {
    :marked(point) = sample.fate else continue
    before = samples[(at - 1).floor_mod(samples.size)]
    after = samples[(at + 1) % samples.size]
    if before.fate is :marked(_) and after.fate is :marked(_) { continue }

    expect point.distance_to(center) > 379.0
    if point.distance_to(foot) >= nearest { continue }

    nearest = point.distance_to(foot)
    cut_from = if before.fate is :marked(_) { before } else { sample }
    is_pale = not is_before_midsummer(dial, cut_from.instant)
  }

  is_pale
}

test "on any dial, a numeral is pale just where the pale half meets the rim" (design: Design) {
  set_time_limit(120s)
  for line in Engraving(design).hour_lines {
    expect line.is_numeral_pale == should_be_pale(line, design.dial)
  }
}
