import ./fixtures { plain }
import ./point { center }

fn through(hours: [F64], is_loop: Bool) -> Curve {
  Curve(Dial { world: plain, latitude: 0.0 }, hours.map(hour => Instant(0.0, hour / 24.0)), is_loop)
}

fn hour_of(mark: Mark) -> Text { (mark.instant.day_part() * 24.0).to_fixed(0) }

fn cut_hours(curve: Curve) -> List<Text> {
  curve.segments().map(cut => "{hour_of(cut.from)}-{hour_of(cut.to)}")
}

test "a curve runs to the rim, breaks for the night, and starts again at the other rim" {
  curve = through([12.0, 15.0, 0.0, 9.0], false)
  expect cut_hours(curve) == ["12-15", "15-17", "7-9"]
  expect curve.segments()[1].to.point.distance_to(center).is_near(380.0, 4.0)
}

test "only a loop joins its last moment to its first" {
  expect cut_hours(through([9.0, 12.0, 15.0], true)) == ["9-12", "12-15", "15-9"]
  expect cut_hours(through([9.0, 12.0, 15.0], false)) == ["9-12", "12-15"]
}

test "nothing is cut for the night, or for no moments at all" {
  expect through([22.0, 0.0, 2.0], true).segments().is_empty()
  expect through([], true).segments().is_empty()
}
