import ./world { earth }

expect [4, 9, 18, 24, 49, 96].map(roman) == ["IV", "IX", "XVIII", "XXIV", "XLIX", "XCVI"]

test "a numeral is just past a short line, and in the ring for a long one" {
  dial = Dial { world: earth, latitude: 45.0 }
  expect Numeral(12, dial, Point { x: 0.0, y: -100.0 }).middle
      .distance_to(Point { x: 0.0, y: -115.0 })
    < 1e-9
  southern = Dial { ..dial, latitude: -45.0 }
  expect Numeral(12, southern, Point { x: 0.0, y: 100.0 }).middle.y.is_near(115.0, 1e-9)

  in_ring = Numeral(18, dial, Point { x: 380.0, y: 0.0 })
  expect in_ring.middle.distance_to(Point { x: 401.0, y: 0.0 }) < 1e-9

  // There it lies on its side, so its frame is tall.
  frame = in_ring.frame()
  expect (frame.right - frame.left).is_near(20.0, 1e-9)
    and (frame.bottom - frame.top).is_near(65.0, 1e-9)
}

test "a numeral's box has 9 for an I, 16 for any other letter, and a margin" {
  (text, width) = each(("III", 33.0), ("XL", 38.0), ("XCVI", 63.0))
  expect Numeral { text, middle: center, turn: 0.0 }.frame()
    == Frame { left: -width / 2.0, top: -10.0, right: width / 2.0, bottom: 10.0 }
}

test "a clearing covers none of the points, and stays in the field" (places: [(i8, i8)]) {
  points = places.map(((x, y)) => Point { x: F64(x) * 3.0, y: F64(y) * 3.0 })
  for disk in clearings(points) {
    expect points.all(point => point.distance_to(disk.middle) > disk.radius)
    expect disk.middle.distance_to(center) + disk.radius < 380.0
  }
}

expect clearings([center]).size == 2
