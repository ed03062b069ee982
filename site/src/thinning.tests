// An upright line, with a label 40 wide at its top.
fn line_at(x: F64) -> Candidate {
  (root, tip) = (Point { x, y: 100.0 }, Point { x, y: 0.0 })
  Candidate { root, tip, cuts: [(root, tip)], label: Frame.around(tip, 40.0, 20.0) }
}

fn four_lines(spacing: F64) -> List<Detail> {
  thin(List.filled_by(4, i => line_at(F64(i) * spacing)))
}

test "as hours close up, their labels go first, and only then their lines" {
  expect four_lines(40.0) == [:labeled, :labeled, :labeled, :labeled]
  expect four_lines(39.0) == [:labeled, :line_only, :labeled, :line_only]
  expect four_lines(14.0) == [:labeled, :line_only, :line_only, :labeled]
  expect four_lines(13.0) == [:labeled, :left_out, :line_only, :left_out]
  expect four_lines(0.0) == [:labeled, :left_out, :left_out, :left_out]
}

test "lines that meet at only one end are both kept" {
  slanted = Candidate { ..line_at(0.0), root: Point { x: 80.0, y: 100.0 } }
  expect thin([line_at(0.0), slanted]) == [:labeled, :line_only]

  fanned = Candidate { ..line_at(20.0), root: line_at(0.0).root }
  expect thin([line_at(0.0), fanned]) == [:labeled, :line_only]
}

test "a line that shares both its ends with another, but bows away from it, is kept" {
  (straight, bulge) = (line_at(0.0), Point { x: 30.0, y: 50.0 })
  bowed = Candidate { ..straight, cuts: [(straight.root, bulge), (bulge, straight.tip)] }
  expect thin([straight, bowed]) == [:labeled, :line_only]
}

test "a line that parts from another only at one end of a stroke is kept" {
  (straight, middle, astray) = (line_at(0.0), Point { x: 0.0, y: 50.0 }, Point { x: 30.0, y: 50.0 })
  (root, tip) = (straight.root, straight.tip)
  cuts = each(
    [(root, astray), (middle, tip)],
    [(root, middle), (astray, tip)],
    [(root, tip), (tip, astray)],
  )
  expect thin([straight, Candidate { ..straight, cuts }]) == [:labeled, :line_only]
}

test "labels one above the other overlap only if they're nearer than their height" {
  frame = Frame.around(Point { x: 0.0, y: 0.0 }, 40.0, 20.0)
  expect frame.overlaps(Frame.around(Point { x: 0.0, y: each(-19.0, 19.0) }, 40.0, 20.0))
  expect not frame.overlaps(Frame.around(Point { x: 0.0, y: each(-20.0, 20.0) }, 40.0, 20.0))
}

expect thin([]).is_empty()
