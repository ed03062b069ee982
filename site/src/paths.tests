import ./curve { Mark }
import ./instant { Instant }

fn mark(n: u8) -> Mark {
  Mark { instant: Instant { date: 0, clock: n }, point: Point { x: F64(n), y: -0.5 } }
}

fn cut(from: u8, to: u8) -> Segment { Segment { from: mark(from), to: mark(to) } }

test "a gap between cuts is a gap in the path" {
  expect of_cuts([cut(1, 2), cut(2, 3), cut(5, 6)])
    == "M1.00,-0.50L2.00,-0.50L3.00,-0.50M5.00,-0.50L6.00,-0.50"
  expect of_cuts([]) == ""
}
