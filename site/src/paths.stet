// Writes SVG path data.
import ./curve { Mark, Segment }
import ./instant { Instant }
import ./point { Point }

// The pen goes straight to the mark, and draws a line on the way unless it's lifted.
data Move { to: Mark, is_lifted: Bool }

pub fn of_cuts(cuts: [Segment]) -> Text {
  var path = ""
  for move in pen_moves(cuts) {
    path.add("{if move.is_lifted { "M" } else { "L" }}{pair(move.to.point)}")
  }

  path
}

// The pen is lifted wherever a cut doesn't start at the end of the one before.
fn pen_moves(cuts: [Segment]) -> List<Move> {
  // It joins the moments that the cuts join, and no others, so it never draws across a gap.
  claim moments_joined(result) == cuts.map(cut => (cut.from.instant, cut.to.instant))
  claim result.is_empty() or result[0].is_lifted

  // It goes nowhere but to the ends of the cuts.
  claim every move in result {
    any cut in cuts {
      identical(move.to, if move.is_lifted { cut.from } else { cut.to })
    }
  }

  var moves = List<Move>()
  for cut in cuts {
    if moves.last()?.to.instant != cut.from.instant {
      moves.push(Move { to: cut.from, is_lifted: true })
    }

    moves.push(Move { to: cut.to, is_lifted: false })
  }

  moves
}

// The two ends of each line that these moves draw.
spec fn moments_joined(moves: [Move]) -> [(Instant, Instant)] {
  if moves.size < 2 { return [] }

  (before, last) = (moves[moves.size - 2], moves[moves.size - 1])
  earlier = moments_joined(moves[..moves.size - 1])
  if last.is_lifted { earlier } else { earlier + [(before.to.instant, last.to.instant)] }
}

pub fn open(points: [Point]) -> Text { "M{points.map(pair).join("L")}" }
pub fn closed(points: [Point]) -> Text { "{open(points)}Z" }

fn pair(point: Point) -> Text { "{point.x.to_fixed(2)},{point.y.to_fixed(2)}" }
