// Writes SVG path data.
import ./curve { Segment }
import ./point { Point }

// The pen is lifted wherever a cut doesn't start at the end of the one before.
pub fn of_cuts(cuts: [Segment]) -> Text {
  var path = ""
  for at, cut in cuts {
    if at == 0 or cuts[at - 1].to.instant != cut.from.instant {
      path.add("M{pair(cut.from.point)}")
    }

    path.add("L{pair(cut.to.point)}")
  }

  path
}

pub fn open(points: [Point]) -> Text { "M{points.map(pair).join("L")}" }
pub fn closed(points: [Point]) -> Text { "{open(points)}Z" }

fn pair(point: Point) -> Text { "{point.x.to_fixed(2)},{point.y.to_fixed(2)}" }
