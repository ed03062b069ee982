// Lays out the months: a curve for each, and a place for its badge.
import ./curve { Curve }
import ./dial { Dial }
import ./instant { months_in_year }
import ./labels
import ./point { Point }
import ./thinning { Frame }
import ./tracing

// The first moment of a month. Its badge is left off if there's no room, or there are no seasons.
pub data MonthLine { key month: Int, curve: Curve, badge: Point? }

// Months of the year's two halves can share a line, so they wear their badges at opposite ends.
// `taken` is the room that the numerals already have.
pub fn lay_out_months(dial: Dial, take taken: List<Frame>) -> List<MonthLine> {
  claim every line in result { line.curve.is_cast_by(dial) and line.is_badge_on_a_mark() }
  claim result.size == months_in_year
  claim every line in result { dial.world.has_seasons() or line.badge is none }

  var lines = List<MonthLine>()
  for month in 1..=months_in_year {
    years = F64(month - 1) / F64(months_in_year)
    curve = tracing.equal_date(dial, years)
    marks = if dial.is_sun_climbing(years) { curve.marks() } else { curve.marks().reversed() }
    badge = if dial.world.has_seasons() { labels.badge_place(marks, taken) } else { none }
    if badge is some(place) { taken.push(labels.badge_frame(place)) }
    lines.push(MonthLine { month, curve, badge })
  }

  lines
}

pub spec fn MonthLine.is_badge_on_a_mark(self) -> Bool {
  place = @badge else return true
  any sample in @curve.samples { identical(sample.fate, :marked(place)) }
}
