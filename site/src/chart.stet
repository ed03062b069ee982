// Lays out the chart of daylight. It's one unit across for each minute of the clock, and one down
// for each day.
import ./almanac { Almanac }
import ./design { Design }
import ./minutes { Light, Span }

// The part of one day's row from one minute up to another, which is left out.
data Bar { day: Int, from: Int, to: Int }

pub fn light_path(almanac: Almanac, light: Light) -> Text {
  var path = ""
  for run in almanac.runs {
    if run.light != light { continue }
    for bar in bars(almanac.design, run.start, run.end) {
      path.add("M{bar.from},{bar.day}H{bar.to}v1H{bar.from}Z")
    }
  }

  path
}

// A line along the middle of each row that a spell is in.
pub fn spell_path(design: Design, spell: Span) -> Text {
  bars(design, spell.start, spell.end()).map(bar => "M{bar.from},{bar.day}.5H{bar.to}").join("")
}

// Breaks at each midnight, and goes round from the last day to the first.
fn bars(design: Design, start: Int, end: Int) -> List<Bar> {
  length = minutes.in_day(design)
  var found = List<Bar>()
  for day in start / length..end.ceil_div(length) {
    found.push(Bar {
      day: day % design.dial.world.cycle_days(),
      from: max(start - day * length, 0),
      to: min(end - day * length, length),
    })
  }

  found
}

// The minute at a place that's given as parts of the chart's width and height. Its far edges
// belong to the last column and the last row.
pub fn minute_under(design: Design, across: F64, down: F64) -> Int {
  (length, days) = (minutes.in_day(design), design.dial.world.cycle_days())
  day = (down * F64(days)).floor().to_int_clamped(0, days - 1)
  day * length + (across * F64(length)).floor().to_int_clamped(0, length - 1)
}

// Day 1 and a few round numbers, counting from 1.
pub fn labeled_days(days: Int) -> List<Int> {
  step = [1, 2, 5, 10, 20, 50, 100, 200].first_where(size => days <= 8 * size) else 500
  [1] + List.filled_by(days / step, i => (i + 1) * step).filter(day => day > 1)
}

test labeled_days {
  1    => [1]
  3    => [1, 2, 3]
  24   => [1, 5, 10, 15, 20]
  1999 => [1, 500, 1000, 1500]
}
