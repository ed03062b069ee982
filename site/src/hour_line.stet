// Lays out the hours: a curve for each, a numeral in its ink, and what's left of both once the
// crowded ones are thinned.
import ./curve { Curve, Mark }
import ./design { Design }
import ./dial { Dial }
import ./labels { Numeral }
import ./point { Point }
import ./thinning { Candidate, Detail }
import ./tracing

pub type HourLine {
  pub readonly key hour: Int,
  pub readonly curve: Curve,
  // The mark that its numeral stands beside, or would if it had room.
  anchor: Point,
  pub readonly numeral: Numeral,
  pub readonly is_numeral_pale: Bool,
  pub readonly detail: Detail,
}
  claim any sample in @curve.samples { identical(sample.fate, :marked(@anchor)) }

// With no seasons, an hour's line may be just a speck. This is the middle of the tick that shows
// it.
pub fn HourLine.tick(self, dial: Dial) -> Point? {
  claim (result is not none) == (dial.world.tilt < 1.0 and @detail != :left_out)
  claim if result is some(middle) {
    any sample in @curve.samples { identical(sample.fate, :marked(middle)) }
  }

  if dial.world.has_seasons() or @detail == :left_out { none } else { @anchor }
}

// Hour 1 is first, and midnight is last.
pub fn trace_hours(design: Design) -> List<Curve> {
  List.filled_by(design.hours, i => tracing.equal_time(design.dial, F64(i + 1) / F64(design.hours)))
}

// The lines of the hours that reach the plate, in order. `curves` is as `trace_hours` gives it.
pub fn lay_out_hours(dial: Dial, curves: [Curve]) -> List<HourLine> {
  claim every line in result { identical(some(line.curve), curves.get(line.hour - 1)) }
  claim are_numerals_apart(result) and is_thinned_only_where_crowded(result)
  claim every line in result { line.has_own_ink(dial) }

  // No hour that has a mark is dropped, except by thinning.
  claim every hour in 1..=curves.size {
    if curves[hour - 1].has_a_mark() {
      any line in result { line.hour == hour }
    }
  }

  ranked = by_importance(curves.size).filter_map(hour => labeled_line(dial, hour, curves[hour - 1]))
  var lines = thinned(dial, ranked)
  lines.sort_by(line => line.hour)
  lines
}

// Noon and midnight come first, and then the hours that split the day most simply, so that what
// survives thinning is evenly spaced.
fn by_importance(count: Size) -> List<Int> {
  claim every hour in 1..=count { result.has(hour) }
  claim every a in 0..result.size {
    every b in 0..a { result[a] != result[b] }
  }

  List.filled_by(count, i => i + 1).sorted_by(hour => {
    simplest = [2, 4, 12, 24, 48].first_where(parts => hour * parts % count == 0) else count
    (simplest, (2 * hour - count).abs())
  })
}

// An hour as it would be with the plate to itself. It's none if the hour never reaches the plate.
fn labeled_line(dial: Dial, hour: Int, curve: Curve) -> HourLine? {
  claim (result is not none) == curve.has_a_mark()
  claim if result is some(line) {
    line.hour == hour and identical(line.curve, curve) and line.has_own_ink(dial)
  }

  anchor = try anchor_among(curve.marks(), dial.midwinter())
  numeral = Numeral(hour, dial, anchor)
  is_numeral_pale = numeral.is_pale(dial, curve)
  HourLine { hour, curve, anchor, numeral, is_numeral_pale, detail: :labeled }
}

// Labeling each line at its mark nearest midwinter tends to keep the numerals in order. Time before
// midwinter counts for more, so that most neighbors are labeled on the same half of their loops.
fn anchor_among(marks: [Mark], midwinter: F64) -> Point? {
  marks.min_by(mark => time_from_winter(mark.instant.year_part(), midwinter))?.point
}

fn time_from_winter(years: F64, midwinter: F64) -> F64 {
  since = (years - midwinter).floor_mod(1.0)
  min(since, 3.0 * (1.0 - since))
}

// The lines come most important first, and each is given the detail that it has room for.
fn thinned(dial: Dial, ranked: [HourLine]) -> List<HourLine> {
  proved require are_hours_distinct(ranked)
  claim are_numerals_apart(result) and is_thinned_only_where_crowded(result)

  // Nothing else about them changes.
  claim result.size == ranked.size
  claim every at, line in ranked {
    identical(result[at], HourLine { ..line, detail: result[at].detail })
  }

  details = thinning.thin(ranked.map(line => line.candidate(dial.pin_foot())))
  List.filled_by(ranked.size, at => HourLine { ..ranked[at], detail: details[at] })
}

// What thinning needs to know of a line.
fn HourLine.candidate(self, pin_foot: Point) -> Candidate {
  marks = @curve.marks()
  root = marks.min_by(mark => mark.point.distance_to(pin_foot)) else panic("a line has a mark")
  tip = marks.max_by(mark => mark.point.distance_to(pin_foot)) else panic("a line has a mark")
  cuts = @curve.segments().map(cut => (cut.from.point, cut.to.point))
  Candidate { root: root.point, tip: tip.point, cuts, label: @numeral.frame() }
}

pub spec fn HourLine.has_own_ink(self, dial: Dial) -> Bool {
  @is_numeral_pale == @numeral.is_pale(dial, @curve)
}

spec fn are_hours_distinct(lines: [HourLine]) -> Bool {
  every a in 0..lines.size {
    every b in 0..a { lines[a].hour != lines[b].hour }
  }
}

pub spec fn are_numerals_apart(lines: [HourLine]) -> Bool {
  every line in lines {
    if line.detail == :labeled { not is_under_a_numeral(line, lines) }
  }
}

// An hour whose numeral has room keeps both that and its line.
pub spec fn is_thinned_only_where_crowded(lines: [HourLine]) -> Bool {
  every line in lines { line.detail == :labeled or is_under_a_numeral(line, lines) }
}

spec fn is_under_a_numeral(line: HourLine, lines: [HourLine]) -> Bool {
  any other in lines {
    other.hour != line.hour
      and other.detail == :labeled
      and line.numeral.frame().overlaps(other.numeral.frame())
  }
}
