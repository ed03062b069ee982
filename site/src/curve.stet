// Follows the shadow through a series of moments, and joins only those that may be joined.
import ./dial { Dial, Fate, field_radius }
import ./instant { Instant, Grain }
import ./point { Point, center }

pub data Sample { instant: Instant, fate: Fate }
pub data Mark { instant: Instant, point: Point }
pub data Segment { from: Mark, to: Mark }

// A place where a curve breaks off, and the cut that reaches it.
pub data End { point: Point, cut: Segment }

// In a loop, the first sample follows the last.
pub type Curve { pub readonly samples: List<Sample>, pub readonly is_loop: Bool }

pub fn Sample.mark(self) -> Mark? {
  :marked(point) = @fate else return none
  Mark { instant: @instant, point }
}

// This goes by the cut's middle, since an end that's on a solstice could round to either side of
// it.
pub fn Segment.is_climbing(self, dial: Dial) -> Bool {
  dial.is_sun_climbing(@from.instant.halfway_to(@to.instant).year_part())
}

// Samples each of the moments, and one more wherever the shadow crosses the edge of the field.
pub fn Curve.new(dial: Dial, instants: [Instant], is_loop: Bool) -> Curve {
  claim result.is_cast_by(dial) and result.is_loop == is_loop
  claim every instant in instants {
    any sample in result.samples { sample.instant == instant }
  }

  // No cut begins or ends in the dark.
  claim every cut in result.segments() {
    dial.sun(cut.from.instant).up > 0.0 and dial.sun(cut.to.instant).up > 0.0
  }

  // The samples that are added keep to the curve's time of day, or to its date.
  claim every clock: Grain {
    if every instant in instants { instant.clock == clock } { result.has_clock(clock) }
  }

  claim every date: Grain {
    if every instant in instants { instant.date == date } { result.has_date(date) }
  }

  asked = instants.map(instant => sample_at(dial, instant))
  var samples = List<Sample>()
  for at, sample in asked {
    samples.push(sample)
    next = asked[following(at, asked.size, is_loop) else continue]
    if moment_at_rim(dial, sample, next) is some(edge) { samples.push(sample_at(dial, edge)) }
  }

  Curve { samples, is_loop }
}

pub fn Curve.marks(self) -> List<Mark> { @samples.filter_map(sample => sample.mark()) }

pub fn Curve.reaches_plate(self) -> Bool {
  claim result == @has_a_mark()

  @samples.any(sample => sample.fate is :marked(_))
}

// The straight cuts that make up the curve.
pub fn Curve.segments(self) -> List<Segment> {
  // A cut only joins neighbors that are both marked, so it never passes over a dark sample.
  claim every cut in result {
    any at in 0..@samples.size { @joins(at, cut) }
  }

  // And the curve breaks nowhere else.
  claim every at in 0..@samples.size {
    if @samples[at].fate is :marked(_) and @after(at)?.fate is some(:marked(_)) {
      any cut in result { @joins(at, cut) }
    }
  }

  var cuts = List<Segment>()
  for at, sample in @samples {
    from = sample.mark() else continue
    next = following(at, @samples.size, @is_loop) else continue
    to = @samples[next].mark() else continue
    cuts.push(Segment { from, to })
  }

  cuts
}

// The two ends of each unbroken run of cuts. A loop only has them where it meets the rim.
pub fn Curve.ends(self) -> List<End> {
  claim every end in result {
    any cut in @segments() { identical(end.cut, cut) }
  }

  claim every end in result {
    identical(end.point, end.cut.from.point) or identical(end.point, end.cut.to.point)
  }

  cuts = @segments()
  var ends = List<End>()
  for at, cut in cuts {
    next = cuts[(at + 1) % cuts.size]
    if cut.to.instant == next.from.instant { continue }
    ends.push(End { point: cut.to.point, cut })
    ends.push(End { point: next.from.point, cut: next })
  }

  ends
}

// Whether each sample has what really becomes of this dial's shadow at that moment.
pub spec fn Curve.is_cast_by(self, dial: Dial) -> Bool {
  every sample in @samples { identical(sample.fate, dial.fate(sample.instant)) }
}

// So all that's drawn from such a curve was in sunlight, and is inside the rim.
pub proof fn cast_curve_is_sunlit(curve: Curve, dial: Dial) {
  require curve.is_cast_by(dial)
  claim every mark in curve.marks() { mark.is_sunlit(dial) }
  claim every cut in curve.segments() { cut.from.is_sunlit(dial) and cut.to.is_sunlit(dial) }
}

spec fn Mark.is_sunlit(self, dial: Dial) -> Bool {
  dial.sun(@instant).up > 0.0 and @point.distance_to(center) <= field_radius
}

pub spec fn Curve.has_a_mark(self) -> Bool {
  any sample in @samples { sample.fate is :marked(_) }
}

pub spec fn Curve.has_clock(self, clock: Int) -> Bool {
  every sample in @samples { sample.instant.clock == clock }
}

pub spec fn Curve.has_date(self, date: Int) -> Bool {
  every sample in @samples { sample.instant.date == date }
}

spec fn Curve.after(self, at: Int) -> Sample? {
  if @is_loop and at == @samples.size - 1 { @samples.first() } else { @samples.get(at + 1) }
}

spec fn Curve.joins(self, at: Int, cut: Segment) -> Bool {
  is_sample_of(@samples.get(at), cut.from) and is_sample_of(@after(at), cut.to)
}

spec fn is_sample_of(sample: Sample?, mark: Mark) -> Bool {
  identical(sample, some(Sample { instant: mark.instant, fate: :marked(mark.point) }))
}

fn sample_at(dial: Dial, instant: Instant) -> Sample {
  Sample { instant, fate: dial.fate(instant) }
}

fn following(at: Size, count: Size, is_loop: Bool) -> Size? {
  if at + 1 < count { at + 1 } else if is_loop { 0 } else { none }
}

// If just one of two samples is marked, this finds the marked moment that's nearest the edge. A
// long shadow moves fast, so without it a curve would stop well short of the rim.
fn moment_at_rim(dial: Dial, first: Sample, second: Sample) -> Instant? {
  match (first.fate is :marked(_), second.fate is :marked(_)) {
    (true, false) => last_marked(dial, first.instant, second.instant)
    (false, true) => last_marked(dial, second.instant, first.instant)
    else => none
  }
}

fn last_marked(dial: Dial, marked: Instant, unmarked: Instant) -> Instant {
  claim if marked.clock == unmarked.clock { result.clock == marked.clock }
  claim if marked.date == unmarked.date { result.date == marked.date }

  var inside = marked, outside = unmarked
  for _ in 0..10 {
    middle = inside.halfway_to(outside)
    if dial.fate(middle) is :marked(_) { inside = middle } else { outside = middle }
  }

  inside
}
