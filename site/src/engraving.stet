// Works out everything that's cut into a dial's plate.
import ./anniversary { Anniversary, DayNumber }
import ./curve { Curve, Sample }
import ./design { Design }
import ./dial { Dial }
import ./instant { months_in_year }
import ./labels { Disk, Numeral }
import ./landing { Miss, ever_lands, is_no_landing_leapt, lands_at_some_minute }
import ./point { Point }
import ./reversal { Reversal, find_reversals }
import ./tally { Tally }
import ./thinning { Candidate, Detail, Frame }
import ./tracing

// With more days than this in a cycle, the shadow's true path would fill the plate.
const most_days_with_trail = 12

pub type HourLine {
  pub readonly key hour: Int,
  pub readonly curve: Curve,
  // The mark that its numeral stands beside, or would if it had room.
  anchor: Point,
  pub readonly numeral: Numeral,
  pub readonly is_numeral_pale: Bool,
  pub readonly detail: Detail,
}
  claim any sample in @curve.samples { identical(sample.fate, :marked(@anchor)) }

// With no seasons, an hour's line may be just a speck. This is the middle of the tick that shows
// it.
pub fn HourLine.tick(self, dial: Dial) -> Point? {
  claim (result is not none) == (dial.world.tilt < 1.0 and @detail != :left_out)
  claim if result is some(middle) {
    any sample in @curve.samples { identical(sample.fate, :marked(middle)) }
  }

  if dial.world.has_seasons() or @detail == :left_out { none } else { @anchor }
}

// The first moment of a month. Its badge is left off if there's no room, or there are no seasons.
pub data MonthLine { key month: Int, curve: Curve, badge: Point? }

// The curves serve every longitude, so a slow dial's own shadow may never touch them.
pub type OwnPath = on_plate | missed(Miss)

pub data Engraving {
  design: Design,
  // Only the hours that ever reach the plate.
  hour_lines: List<HourLine>,
  month_lines: List<MonthLine>,
  solstices: List<Curve>,
  trail: Curve?,
  anniversary: Anniversary?,
  reversals: List<Reversal>,
  medallions: List<Disk>,
  tally: Tally,
}

pub fn Engraving.new(design: Design, chosen_day: DayNumber? = none) -> Engraving {
  claim identical(result.design, design)

  // Every curve on the plate is this dial's own shadow, and so is only marked in sunlight.
  claim every line in result.hour_lines { line.curve.is_cast_by(design.dial) }
  claim every line in result.month_lines {
    line.curve.is_cast_by(design.dial) and line.is_badge_on_a_mark()
  }

  claim every curve in result.solstices { curve.is_cast_by(design.dial) }
  claim every reversal in result.reversals { reversal.curve.is_cast_by(design.dial) }
  claim every reversal in result.reversals { reversal.agrees_with_its_minutes(design) }
  claim if result.trail is some(curve) { curve.is_cast_by(design.dial) }
  claim if result.anniversary is some(line) { line.is_traced_on(design) }

  claim result.anniversary?.day
    == chosen_day.map(day => (day - 1) % design.dial.world.cycle_days() + 1)

  claim are_numerals_apart(result.hour_lines) and is_thinned_only_where_crowded(result.hour_lines)
  claim every line in result.hour_lines { line.has_own_ink(design.dial) }
  claim result.month_lines.size == months_in_year
  claim every line in result.month_lines { design.dial.world.tilt >= 1.0 or line.badge is none }

  // The tally is given every curve, even that of an hour which never reaches the plate.
  claim result.tally.counts_once(result.samples_with(trace_hours(design)))

  dial = design.dial
  hour_curves = trace_hours(design)
  hours = hour_lines(dial, hour_curves)
  numerals = hours.filter(line => line.detail == :labeled).map(line => line.numeral)
  months = month_lines(dial, numerals.map(numeral => numeral.frame()))
  solstices = [dial.midwinter(), dial.midsummer()].map(years => tracing.equal_date(dial, years))
  trail = if dial.world.cycle_days() <= most_days_with_trail {
    some(tracing.whole_cycle(dial))
  } else {
    none
  }

  reversals = find_reversals(design)
  anniversary = chosen_day.map(day => Anniversary(design, day))

  var samples = hour_curves.flat_map(curve => curve.samples)
  samples += months.flat_map(line => line.curve.samples)
  samples += solstices.flat_map(curve => curve.samples)
  samples += reversals.flat_map(reversal => reversal.curve.samples)
  if trail is some(curve) { samples.extend(curve.samples) }
  if anniversary is some(line) { samples.extend(line.curve.samples) }

  used =
    samples.filter_map(sample => sample.mark()?.point) + numerals.map(numeral => numeral.middle)
  medallions = labels.clearings(used + [dial.pin_foot()])
  tally = Tally(samples)
  Engraving {
    design,
    hour_lines: hours,
    month_lines: months,
    solstices,
    trail,
    anniversary,
    reversals,
    medallions,
    tally,
  }
}

// This is none if the world is too fast to have a trail, or if the plate is bare. It's also none if
// the tip lands so briefly that only the anniversary's closer samples see it.
pub fn Engraving.own_path(self) -> OwnPath? {
  // Nobody is pointed to a trail that isn't on the plate.
  claim (result == :on_plate) == (@trail is some(curve) and curve.has_a_mark())
  claim (result is some(:missed(_)))
    == (@trail is some(curve)
      and not curve.has_a_mark()
      and @tally.marked > 0
      and not (@anniversary is some(line) and line.curve.has_a_mark()))

  claim if result is some(:missed(miss)) { @is_true_to_say(miss) }

  curve = try @trail
  if not curve.marks().is_empty() { return :on_plate }
  if @anniversary is some(line) and line.has_line() { return none }
  if @tally.marked > 0 { :missed(@miss()) } else { none }
}

// This is none if anything is marked.
pub fn Engraving.why_bare(self) -> Miss? {
  claim (result is none) == (@tally.marked != 0)
  claim if result is some(miss) { @is_true_to_say(miss) }

  if @tally.marked == 0 { @miss() } else { none }
}

// A spell's samples may catch a graze that falls between two minutes.
fn Engraving.miss(self) -> Miss {
  has_serpent = @reversals.any(reversal => reversal.ornament is not none)
  if has_serpent or ever_lands(@design) { :only_grazes } else { :never_lands }
}

// If the leaps are safe, the tip is said never to land just when no minute shows it on the plate,
// and no serpent does.
spec fn Engraving.is_true_to_say(self, miss: Miss) -> Bool {
  has_serpent = any reversal in @reversals { reversal.ornament is not none }
  is_seen = lands_at_some_minute(@design) or has_serpent
  if is_no_landing_leapt(@design) { (miss == :never_lands) == not is_seen } else { true }
}

// An hour has no line if it never reaches the plate, or if it was thinned out.
pub fn Engraving.line_of(self, hour: Int) -> HourLine? {
  claim if result is some(line) { line.hour == hour and line.detail != :left_out }
  claim if result is some(line) {
    any listed in @hour_lines { identical(listed, line) }
  }

  claim (result is none)
    == every line in @hour_lines { line.hour != hour or line.detail == :left_out }

  @hour_lines.first_where(line => line.hour == hour and line.detail != :left_out)
}

fn trace_hours(design: Design) -> List<Curve> {
  List.filled_by(design.hours, i => tracing.equal_time(design.dial, F64(i + 1) / F64(design.hours)))
}

// `curves` has hour 1 first, and midnight last.
fn hour_lines(dial: Dial, curves: [Curve]) -> List<HourLine> {
  claim every line in result { identical(some(line.curve), curves.get(line.hour - 1)) }
  claim are_numerals_apart(result) and is_thinned_only_where_crowded(result)
  claim every line in result { line.has_own_ink(dial) }

  // No hour that has a mark is dropped, except by thinning.
  claim every hour in 1..=curves.size {
    if curves[hour - 1].has_a_mark() {
      any line in result { line.hour == hour }
    }
  }

  (foot, midwinter) = (dial.pin_foot(), dial.midwinter())
  var lines = List<HourLine>(), candidates = List<Candidate>()
  ranked = by_importance(curves.size)
  for rank, hour in ranked {
    invariant candidates.size == lines.size
    invariant every done in ranked[..rank] {
      if 1 <= done <= curves.size and curves[done - 1].has_a_mark() {
        any line in lines { line.hour == done }
      }
    }

    invariant every at in 0..lines.size {
      identical(candidates[at].label, lines[at].numeral.frame())
    }

    invariant every line in lines { ranked[..rank].has(line.hour) }
    invariant every a in 0..lines.size {
      every b in 0..a { lines[a].hour != lines[b].hour }
    }

    curve = curves[hour - 1]
    marks = curve.marks()
    root = marks.min_by(mark => mark.point.distance_to(foot)) else continue
    tip = marks.max_by(mark => mark.point.distance_to(foot)) else continue

    anchor =
      marks.min_by(mark => time_from_winter(mark.instant.year_part(), midwinter)) else continue
    numeral = Numeral(hour, dial, anchor.point)
    cuts = curve.segments().map(cut => (cut.from.point, cut.to.point))
    candidates.push(Candidate { root: root.point, tip: tip.point, cuts, label: numeral.frame() })
    is_numeral_pale = numeral.is_pale(dial, curve)
    lines.push(HourLine {
      hour,
      curve,
      anchor: anchor.point,
      numeral,
      is_numeral_pale,
      detail: :labeled,
    })
  }

  details = thinning.thin(candidates)
  var thinned = List.filled_by(lines.size, at => HourLine { ..lines[at], detail: details[at] })
  prove every at in 0..lines.size { thinned[at].hour == lines[at].hour }

  thinned.sort_by(line => line.hour)
  thinned
}

// Labeling each line at its mark nearest midwinter tends to keep the numerals in order. Time before
// midwinter counts for more, so that most neighbors are labeled on the same half of their loops.
fn time_from_winter(years: F64, midwinter: F64) -> F64 {
  since = (years - midwinter).floor_mod(1.0)
  min(since, 3.0 * (1.0 - since))
}

// Noon and midnight come first, and then the hours that split the day most simply, so that what
// survives thinning is evenly spaced.
fn by_importance(count: Size) -> List<Int> {
  claim every hour in 1..=count { result.has(hour) }
  claim every a in 0..result.size {
    every b in 0..a { result[a] != result[b] }
  }

  List.filled_by(count, i => i + 1).sorted_by(hour => {
    simplest = [2, 4, 12, 24, 48].first_where(parts => hour * parts % count == 0) else count
    (simplest, (2 * hour - count).abs())
  })
}

// Months of the year's two halves can share a line, so they wear their badges at opposite ends.
fn month_lines(dial: Dial, take taken: List<Frame>) -> List<MonthLine> {
  claim every line in result { line.curve.is_cast_by(dial) and line.is_badge_on_a_mark() }
  claim result.size == months_in_year
  claim every line in result { dial.world.has_seasons() or line.badge is none }

  var lines = List<MonthLine>()
  for month in 1..=months_in_year {
    years = F64(month - 1) / F64(months_in_year)
    curve = tracing.equal_date(dial, years)
    marks = if dial.is_sun_climbing(years) { curve.marks() } else { curve.marks().reversed() }
    badge = if dial.world.has_seasons() { labels.badge_place(marks, taken) } else { none }
    if badge is some(place) { taken.push(labels.badge_frame(place)) }
    lines.push(MonthLine { month, curve, badge })
  }

  lines
}

spec fn MonthLine.is_badge_on_a_mark(self) -> Bool {
  place = @badge else return true
  any sample in @curve.samples { identical(sample.fate, :marked(place)) }
}

spec fn HourLine.has_own_ink(self, dial: Dial) -> Bool {
  @is_numeral_pale == @numeral.is_pale(dial, @curve)
}

spec fn are_numerals_apart(lines: [HourLine]) -> Bool {
  every line in lines {
    if line.detail == :labeled { not is_under_a_numeral(line, lines) }
  }
}

// An hour whose numeral has room keeps both that and its line.
spec fn is_thinned_only_where_crowded(lines: [HourLine]) -> Bool {
  every line in lines { line.detail == :labeled or is_under_a_numeral(line, lines) }
}

spec fn is_under_a_numeral(line: HourLine, lines: [HourLine]) -> Bool {
  any other in lines {
    other.hour != line.hour
      and other.detail == :labeled
      and line.numeral.frame().overlaps(other.numeral.frame())
  }
}

spec fn Engraving.samples_with(self, hour_curves: [Curve]) -> [Sample] {
  hour_curves.flat_map(curve => curve.samples)
    + @month_lines.flat_map(line => line.curve.samples)
    + @solstices.flat_map(curve => curve.samples)
    + @reversals.flat_map(reversal => reversal.curve.samples)
    + (@trail?.samples else [])
    + (@anniversary?.curve.samples else [])
}
