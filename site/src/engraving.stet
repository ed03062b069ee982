// Works out everything that's cut into a dial's plate.
import ./anniversary { Anniversary, DayNumber }
import ./curve { Curve, Sample }
import ./design { Design }
import ./dial { Dial }
import ./hour_line {
  HourLine, are_numerals_apart, is_thinned_only_where_crowded, lay_out_hours, trace_hours,
}
import ./instant { months_in_year }
import ./labels { Disk }
import ./landing { Miss, ever_lands, is_no_landing_leapt, lands_at_some_minute }
import ./point { Point }
import ./reversal { Reversal, find_reversals }
import ./tally { Tally }
import ./thinning { Frame }
import ./tracing

// With more days than this in a cycle, the shadow's true path would fill the plate.
const most_days_with_trail = 12

// The first moment of a month. Its badge is left off if there's no room, or there are no seasons.
pub data MonthLine { key month: Int, curve: Curve, badge: Point? }

// The curves serve every longitude, so a slow dial's own shadow may never touch them.
pub type OwnPath = on_plate | missed(Miss)

pub data Engraving {
  design: Design,
  // Only the hours that ever reach the plate.
  hour_lines: List<HourLine>,
  month_lines: List<MonthLine>,
  solstices: List<Curve>,
  trail: Curve?,
  anniversary: Anniversary?,
  reversals: List<Reversal>,
  medallions: List<Disk>,
  tally: Tally,
}

pub fn Engraving.new(design: Design, chosen_day: DayNumber? = none) -> Engraving {
  claim identical(result.design, design)

  // Every curve on the plate is this dial's own shadow, and so is only marked in sunlight.
  claim every line in result.hour_lines { line.curve.is_cast_by(design.dial) }
  claim every line in result.month_lines {
    line.curve.is_cast_by(design.dial) and line.is_badge_on_a_mark()
  }

  claim every curve in result.solstices { curve.is_cast_by(design.dial) }
  claim every reversal in result.reversals { reversal.curve.is_cast_by(design.dial) }
  claim every reversal in result.reversals { reversal.agrees_with_its_minutes(design) }
  claim if result.trail is some(curve) { curve.is_cast_by(design.dial) }
  claim if result.anniversary is some(line) { line.is_traced_on(design) }

  claim result.anniversary?.day
    == chosen_day.map(day => (day - 1) % design.dial.world.cycle_days() + 1)

  claim are_numerals_apart(result.hour_lines) and is_thinned_only_where_crowded(result.hour_lines)
  claim every line in result.hour_lines { line.has_own_ink(design.dial) }
  claim result.month_lines.size == months_in_year
  claim every line in result.month_lines { design.dial.world.tilt >= 1.0 or line.badge is none }

  // The tally is given every curve, even that of an hour which never reaches the plate.
  claim result.tally.counts_once(result.samples_with(trace_hours(design)))

  dial = design.dial
  hour_curves = trace_hours(design)
  hour_lines = lay_out_hours(dial, hour_curves)
  numerals = hour_lines.filter(line => line.detail == :labeled).map(line => line.numeral)
  months = month_lines(dial, numerals.map(numeral => numeral.frame()))
  solstices = [dial.midwinter(), dial.midsummer()].map(years => tracing.equal_date(dial, years))
  trail = if dial.world.cycle_days() <= most_days_with_trail {
    some(tracing.whole_cycle(dial))
  } else {
    none
  }

  reversals = find_reversals(design)
  anniversary = chosen_day.map(day => Anniversary(design, day))

  var samples = hour_curves.flat_map(curve => curve.samples)
  samples += months.flat_map(line => line.curve.samples)
  samples += solstices.flat_map(curve => curve.samples)
  samples += reversals.flat_map(reversal => reversal.curve.samples)
  if trail is some(curve) { samples.extend(curve.samples) }
  if anniversary is some(line) { samples.extend(line.curve.samples) }

  used =
    samples.filter_map(sample => sample.mark()?.point) + numerals.map(numeral => numeral.middle)
  medallions = labels.clearings(used + [dial.pin_foot()])
  tally = Tally(samples)
  Engraving {
    design,
    hour_lines,
    month_lines: months,
    solstices,
    trail,
    anniversary,
    reversals,
    medallions,
    tally,
  }
}

// This is none if the world is too fast to have a trail, or if the plate is bare. It's also none if
// the tip lands so briefly that only the anniversary's closer samples see it.
pub fn Engraving.own_path(self) -> OwnPath? {
  // Nobody is pointed to a trail that isn't on the plate.
  claim (result == :on_plate) == (@trail is some(curve) and curve.has_a_mark())
  claim (result is some(:missed(_)))
    == (@trail is some(curve)
      and not curve.has_a_mark()
      and @tally.marked > 0
      and not (@anniversary is some(line) and line.curve.has_a_mark()))

  claim if result is some(:missed(miss)) { @is_true_to_say(miss) }

  curve = try @trail
  if not curve.marks().is_empty() { return :on_plate }
  if @anniversary is some(line) and line.has_line() { return none }
  if @tally.marked > 0 { :missed(@miss()) } else { none }
}

// This is none if anything is marked.
pub fn Engraving.why_bare(self) -> Miss? {
  claim (result is none) == (@tally.marked != 0)
  claim if result is some(miss) { @is_true_to_say(miss) }

  if @tally.marked == 0 { @miss() } else { none }
}

// A spell's samples may catch a graze that falls between two minutes.
fn Engraving.miss(self) -> Miss {
  has_serpent = @reversals.any(reversal => reversal.ornament is not none)
  if has_serpent or ever_lands(@design) { :only_grazes } else { :never_lands }
}

// If the leaps are safe, the tip is said never to land just when no minute shows it on the plate,
// and no serpent does.
spec fn Engraving.is_true_to_say(self, miss: Miss) -> Bool {
  has_serpent = any reversal in @reversals { reversal.ornament is not none }
  is_seen = lands_at_some_minute(@design) or has_serpent
  if is_no_landing_leapt(@design) { (miss == :never_lands) == not is_seen } else { true }
}

// An hour has no line if it never reaches the plate, or if it was thinned out.
pub fn Engraving.line_of(self, hour: Int) -> HourLine? {
  claim if result is some(line) { line.hour == hour and line.detail != :left_out }
  claim if result is some(line) {
    any listed in @hour_lines { identical(listed, line) }
  }

  claim (result is none)
    == every line in @hour_lines { line.hour != hour or line.detail == :left_out }

  @hour_lines.first_where(line => line.hour == hour and line.detail != :left_out)
}

// Months of the year's two halves can share a line, so they wear their badges at opposite ends.
fn month_lines(dial: Dial, take taken: List<Frame>) -> List<MonthLine> {
  claim every line in result { line.curve.is_cast_by(dial) and line.is_badge_on_a_mark() }
  claim result.size == months_in_year
  claim every line in result { dial.world.has_seasons() or line.badge is none }

  var lines = List<MonthLine>()
  for month in 1..=months_in_year {
    years = F64(month - 1) / F64(months_in_year)
    curve = tracing.equal_date(dial, years)
    marks = if dial.is_sun_climbing(years) { curve.marks() } else { curve.marks().reversed() }
    badge = if dial.world.has_seasons() { labels.badge_place(marks, taken) } else { none }
    if badge is some(place) { taken.push(labels.badge_frame(place)) }
    lines.push(MonthLine { month, curve, badge })
  }

  lines
}

spec fn MonthLine.is_badge_on_a_mark(self) -> Bool {
  place = @badge else return true
  any sample in @curve.samples { identical(sample.fate, :marked(place)) }
}

spec fn Engraving.samples_with(self, hour_curves: [Curve]) -> [Sample] {
  hour_curves.flat_map(curve => curve.samples)
    + @month_lines.flat_map(line => line.curve.samples)
    + @solstices.flat_map(curve => curve.samples)
    + @reversals.flat_map(reversal => reversal.curve.samples)
    + (@trail?.samples else [])
    + (@anniversary?.curve.samples else [])
}
