// Works out everything that's cut into a dial's plate.
import ./anniversary { Anniversary, DayNumber }
import ./curve { Curve, Sample }
import ./design { Design }
import ./hour_line {
  HourLine, are_numerals_apart, is_thinned_only_where_crowded, lay_out_hours, trace_hours,
}
import ./instant { months_in_year }
import ./labels { Disk }
import ./month_line { MonthLine, lay_out_months }
import ./reversal { Reversal, find_reversals }
import ./tally { Tally }
import ./tracing

// With more days than this in a cycle, the trail would fill the plate.
const most_days_with_trail = 12

pub data Engraving {
  design: Design,
  // Only the hours that ever reach the plate.
  hour_lines: List<HourLine>,
  month_lines: List<MonthLine>,
  solstices: List<Curve>,
  // The green path. A fast world has none.
  trail: Curve?,
  anniversary: Anniversary?,
  reversals: List<Reversal>,
  medallions: List<Disk>,
  tally: Tally,
}

pub fn Engraving.new(design: Design, chosen_day: DayNumber? = none) -> Engraving {
  claim identical(result.design, design)

  // Every curve on the plate is this dial's own shadow, and so is only marked in sunlight.
  claim every line in result.hour_lines { line.curve.is_cast_by(design.dial) }
  claim every line in result.month_lines {
    line.curve.is_cast_by(design.dial) and line.is_badge_on_a_mark()
  }

  claim every curve in result.solstices { curve.is_cast_by(design.dial) }
  claim every reversal in result.reversals { reversal.curve.is_cast_by(design.dial) }
  claim every reversal in result.reversals { reversal.agrees_with_its_minutes(design) }
  claim if result.trail is some(curve) { curve.is_cast_by(design.dial) }
  claim if result.anniversary is some(line) { line.is_traced_on(design) }

  claim result.anniversary?.day
    == chosen_day.map(day => (day - 1) % design.dial.world.cycle_days() + 1)

  claim are_numerals_apart(result.hour_lines) and is_thinned_only_where_crowded(result.hour_lines)
  claim every line in result.hour_lines { line.has_own_ink(design.dial) }
  claim result.month_lines.size == months_in_year
  claim every line in result.month_lines { design.dial.world.tilt >= 1.0 or line.badge is none }

  // The tally is given every curve, even that of an hour which never reaches the plate.
  claim result.tally.counts_once(result.samples_with(trace_hours(design)))

  dial = design.dial
  hour_curves = trace_hours(design)
  hour_lines = lay_out_hours(dial, hour_curves)
  numerals = hour_lines.filter(line => line.detail == :labeled).map(line => line.numeral)
  month_lines = lay_out_months(dial, numerals.map(numeral => numeral.frame()))
  solstices = [dial.midwinter(), dial.midsummer()].map(years => tracing.equal_date(dial, years))
  trail = if dial.world.cycle_days() <= most_days_with_trail {
    some(tracing.trail(dial))
  } else {
    none
  }

  reversals = find_reversals(design)
  anniversary = chosen_day.map(day => Anniversary(design, day))

  var samples = hour_curves.flat_map(curve => curve.samples)
  samples += month_lines.flat_map(line => line.curve.samples)
  samples += solstices.flat_map(curve => curve.samples)
  samples += reversals.flat_map(reversal => reversal.curve.samples)
  if trail is some(curve) { samples.extend(curve.samples) }
  if anniversary is some(line) { samples.extend(line.curve.samples) }

  used =
    samples.filter_map(sample => sample.mark()?.point) + numerals.map(numeral => numeral.middle)
  medallions = labels.clearings(used + [dial.pin_foot()])
  tally = Tally(samples)
  Engraving {
    design,
    hour_lines,
    month_lines,
    solstices,
    trail,
    anniversary,
    reversals,
    medallions,
    tally,
  }
}

pub fn Engraving.has_serpent(self) -> Bool {
  @reversals.any(reversal => reversal.serpent is not none)
}

// An hour has no line if it never reaches the plate, or if it was thinned out.
pub fn Engraving.line_of(self, hour: Int) -> HourLine? {
  claim if result is some(line) { line.hour == hour and line.detail != :left_out }
  claim if result is some(line) {
    any listed in @hour_lines { identical(listed, line) }
  }

  claim (result is none)
    == every line in @hour_lines { line.hour != hour or line.detail == :left_out }

  @hour_lines.first_where(line => line.hour == hour and line.detail != :left_out)
}

spec fn Engraving.samples_with(self, hour_curves: [Curve]) -> [Sample] {
  hour_curves.flat_map(curve => curve.samples)
    + @month_lines.flat_map(line => line.curve.samples)
    + @solstices.flat_map(curve => curve.samples)
    + @reversals.flat_map(reversal => reversal.curve.samples)
    + (@trail?.samples else [])
    + (@anniversary?.curve.samples else [])
}
