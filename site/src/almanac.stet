// When a dial's sun rises and sets, on every day until its sky repeats. Minutes and days are
// numbered from 0, as in design.stet.
import ./design { Design, Light }
import ./runs { Run, survey }
import ./spells { Spell }

// A sunrise is a lit minute after a dark one, and a sunset is a dark minute after a lit one.
pub data Crossing { minute: Int, is_sunrise: Bool }

// An unbroken daylight, night or spell. It may run on through the last day into the first.
pub data Span { start: Int, length: Int }

pub type Almanac {
  pub readonly design: Design,
  pub readonly runs: List<Run>,
  pub readonly crossings: List<Crossing>,
  pub readonly spells: List<Spell>,
}

pub fn Almanac.new(design: Design) -> Almanac {
  runs = survey(design)
  Almanac { design, runs, crossings: crossings_in(runs), spells: spells.find(design.dial.world) }
}

// The first run follows the last.
fn crossings_in(runs: [Run]) -> List<Crossing> {
  var crossings = List<Crossing>(), was_lit = runs[runs.size - 1].light != :dark
  for run in runs {
    is_lit = run.light != :dark
    if is_lit != was_lit {
      crossings.push(Crossing { minute: run.start, is_sunrise: is_lit })
    }

    was_lit = is_lit
  }

  crossings
}

pub fn Almanac.days(self) -> Int { @design.dial.world.cycle_days() }

pub fn Almanac.crossings_on(self, day: Int) -> List<Crossing> {
  length = @design.minutes_in_day()
  @crossings.filter(crossing => day * length <= crossing.minute < (day + 1) * length)
}

pub fn Almanac.most_crossings_in_a_day(self) -> Int {
  var counts = List.filled(@days(), 0)
  for crossing in @crossings { counts[crossing.minute / @design.minutes_in_day()] += 1 }

  counts.max() else 0
}

// The first crossing after this day, which may mean going round to the first day.
pub fn Almanac.next_after(self, day: Int) -> Crossing? {
  midnight = (day + 1) * @design.minutes_in_day()
  @crossings.first_where(crossing => crossing.minute >= midnight) else try @crossings.first()
}

pub fn Almanac.minutes_on(self, day: Int, light: Light) -> Int {
  length = @design.minutes_in_day()
  minutes_between(@runs, day * length, (day + 1) * length, light)
}

pub fn Almanac.minutes_in_all(self, light: Light) -> Int {
  minutes_between(@runs, 0, @design.minutes_in_cycle(), light)
}

fn minutes_between(runs: [Run], from: Int, to: Int, light: Light) -> Int {
  var count = 0
  for run in runs {
    if run.light == light { count += max(min(run.end, to) - max(run.start, from), 0) }
  }

  count
}

pub fn Almanac.sunrises(self) -> Int { @crossings.count(crossing => crossing.is_sunrise) }

// The longest daylight or the longest night. Of two that tie, it's the one that begins first.
pub fn Almanac.longest(self, is_lit: Bool) -> Span? {
  var best: Span? = none
  for at, crossing in @crossings {
    if crossing.is_sunrise != is_lit { continue }

    span = Span { start: crossing.minute, length: @end_of(at) - crossing.minute }
    if best is some(held) and held.length >= span.length { continue }
    best = span
  }

  best
}

// The minute of the crossing that follows this one, counting on into the next cycle.
fn Almanac.end_of(self, at: Int) -> Int {
  if at + 1 < @crossings.size {
    @crossings[at + 1].minute
  } else {
    @crossings[0].minute + @design.minutes_in_cycle()
  }
}

pub fn Almanac.is_backward_at(self, minute: Int) -> Bool {
  @spells.any(spell => @is_in(spell, minute))
}

// The whole minutes of each backward spell that has any. In a cycle of two years, each comes twice.
pub fn Almanac.backward_spans(self) -> List<Span> {
  var spans = List<Span>()
  for year in 0..@design.dial.world.cycle_years() {
    for spell in @spells {
      // A minute's date is rounded to a tick, which can move it into the spell or out of it.
      var start = @minute_at(spell.start + F64(year)), end = @minute_at(spell.end + F64(year)) + 2
      while start < end and not @is_in(spell, start) { start += 1 }
      while start < end and not @is_in(spell, end - 1) { end -= 1 }

      if start < end {
        spans.push(Span { start: start % @design.minutes_in_cycle(), length: end - start })
      }
    }
  }

  spans
}

fn Almanac.is_in(self, spell: Spell, minute: Int) -> Bool {
  spell.covers(@design.instant_of(minute % @design.minutes_in_cycle()).year_part())
}

fn Almanac.minute_at(self, years: F64) -> Int {
  (@design.dial.days_at(years) * F64(@design.minutes_in_day())).floor().to_int_clamped()
}
