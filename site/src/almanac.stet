// When a dial's sun rises and sets, on every day until its sky repeats. Minutes and days are
// numbered from 0, as in minutes.stet.
import ./design { Design }
import ./minutes { Light, Span, shown }
import ./runs {
  Run, agree_with_shadow, are_leaps_safe, count_in, cover_once, end_of_first, minutes_between,
  survey,
}
import ./spells { Spell }

// The sun crossing the horizon. A sunrise is a lit minute after a dark one, and a sunset is a dark
// minute after a lit one.
pub data Crossing { minute: Int, is_sunrise: Bool }

pub type Almanac {
  pub readonly design: Design,
  pub readonly runs: List<Run>,
  pub readonly crossings: List<Crossing>,
  pub readonly spells: List<Spell>,
}
  // It counts each minute once, as what the page shows at that minute.
  claim cover_once(@runs, minutes.in_cycle(@design))
  claim if are_leaps_safe(@design) { agree_with_shadow(@runs, @design) }
  // Sunrises and sunsets take turns all the way round, and none is missed or listed twice.
  claim take_turns(@crossings, minutes.in_cycle(@design))
  claim if are_leaps_safe(@design) {
    are_all_crossings(@crossings, @design, minutes.in_cycle(@design))
  }

spec fn take_turns(crossings: [Crossing], total: Int) -> Bool {
  alternate(crossings, total)
    and (crossings.is_empty()
      or crossings[0].is_sunrise != crossings[crossings.size - 1].is_sunrise)
}

// They're in order, before `end`, and each is the opposite of the one before.
spec fn alternate(crossings: [Crossing], end: Int) -> Bool {
  (every crossing in crossings { 0 <= crossing.minute < end }) and every at in 1..crossings.size {
    (before, after) = (crossings[at - 1], crossings[at])
    before.minute < after.minute and before.is_sunrise != after.is_sunrise
  }
}

// Each is real and rightly named, and none before `end` is missing.
spec fn are_all_crossings(crossings: [Crossing], design: Design, end: Int) -> Bool {
  (every crossing in crossings {
    is_crossing(design, crossing.minute)
      and crossing.is_sunrise == (shown(design, crossing.minute) != :dark)
  })
    and every minute in 0..min(end, minutes.in_cycle(design)) {
      if is_crossing(design, minute) {
        any crossing in crossings { crossing.minute == minute }
      }
    }
}

spec fn is_crossing(design: Design, minute: Int) -> Bool {
  before = if minute == 0 { minutes.in_cycle(design) - 1 } else { minute - 1 }
  (shown(design, minute) == :dark) != (shown(design, before) == :dark)
}

pub fn Almanac.new(design: Design) -> Almanac {
  runs = survey(design)
  Almanac { design, runs, crossings: crossings_in(runs), spells: spells.find(design.dial.world) }
}

// The first run follows the last.
fn crossings_in(runs: [Run]) -> List<Crossing> {
  proved require runs.size > 0 and cover_once(runs, runs[runs.size - 1].end)
  spec total = runs[runs.size - 1].end
  claim take_turns(result, total)
  claim every design: Design {
    if minutes.in_cycle(design) == total and agree_with_shadow(runs, design) {
      are_all_crossings(result, design, total)
    }
  }

  ends_lit = runs[runs.size - 1].light != :dark
  var crossings = List<Crossing>(), was_lit = ends_lit
  for at, run in runs {
    invariant was_lit == if at == 0 { ends_lit } else { runs[at - 1].light != :dark }
    invariant alternate(crossings, end_of_first(runs, at))
    invariant if crossings.is_empty() {
      was_lit == ends_lit
    } else {
      crossings[0].is_sunrise != ends_lit and crossings[crossings.size - 1].is_sunrise == was_lit
    }

    invariant every design: Design {
      if minutes.in_cycle(design) == total and agree_with_shadow(runs, design) {
        are_all_crossings(crossings, design, end_of_first(runs, at))
      }
    }

    is_lit = run.light != :dark
    if is_lit != was_lit {
      crossings.push(Crossing { minute: run.start, is_sunrise: is_lit })
    }

    was_lit = is_lit
  }

  crossings
}

pub fn Almanac.days(self) -> Int { @design.dial.world.cycle_days() }

pub fn Almanac.crossings_on(self, day: Int) -> List<Crossing> {
  length = minutes.in_day(@design)
  @crossings.filter(crossing => day * length <= crossing.minute < (day + 1) * length)
}

pub fn Almanac.most_crossings_in_a_day(self) -> Int {
  var counts = List.filled(@days(), 0)
  for crossing in @crossings { counts[minutes.day_of(@design, crossing.minute)] += 1 }

  counts.max() else 0
}

// The first crossing after this day, which may mean going round to the first day.
pub fn Almanac.next_after(self, day: Int) -> Crossing? {
  claim (result is none) == @crossings.is_empty()
  claim if result is some(next) {
    later = @crossings.filter(crossing => crossing.minute >= (day + 1) * 60 * @design.hours)
    next == if later.is_empty() { @crossings[0] } else { later[0] }
  }

  midnight = (day + 1) * minutes.in_day(@design)
  @crossings.first_where(crossing => crossing.minute >= midnight) else try @crossings.first()
}

pub fn Almanac.minutes_on(self, day: Int, light: Light) -> Int {
  require 0 <= day < @days()
  claim result == count_in(@runs, day * 60 * @design.hours, (day + 1) * 60 * @design.hours, light)

  length = minutes.in_day(@design)
  minutes_between(@runs, day * length, (day + 1) * length, light)
}

pub fn Almanac.minutes_in_all(self, light: Light) -> Int {
  minutes_between(@runs, 0, minutes.in_cycle(@design), light)
}

pub fn Almanac.sunrises(self) -> Int { @crossings.count(crossing => crossing.is_sunrise) }

// The longest daylight or the longest night. Of two that tie, it's the one that begins first.
pub fn Almanac.longest(self, is_lit: Bool) -> Span? {
  claim (result is none) == every crossing in @crossings { crossing.is_sunrise != is_lit }
  claim if result is some(span) {
    (any at in 0..@crossings.size {
      @crossings[at] == Crossing { minute: span.start, is_sunrise: is_lit }
        and span.start + span.length == @end_of(at)
    })
      and every at, other in @crossings {
        length = @end_of(at) - other.minute
        other.is_sunrise != is_lit
          or length < span.length
          or (length == span.length and span.start <= other.minute)
      }
  }

  spans = List
    .filled_by(@crossings.size, at => at)
    .filter(at => @crossings[at].is_sunrise == is_lit)
    .map(at => Span { start: @crossings[at].minute, length: @end_of(at) - @crossings[at].minute })
  spans.min_by(span => (-span.length, span.start))
}

// The minute of the crossing that follows this one, counting on into the next cycle.
fn Almanac.end_of(self, at: Int) -> Int {
  if at + 1 < @crossings.size {
    @crossings[at + 1].minute
  } else {
    @crossings[0].minute + minutes.in_cycle(@design)
  }
}

pub fn Almanac.is_backward_at(self, minute: Int) -> Bool {
  @spells.any(spell => minutes.is_in_spell(@design, spell, minute))
}

// The whole minutes of each of the cycle's backward spells that has any.
pub fn Almanac.backward_spans(self) -> List<Span> {
  spells.through_cycle(@design.dial.world, @spells)
    .map(spell => minutes.of_spell(@design, spell))
    .filter(span => span.length > 0)
}
