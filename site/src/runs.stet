// Sorts every minute of a dial's cycle into runs of the same light.
import ./design { Design }
import ./leaps { leap }
import ./minutes { Light, light_of, shown }

// The minutes from `start` up to `end`, which is left out.
pub data Run { start: Int, end: Int, light: Light }

pub fn survey(design: Design) -> List<Run> {
  claim cover_once(result, minutes.in_cycle(design))
  claim if are_leaps_safe(design) { agree_with_shadow(result, design) }

  total = minutes.in_cycle(design)
  var runs = List<Run>(), minute = 0
  while minute < total {
    invariant if minute == 0 { runs.is_empty() } else { cover_once(runs, minute) }
    invariant 0 <= minute <= total

    // Each leap starts from a minute that was tried, and a safe one keeps its light.
    invariant if are_leaps_safe(design) { agree_with_shadow(runs, design) }

    sun = minutes.sun_at(design, minute)
    light = light_of(design.dial.fate_under(sun))
    end = min(minute + leap(design, sun), total)
    prove if are_leaps_safe(design) {
      every passed in minute..end { shown(design, passed) == light }
    }

    if runs.last()?.light == light {
      runs[runs.size - 1].end = end
    } else {
      runs.push(Run { start: minute, end, light })
    }

    minute = end
  }

  runs
}

// How many of the minutes from one up to another have this light.
pub fn minutes_between(runs: [Run], from: Int, to: Int, light: Light) -> Int {
  proved require runs.size > 0 and cover_once(runs, runs[runs.size - 1].end)
  proved require 0 <= from <= to <= runs[runs.size - 1].end
  claim result == count_in(runs, from, to, light)

  var count = 0
  for at, run in runs {
    invariant count == count_in(runs, from, min(end_of_first(runs, at), to), light)

    proof counts_one_run(runs, at, from, min(run.end, to), light)
    if run.light == light { count += max(min(run.end, to) - max(run.start, from), 0) }
  }

  count
}

// Counts them one at a time.
pub spec fn count_in(runs: [Run], from: Int, to: Int, light: Light) -> Int {
  decreases to - from

  if to <= from { return 0 }

  count_in(runs, from, to - 1, light) + Int(has_light(runs, to - 1, light))
}

spec fn has_light(runs: [Run], minute: Int, light: Light) -> Bool {
  any run in runs { run.start <= minute < run.end and run.light == light }
}

proof fn counts_one_run(runs: [Run], at: Int, from: Int, to: Int, light: Light) {
  require 0 <= at < runs.size and cover_once(runs, runs[runs.size - 1].end) and to <= runs[at].end
  decreases to - from
  claim count_in(runs, from, to, light)
    == count_in(runs, from, min(runs[at].start, to), light)
      + (if runs[at].light == light { max(to - max(runs[at].start, from), 0) } else { 0 })

  if to > from and to > runs[at].start { counts_one_run(runs, at, from, to - 1, light) }
}

// The minute that the first so many runs reach.
pub spec fn end_of_first(runs: [Run], count: Int) -> Int {
  if count == 0 { 0 } else { runs[count - 1].end }
}

// No leap passes over a change of light. That rests on trigonometry, so it's only tested.
pub spec fn are_leaps_safe(design: Design) -> Bool {
  opaque
  every from in 0..minutes.in_cycle(design) {
    length = leap(design, minutes.sun_at(design, from))
    every minute in from..min(from + length, minutes.in_cycle(design)) {
      shown(design, minute) == shown(design, from)
    }
  }
}

// Each minute is in just one of the runs.
pub spec fn cover_once(runs: [Run], total: Int) -> Bool {
  runs.size > 0
    and runs[0].start == 0
    and runs[runs.size - 1].end == total
    and (every run in runs { 0 <= run.start < run.end <= total })
    and (every at in 1..runs.size { runs[at - 1].end == runs[at].start })
    and every later in 0..runs.size {
      every at in 0..later { runs[at].end <= runs[later].start }
    }
}

pub spec fn agree_with_shadow(runs: [Run], design: Design) -> Bool {
  every run in runs {
    every minute in run.start..run.end { shown(design, minute) == run.light }
  }
}
