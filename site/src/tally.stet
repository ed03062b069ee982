// Counts what became of the sampled moments.
import ./curve { Sample }
import ./dial { Fate }
import ./instant { Instant }

pub data Tally { marked: Int, dark: Int, off_plate: Int }

// Curves cross, so several may sample the same moment. It's still counted once.
pub fn Tally.new(samples: [Sample]) -> Tally {
  claim result.counts_once(samples)

  fates = fates_by_moment(samples).values()
  Tally {
    marked: fates.count(fate => fate is :marked(_)),
    dark: fates.count(fate => fate is :dark),
    off_plate: fates.count(fate => fate is :off_plate),
  }
}

pub fn Tally.total(self) -> Int { @marked + @dark + @off_plate }

// There's a table with one row for each moment that was sampled, and these are its counts.
pub spec fn Tally.counts_once(self, samples: [Sample]) -> Bool {
  opaque
  any fates: Map<Instant, Fate> {
    (every sample in samples { fates.has(sample.instant) })
      and (every instant, fate in fates {
        any sample in samples { sample.instant == instant and identical(sample.fate, fate) }
      })
      and @marked == fates.values().count(fate => fate is :marked(_))
      and @dark == fates.values().count(fate => fate is :dark)
      and @off_plate == fates.values().count(fate => fate is :off_plate)
  }
}

fn fates_by_moment(samples: [Sample]) -> Map<Instant, Fate> {
  // No moment is lost, and none is made up.
  claim every sample in samples { result.has(sample.instant) }
  claim every instant, fate in result {
    any sample in samples { sample.instant == instant and identical(sample.fate, fate) }
  }

  var fates = Map<Instant, Fate>()
  for sample in samples { fates[sample.instant] = sample.fate }

  fates
}
