import ./point { center }

fn sample(date: u8, clock: u8, fate: Fate) -> Sample {
  Sample { instant: Instant { date, clock }, fate }
}

test "each moment goes in its own count, once, however often it was sampled" {
  samples = [
    sample(0, 1, :marked(center)),
    sample(1, 0, :dark),
    sample(1, 1, :dark),
    sample(0, 1, :marked(center)),
    sample(2, 0, :off_plate),
    sample(2, 1, :off_plate),
    sample(2, 2, :off_plate),
    sample(1, 0, :dark),
  ]
  expect Tally(samples) == Tally { marked: 1, dark: 2, off_plate: 3 }
  expect Tally(samples).total() == 6
}

expect Tally([]).total() == 0
