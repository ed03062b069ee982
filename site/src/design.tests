test "any number leaves a setting in its range, and the others alone" (
  before: Design,
  setting: Setting,
  wanted: F64,
) {
  var after = copy before
  after.set(setting, wanted)
  expect setting.low <= after.get(setting) <= setting.high
  expect Setting.all.all(other => other == setting or after.get(other) == before.get(other))
}

test "both ends of every slider can be reached" (before: Design, setting: Setting) {
  var after = copy before
  for end in [setting.low, setting.high] {
    after.set(setting, end)
    expect after.get(setting) == end
  }
}

expect [1000.0, 365.0, 364.0, 0.5].map(day_stop) == [0, 3, 4, 22]
