import test_tabs { BrowserTab, css, wait }
import ./read_back { moment, open_paused }

with test_tabs

const longest_cycle = "/?days=999.5&tilt=60&stretch=0.7&latitude=55&hours=6"

fn listed(tab: BrowserTab) -> List<Text> { tab.texts(css(".crossings > *")) }
fn in_red(tab: BrowserTab) -> List<Text> { tab.texts(css(".daylight .is-backward")) }
fn times(tab: BrowserTab) -> List<Text> { tab.texts(css(".times dd")) }
fn records(tab: BrowserTab) -> List<Text> { tab.texts(css(".records > :not(h3)")) }

test "Earth's first day and its records, which follow the hours but not the pin" {
  tab = open_paused("/", preset: "Earth")
  expect listed(tab) == ["Sunrise 07:34, southeast", "Sunset 16:36, southwest"]
  expect tab.texts(css(".times dt")) == ["On the plate", "Off the plate", "Dark"]
  expect times(tab) == ["5 h 46 min", "3 h 16 min", "14 h 58 min"]
  before = records(tab)
  expect before[..2]
    == ["365 sunrises in 365 days", "Longest daylight: 15 h 04 min, from day 168 at 04:30"]

  tab.type("Pin height", "200")
  wait(1s)
  expect listed(tab) == ["Sunrise 07:34, southeast", "Sunset 16:36, southwest"]
  expect times(tab) == ["2 h 18 min", "6 h 44 min", "14 h 58 min"] and records(tab) == before

  tab.click("Earth")
  tab.type("Hours in a day", "10")
  wait(1s)
  expect listed(tab) == ["Sunrise 03:09, southeast", "Sunset 06:55, southwest"]
  expect times(tab) == ["2 h 24 min", "1 h 22 min", "6 h 14 min"]
}

test "at 90° E on Ouroboros the sun comes back up in the southwest, and both records are ties" {
  tab = open_paused("/?longitude=90")
  expect listed(tab) == [
    "Sunrise 03:34, northeast",
    "Sunset 14:22, west",
    "Sunrise 19:09, southwest, moving backward",
    "Sunset 21:47, west",
  ]
  expect in_red(tab) == ["Sunrise 19:09, southwest, moving backward"]
  expect records(tab) == [
    "5 sunrises in 3 days",
    "Longest daylight: 10 h 48 min, from day 1 at 03:34",
    "Longest night: 9 h 01 min, from day 1 at 21:47",
  ]
}

test "a sunrise's button pauses on its first lit minute, and leaves the address and Back alone" {
  tab = open_paused("/")
  tab.type("Longitude", "90")
  wait(1s)
  address = tab.address()
  tab.click("Play the hours")
  tab.click("Sunrise 19:09, southwest, moving backward")
  wait(1s)
  expect moment(tab) == "day 1 at 19:09" and tab.count(css(".streak")) == 1
  expect tab.is_visible("It's moving backward!") and tab.address() == address

  tab.type("Clock", "1148")
  expect moment(tab) == "day 1 at 19:08" and tab.count(css(".streak")) == 0
  tab.back()
  expect tab.value("Longitude") == "0"
}

test "Mercury's sun is dark on the horizon, and its night runs round into the same day" {
  tab = open_paused("/", preset: "Mercury")
  expect listed(tab) == ["Sunrise 06:01, east", "Sunset 18:00, west"]
  expect times(tab) == ["9 h 47 min", "2 h 12 min", "12 h 01 min"]
  expect records(tab) == [
    "1 sunrise in 1 day",
    "Longest daylight: 11 h 59 min, from day 1 at 06:01",
    "Longest night: 12 h 01 min, from day 1 at 18:00",
  ]
}

test "a sun can rise three times in one day" {
  tab = open_paused("/?days=0.5&tilt=0&stretch=0.206&latitude=0&longitude=90")
  expect listed(tab) == [
    "Sunrise 05:01, east",
    "Sunset 06:00, east, moving backward",
    "Sunrise 07:00, east",
    "Sunset 17:01, west",
    "Sunrise 18:01, west, moving backward",
    "Sunset 19:00, west",
  ]
  expect in_red(tab) == [listed(tab)[1], listed(tab)[4]]
  expect records(tab)[0] == "3 sunrises in 1 day"
}

test "on Thule most days have neither, and lead to the next" {
  tab = open_paused("/", preset: "Thule")
  expect records(tab) == [
    "1 sunrise in 24 days",
    "Longest daylight: 10 days 44 h 04 min, from day 23 at 00:36",
    "Longest night: 13 days 3 h 56 min, from day 9 at 44:40",
  ]

  tab.type("Day", "23")
  expect listed(tab) == ["The sun is up all day.", "Next sunset: day 9 at 44:40"]
  expect times(tab) == ["37 h 20 min", "10 h 40 min", "0 h 00 min"]

  tab.type("Day", "14")
  expect listed(tab) == ["It's dark all day.", "Next sunrise: day 23 at 00:36"]
  tab.press_in("Next sunrise: day 23 at 00:36", "enter")
  expect moment(tab) == "day 23 at 00:36" and tab.is_focused(css(".crossings button"))

  tab.click("Longest night: 13 days 3 h 56 min, from day 9 at 44:40")
  expect moment(tab) == "day 9 at 44:40"
  tab.click("Longest daylight: 10 days 44 h 04 min, from day 23 at 00:36")
  expect moment(tab) == "day 23 at 00:36"
}

test "a sun that never rises has no next sunrise and no records" {
  tab = open_paused("/?tilt=0&latitude=90")
  expect listed(tab) == ["It's dark all day."]
  expect times(tab) == ["0 h 00 min", "0 h 00 min", "24 h 00 min"]
  expect records(tab) == ["The sun never rises."]
}

test "the longest cycle is exact to its last day" {
  tab = open_paused(longest_cycle)
  expect records(tab) == [
    "434 sunrises in 1,999 days",
    "Longest daylight: 745 days 3 h 32 min, from day 128 at 01:16",
    "Longest night: 39 days 1 h 25 min, from day 981 at 02:18",
  ]

  tab.type("Day", "1998")
  expect listed(tab)[1] == "Next sunrise: day 20 at 03:49"
}

test "the day's list follows playback" {
  tab = open_paused("/?longitude=90")
  first = listed(tab)
  tab.click("Play the days")
  wait(1500ms)
  expect tab.texts(css(".today h3")) == ["Day 2"] and listed(tab) != first
  wait(2s)
  expect tab.texts(css(".today h3")) == ["Day 1"] and listed(tab) == first
}

test "it's marked as out of date until it has caught up with the last of several changes" {
  tab = open_paused("/?longitude=90")
  expect tab.count(css(".catching-up")) == 0

  tab.click("Earth")
  tab.type("Day", "300")
  expect tab.is_visible("Out of date, catching up…")
  expect tab.count(css(".daylight[aria-busy=true]")) == 1
  expect tab.count(css(".daylight button:enabled")) == 0

  // The next change comes before, during or after the making of Earth's almanac.
  wait(each(50ms, 205ms, 400ms))
  tab.click("Thule")
  expect tab.is_visible("Out of date, catching up…")
  wait(1s)
  expect records(tab)[0] == "1 sunrise in 24 days" and tab.count(css(".catching-up")) == 0

  tab.type("Motto", "Fiat lux")
  expect tab.count(css(".catching-up")) == 0
}

test "it's under the sliders, the plate keeps its size, and nothing runs off the side" {
  set_time_limit(120s)
  tab = open_paused(each("/?longitude=90&hours=96", longest_cycle))
  for (width, height, plate) in [
    (1920, 1080, 940.0), (1024, 768, 628.0), (390, 800, 368.0), (320, 640, 294.4),
  ] {
    tab.resize(width, height)
    expect tab.bounding_box(css(".plate")).width.is_near(plate, 0.1)
    expect not tab.overflows_horizontally(css("html"))
    (sliders, section) = (tab.bounding_box(css(".time-bar")), tab.bounding_box(css(".daylight")))
    expect section.x == sliders.x and 0.0 <= section.y - sliders.y - sliders.height < 50.0
  }
}

test "in a short window, the plate stays in sight of the last setting" {
  // An anniversary adds a row for its "Remove" button.
  (address, scroll) = each(("/", 260.0), ("/?anniversary=1", 300.0))
  tab = open_paused(address)
  tab.resize(1366, 600)
  tab.scroll_by(css("html"), 0.0, scroll)
  expect tab.bounding_box("Copy link").y < 600.0 and tab.bounding_box(css(".plate")).y >= 0.0
}

test "on a phone, the settings hold still as the day's list grows and shrinks" {
  tab = open_paused("/?longitude=90")
  tab.resize(390, 800)
  height = tab.bounding_box(css(".daylight")).height
  tab.type("Day", "1")
  expect listed(tab).size == 2 and tab.bounding_box(css(".daylight")).height == height

  tab.focus("Day length")
  before = tab.bounding_box("Day length").y
  tab.type("Day length", "3")
  wait(1s)
  expect tab.bounding_box(css(".daylight")).height < height
  expect tab.bounding_box("Day length").y.is_near(before, 1.0)
}

// Each button is used, and the shadow is read there and a minute before.
test "the shadow comes and goes just where the almanac says, and takes turns all the way round" {
  set_time_limit(120s)
  tab = open_paused(each("/?longitude=90", "/?days=2.5&tilt=80&latitude=-10&hours=96"))
  var was_lit: Bool? = none
  days = (tab.attribute("Day", "max")?.to_int() else panic("no slider")) + 1
  for day in 0..=days {
    tab.type("Day", "{day % days}")
    for label in tab.texts(css(".crossings button")).filter(text => text.starts_with("Sun")) {
      is_lit = label.starts_with("Sunrise")
      expect was_lit != is_lit
      was_lit = is_lit

      tab.click(label)
      expect label.contains(tab.texts(css(".time-bar .reading"))[0])
      expect (tab.count(css(".streak")) == 1) == is_lit
      expect tab.is_visible("It's moving backward!") == label.ends_with("moving backward")
      tab.press_in("Clock", "left")
      expect (tab.count(css(".streak")) == 1) != is_lit
    }
  }
}

test "a paused shadow is on the minute that the Clock reads, even if it stopped between two" {
  tab = open_paused("/?days=365&tilt=0&stretch=0&latitude=0")
  tab.type("Clock", "1078")
  expect tab.count(css(".streak")) == 1

  // That's 269.5 minutes into a day of six hours, and the sun sets at 270.
  tab.type("Hours in a day", "6")
  wait(1s)
  expect moment(tab) == "day 1 at 04:30" and listed(tab)[1] == "Sunset 04:30, west"
  expect tab.count(css(".streak")) == 0
}

test "a day's three times are what the shadow shows, with the Clock set to each minute" {
  set_time_limit(120s)
  tab = open_paused("/?longitude=90&hours=6")
  tab.type("Day", "1")
  var counts = [0; 3]
  for minute in 0..360 {
    tab.type("Clock", "{minute}")
    counts[2 - tab.count(css(".streak, .tip"))] += 1
  }

  expect counts.all(count => count > 0) and times(tab) == counts.map(words.duration)
}
