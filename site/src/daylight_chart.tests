import test_tabs { BrowserTab, css, open_blank_tab, wait }
import ./presets { Preset }
import ./read_back { moment, open_design, open_paused }

with test_tabs

const three_dawns = "/?days=0.5&tilt=0&stretch=0.206&latitude=0&longitude=90"

test "the page draws the chart that was laid out" {
  design = each(Preset.all).design()
  tab = open_design(design)
  tab.type("Clock", "0")
  wait(1s)

  almanac = Almanac(design)
  expect tab.attribute(css(".plot [role=img]"), "viewBox")
    == "0 0 {60 * design.hours} {design.dial.world.cycle_days()}"
  for (light, share) in [(Light.on_plate, "marked"), (:off_plate, "off"), (:dark, "dark")] {
    expect tab.attribute(css(".plot .is-{share}"), "d") == chart.light_path(almanac, light)
  }

  expect tab.count(css(".spell-line")) == tab.count(css(".spell"))
}

test "a spell at night runs round from the last day's row to the first" {
  tab = open_paused("/", preset: "Mercury")
  expect tab.attribute(css(".spell-mark:first-of-type .spell-line"), "d")
    == "M1407,0.5H1440M0,0.5H34"
}

test "the chart is labeled, keyed and described" {
  tab = open_paused(three_dawns)
  expect tab.texts(css(".clock-axis > *")) == ["Clock", "00:00", "06:00", "12:00", "18:00", "24:00"]
  expect tab.texts(css(".chart-key li"))
    == ["On the plate", "Off the plate", "Dark", "Moving backward", "Now"]
  expect tab.attribute(css(".plot [role=img]"), "aria-label")
      ?.ends_with("3 sunrises and 2 backward spells.")
    == true

  tab.click("Mercury")
  wait(1s)
  expect tab.attribute(css(".plot [role=img]"), "aria-label")
    == "A chart of daylight, with the clock's 24 hours across and 1 day down. "
      + "Its minutes are 40.8% on the plate, 9.2% off the plate, 50.1% dark. "
      + "It shows 1 sunrise and 2 backward spells."

  tab.click("Thule")
  wait(1s)
  expect tab.texts(css(".clock-axis span")).last() == "48:00"
  expect tab.texts(css(".day-axis > *")) == ["Day", "1", "5", "10", "15", "20"]
  expect not tab.is_visible("Moving backward")
}

test "a day with three sunrises has four bars of dark round its light, and two spells" {
  tab = open_paused(three_dawns)
  expect tab.attribute(css(".plot .is-dark"), "d")
    == "M0,0H301v1H0ZM360,0H420v1H360ZM1021,0H1081v1H1021ZM1140,0H1440v1H1140Z"
  expect tab.count(css(".spell-line")) == 2 and tab.count(css(".dashed")) == 0
}

test "where the rows are thin, a spell's line is dashed so that the light shows through" {
  tab = open_paused("/?days=60&tilt=85&stretch=0.7")
  expect tab.count(css(".dashed .spell-line")) == 1
}

test "the marker follows the sliders and playback" {
  tab = open_paused("/", preset: "Thule")
  tab.type("Day", "14")
  tab.type("Clock", "720")
  expect tab.attribute(css(".marker"), "cx") == "25.02%"
  expect tab.attribute(css(".marker"), "cy") == "60.42%"
  tab.click("Play the days")
  wait(600ms)
  expect tab.attribute(css(".marker"), "cy") == "64.58%"
}

fn press_chart(tab: BrowserTab, across: F64, down: F64, by_touch: Bool) {
  box = tab.bounding_box(css(".plot"))
  if by_touch {
    tab.finger_down(css(".plot"), box.width * across, box.height * down)
    tab.finger_up()
  } else {
    tab.point_at(css(".plot"), box.width * across, box.height * down)
    tab.pointer_down()
    tab.pointer_up()
  }
}

test "a click or a tap pauses on the day and minute under it, unless the chart is out of date" {
  by_touch = each(false, true)
  tab = open_blank_tab()
  if by_touch { tab.add_touch_screen() }
  tab.visit("/")
  tab.resize(if by_touch { 390 } else { 1400 }, 1400)
  tab.click("Thule")
  wait(1s)
  address = tab.address()
  press_chart(tab, 0.5, 14.5 / 24.0, by_touch)
  wait(1s)

  // On a phone, a pixel is nearly 10 minutes wide.
  expect tab.value("Day") == "14" and tab.value("Clock").to_int() is some(1430..=1450)
  expect tab.is_visible("Play the hours") and tab.address() == address

  tab.click("Earth")
  before = moment(tab)
  press_chart(tab, 0.1, 0.9, by_touch)
  expect tab.is_visible("Out of date, catching up…") and moment(tab) == before
}
