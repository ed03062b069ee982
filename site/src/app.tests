import test_tabs { BrowserTab, css, open_tab, wait }
import ./design { Setting }

with test_tabs

test "Earth's plate has the daylight hours, and no serpent" {
  tab = open_tab("/")
  expect tab.count(css(".plate .serpent")) == 1
  tab.click("Earth")
  expect tab.texts(css(".numeral")).join(" ") == "VII VIII IX X XI XII XIII XIV XV XVI XVII"
  expect tab.count(css(".month")) == 12 and tab.count(css(".plate .serpent")) == 0
  expect tab.texts(css(".presets [aria-pressed=true]")) == ["Earth"]
}

test "every slider changes its own setting, and a reload keeps them all" {
  tab = open_tab("/")
  tab.type("Day length", "18")
  tab.type("Axial tilt", "41.5")
  tab.type("Orbit stretch", "0.25")
  tab.type("Nearest the sun", "100")
  tab.type("Latitude", "-33.5")
  tab.type("Longitude", "-20")
  tab.type("Pin height", "75")
  tab.type("Hours in a day", "10")
  if each(false, true) { tab.reload() }
  expect tab.texts(css(".settings .reading")) == [
    "2½ days a year",
    "41.5°",
    "0.25",
    "100°, in winter",
    "33.5° S",
    "20° W",
    "75 mm on a 1 m plate",
    "10",
  ]
  expect tab.texts(css(".inscription"))
    == ["LATITUDE 33.5° S · TILT 41.5° · STRETCH 0.25 · 2½ DAYS A YEAR"]
  expect tab.count(css(".presets [aria-pressed=true]")) == 0
}

test "Back undoes a change" {
  tab = open_tab("/")
  tab.click("Mars")
  tab.type("Axial tilt", "60")
  tab.click("Invent one")
  tab.back()
  expect tab.value("Axial tilt") == "60"
  tab.back()
  expect tab.value("Axial tilt") == "25.2"
}

type Control = slider(Setting) | motto | preset | viewpoint

fn use_by_keyboard(tab: BrowserTab, control: Control) {
  match control {
    :slider(setting) => tab.press_in(setting.label, "left")
    :motto => tab.press_in("Motto", "a")
    :preset => tab.press_in("Mercury", "enter")
    :viewpoint => tab.press_in(css(".spell:not(.seen) button"), "enter")
  }
}

// A press of the pointer always begins a new step, so it's the keyboard that can run two together.
test "by keyboard, Back undoes just the last of any two controls" {
  set_time_limit(5m)
  controls = Setting.all.map(setting => Control.slider(setting)) + [:motto, :preset, :viewpoint]
  tab = open_tab("/")
  for at, first in controls {
    for second in controls[at + 1..] {
      // The one spell here comes in the night, so it has a viewpoint to go to.
      tab.visit("/?days=2&longitude=170&hours=8")
      use_by_keyboard(tab, first)
      between = tab.address()
      use_by_keyboard(tab, second)
      expect tab.address() != between
      tab.back()
      expect tab.address() == between
    }
  }
}

test "a mangled link opens the nearest dial that makes sense" {
  tab = open_tab("/?days=0&tilt=1e300&stretch=NaN&latitude=north&hours=7.4&pin=-5")
  expect tab.texts(css(".inscription"))
    == ["LATITUDE 28° N · TILT 85° · STRETCH 0.5 · 2 YEARS A DAY"]
  expect tab.value("Hours in a day") == "8" and tab.value("Pin height") == "40"
}

test "the page fits a phone, and the plate stays in sight of the last slider" {
  tab = open_tab("/")
  tab.click("Pause the hours")
  tab.resize(390, 800)
  expect not tab.overflows_horizontally(css("html"))
  tab.focus("Hours in a day")
  plate = tab.bounding_box(css(".plate"))
  expect plate.y >= 0.0 and plate.width > 340.0
  expect tab.bounding_box("Hours in a day").y > plate.y + plate.height
}

test "nothing that someone does at random breaks the page" {
  set_time_limit(120s)
  open_tab("/").run_random_steps(60)
}

test "choosing a world twice takes only one Back to undo" {
  tab = open_tab("/")
  tab.click("Mars")
  tab.click("Mars")
  tab.back()
  expect tab.texts(css(".presets [aria-pressed=true]")) == ["Ouroboros"]
}

// The column that begins "Just now".
const last_column = "main > div:has(> :first-child .orrery)"

test "the page has three columns from 1151 px wide, two from 761, and one below that" {
  tab = open_tab("/")
  tab.click("Pause the hours")
  wait(1s)
  expect tab.texts(css("{last_column} h2"))[0].lower_ascii() == "just now"

  width = each(1151, 1150, 761, 760)
  tab.resize(width, 900)
  [plate, daylight, settings, column] = [".plate", ".daylight", ".settings", last_column].map(
    selector => tab.bounding_box(css(selector))
  ) else panic("there are four parts")

  if width > 1150 {
    expect column.width == 290.0 and column.x >= plate.x + plate.width
  } else if width > 760 {
    expect column.width == 300.0 and column.x + column.width <= plate.x
    expect column.x == settings.x and column.y >= settings.y + settings.height
  } else {
    for (above, below) in [(plate, daylight), (daylight, settings), (settings, column)] {
      expect below.y >= above.y + above.height
      expect (below.x + below.width / 2.0).is_near(above.x + above.width / 2.0, 0.1)
    }
  }
}

test "README.md's example shows what it says" {
  tab = open_tab("/")
  tab.click("Earth")
  tab.type("Day length", "19")
  tab.type("Orbit stretch", "0.5")
  expect tab.address().contains("?days=2&tilt=23.4&stretch=0.5&perihelion=283&latitude=42&")
  expect tab.value("Pin height") == "110"
  expect tab.count(css(".plate .serpent")) == 1 and tab.count(css(".trail")) == 1
  expect tab.texts(css(".motto")) == ["ETIAM SOL RETRO CEDIT"]
  expect tab.texts(css(".spell .when")) == ["Day 1, 10:15 to 13:26"]
  tab.click("Watch")
  wait(3s)
  expect tab.is_visible("It's moving backward!")
}
