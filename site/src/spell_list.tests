import test_tabs { css, open_tab, wait }
import ./read_back { strokes, tip_at }

with test_tabs

// Mercury's spell lasts 0.093 of a year, which is 67 minutes of its clock.
test "Mercury's two spells are listed, and only the one at noon is engraved" {
  tab = open_tab("/")
  tab.click("Mercury")
  expect tab.texts(css(".spell .when")) == ["Day 1, 11:26 to 12:34", "Day 1, 23:26 to 00:34"]
  expect tab.texts(css(".spell small")) == [
    "The sun gives back 1.2°. A serpent marks the place.",
    "The sun gives back 1.2°, but it's night here.",
  ]
  expect tab.count(css(".plate .serpent")) == 1 and tab.count(css(".plate .standstill")) == 2
}

test "watching a spell shows the sun turn back, and then go on" {
  tab = open_tab("/")
  tab.click("Mercury")
  tab.click("Watch")
  expect not tab.is_visible("It's moving backward!")
  wait(3s)
  expect tab.is_visible("It's moving backward!")
  wait(3s)
  expect not tab.is_visible("It's moving backward!")
}

test "spells on the horizon have no serpent, until the dial is moved under one" {
  tab = open_tab("/")
  tab.click("Mercury")
  tab.type("Longitude", "90")
  expect tab.count(css(".plate .serpent")) == 0
  expect tab.texts(css(".spell small"))[0]
    == "The sun gives back 1.2°, but the shadow is off the plate."

  tab.click("Go to 0°")
  expect tab.value("Longitude") == "0" and tab.count(css(".plate .serpent")) == 1
  wait(3s)
  expect tab.is_visible("It's moving backward!") and tab.count(css(".tip")) == 1
}

test "a spell in the polar night can't be seen from any longitude" {
  tab = open_tab("/?latitude=90")
  expect tab.count(css(".spell")) == 2 and tab.count(css(".spell button")) == 0
  tab.click("Earth")
  expect tab.count(css(".spell")) == 0 and tab.has_text(css(".commentary"), "never turns back")
}

// This far north only the ends of the spell can reach the plate, and only if one comes near noon.
test "a spell that's only seen well away from its middle still has a place to go to" {
  expect open_tab("/?latitude=53&longitude=15").count(css(".plate .serpent")) == 1

  tab = open_tab("/?latitude=53")
  expect tab.count(css(".plate .serpent")) == 0
  expect tab.count(css(".spell button")) == 2
  tab.click(css(".spell:first-of-type button"))
  expect tab.count(css(".plate .serpent")) == 1
}

test "Back from a spell's viewpoint returns to the longitude that was set by keyboard" {
  tab = open_tab("/")
  tab.press_in("Longitude", "right")
  expect tab.value("Longitude") == "1"
  tab.press_in("Go to 180° E", "enter")
  expect tab.value("Longitude") == "180"
  tab.back()
  expect tab.value("Longitude") == "1"
}

test "a spell with five minutes on the plate has its serpent, red line and Watch" {
  tab = open_tab("/?days=2&tilt=42&stretch=0.66&perihelion=355&latitude=-68&longitude=125&pin=127")
  expect tab.texts(css(".spell .when")) == ["Day 1, 17:31 to 23:10"]
  expect tab.texts(css(".spell small")) == ["The sun gives back 58.4°. A serpent marks the place."]
  expect tab.texts(css(".spell button")) == ["Watch"]
  expect tab.texts(css(".motto")) == ["ETIAM SOL RETRO CEDIT"]
  expect tab.count(css(".plate .serpent")) == 1

  [red] = strokes(tab.attribute(css(".backward"), "d")) else panic("there should be one stroke")
  for minute in 17 * 60 + 59..=18 * 60 + 3 {
    tip = tip_at(tab, minute) else panic("the tip should be on the plate")
    expect List
      .filled_by(red.size - 1, at => tip.distance_to_segment(red[at], red[at + 1]))
      .any(gap => gap < 1.0)
  }
}

test "a spell with one lit minute isn't called night" {
  tab = open_tab("/?days=1&tilt=30&stretch=0.57&perihelion=335&latitude=-60&longitude=150")
  wait(1s)
  expect tab.is_visible("Sunrise 20:51, south, moving backward")
  expect tab.texts(css(".spell .when")) == ["Day 1, 20:08 to 23:51"]
  expect tab.texts(css(".spell small"))
    == ["The sun gives back 66.4°, but the shadow is off the plate."]
  expect tab.count(css(".plate .serpent")) == 0
}

test "Ouroboros's spell of day 2 is still at night" {
  tab = open_tab("/")
  expect tab.texts(css(".spell .when"))[1].starts_with("Day 2")
  expect tab.texts(css(".spell small"))[1].ends_with(", but it's night here.")
}

test "two spells a year are listed four times in a cycle of two years, in the clock's order" {
  tab = open_tab("/?days=0.5&tilt=80&stretch=0&perihelion=0&latitude=40")
  expect tab.texts(css(".spell .when")) == [
    "Day 1, 02:25 to 03:35",
    "Day 1, 08:25 to 09:35",
    "Day 1, 14:25 to 15:35",
    "Day 1, 20:25 to 21:35",
  ]

  seen = "The sun gives back 69.8°. A serpent marks the place."
  at_night = "The sun gives back 69.8°, but it's night here."
  expect tab.texts(css(".spell small")) == [seen, at_night, seen, at_night]
  expect [1, 2, 3, 4].map(row => tab.texts(css(".spell:nth-of-type({row}) button")).join(""))
    == ["Watch", "", "Watch", ""]
  expect tab.count(css(".plate .serpent")) == 2

  // The chart has the whole cycle, and the orbit has one year.
  wait(1s)
  expect tab.count(css(".spell-line")) == 4 and tab.count(css(".orrery .backward-arc")) == 2
}

test "a slight spell is said to give back under 0.1°" {
  tab = open_tab("/?days=0.5&tilt=0&stretch=0.193")
  expect tab.texts(css(".spell .when")) == ["Day 1, 11:47 to 12:13", "Day 1, 23:47 to 00:13"]
  expect tab.texts(css(".spell small")) == [
    "The sun gives back under 0.1°. A serpent marks the place.",
    "The sun gives back under 0.1°, but it's night here.",
  ]
  expect tab.texts(css(".spell button")) == ["Watch", "Go to 180° E"]
}
