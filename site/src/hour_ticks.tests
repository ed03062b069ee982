// The ticks that show the hours of a world with no seasons.
import test_tabs { BrowserTab, css, open_tab }
import ./design { Design }
import ./dial { Dial }
import ./engraving { Engraving }
import ./fixtures { on_sliders }
import ./labels
import ./point { Point, center }
import ./read_back { open_design, pin_foot, place_of, points, saved_plate }
import ./world { World }

with test_tabs

const simplest = "/?days=365&tilt=0&stretch=0&latitude=40&pin=110"
const dark_tick = `line.tick[stroke="#35220d"]`

// The north and south ends of an hour's tick.
fn tick_of(tab: BrowserTab, hour: Int) -> (Point, Point) {
  tick = css(".hour-{hour} {dark_tick}")
  [x1, y1, x2, y2] = ["x1", "y1", "x2", "y2"].filter_map(
    name => tab.attribute(tick, name)?.to_float()
  ) else panic("the tick has no place")
  (Point { x: x1, y: y1 }, Point { x: x2, y: y2 })
}

// Expects whole ticks on both sides of noon, so many millimeters north of the pin and across.
fn expect_ticks(tab: BrowserTab, north: F64, across: [F64]) {
  for from_noon, distance in across {
    for side in [-1, 1] {
      (top, bottom) = tick_of(tab, 12 + side * from_noon)
      expect top.x == bottom.x and top.x.is_near(F64(side) * distance, 0.5)
      expect (bottom.y - top.y).is_near(12.0, 1e-6)
      expect (pin_foot(tab).y - top.y - 6.0).is_near(north, 0.5)
    }
  }
}

fn explains_ticks(tab: BrowserTab) -> Bool { tab.has_text(css(".legend"), "tick") }

test "the simplest dial has a tick for each of its nine hours, even one with no numeral" {
  tab = open_tab(simplest)
  expect tab.count(css(".tick")) == 9 and explains_ticks(tab)
  expect_ticks(tab, 92.0, [0.0, 38.0, 83.0, 144.0, 249.0])
  expect not tab.texts(css(".numeral")).has("XIII")
}

test "the saved plate has the ticks" {
  expect saved_plate(open_tab(simplest)).split_text(`class="tick"`).list().size == 1 + 9
}

test "from 1° of tilt there are no ticks, and the legend doesn't speak of them" {
  tab = open_tab(simplest)
  (tilt, count) = each(("0.9", 9), ("1", 0))
  tab.type("Axial tilt", tilt)
  expect tab.count(css(".tick")) == count and explains_ticks(tab) == (count > 0)
}

test "Mercury has eleven ticks, and those of VII and XVII stop at the rim" {
  tab = open_tab("/")
  tab.click("Mercury")
  expect tab.count(css(".tick")) == 11
  expect_ticks(tab, 98.0, [0.0, 53.0, 113.0, 196.0, 340.0])
  for hour in [7, 17] {
    (top, bottom) = tick_of(tab, hour)
    expect top.distance_to(center).is_near(380.0, 1e-6) and bottom.distance_to(center) < 380.0
    expect 6.0 <= bottom.y - top.y < 12.0
  }
}

type TenthsOfADegree = Int where 0 <= it <= 9
type FewHours = Int where 6 <= it <= 16

test "under 1° of tilt, each hour that has a line has a tick on it, and no other hour does" (
  dial: Dial,
  hours: FewHours,
  tilt: TenthsOfADegree,
) {
  set_time_limit(10m)
  var design = on_sliders(Design { dial, hours })
  design.set(:tilt, F64(tilt) / 10.0)
  expect_tick_on_each_line(design)
}

test "on a crowded plate, an hour that loses its line loses its tick" {
  world = World { half_days: 730, tilt: 0.9, stretch: 0.3, perihelion: 100.0 }
  design = Design { dial: Dial { world, latitude: -40.0, pin_height: 40 }, hours: 96 }
  expect Engraving(design).hour_lines.any(line => line.detail == :left_out)
  expect_tick_on_each_line(design)
}

fn expect_tick_on_each_line(design: Design) {
  tab = open_design(design)
  expect tab.count(css(".tick")) == tab.count(css(".hour"))
  expect explains_ticks(tab) == (tab.count(css(".hour")) > 0)

  numerals = tab.texts(css(".numeral"))
  for hour in 1..=design.hours {
    if tab.count(css(".hour-{hour}")) == 0 { continue }

    (top, bottom) = tick_of(tab, hour)
    marks = ["climbing", "sinking"].flat_map(
      half => points(tab.attribute(css(".hour-{hour} .{half}"), "d"))
    )
    expect marks.any(
      mark => reaches_out_from(mark, top, -6.0) and reaches_out_from(mark, bottom, 6.0)
    )

    // A numeral stands 15 mm from its mark, or up to 45 mm if it's in the ring.
    at = numerals.find(labels.roman(hour)) else continue
    place = place_of(tab.attribute(css(".numeral:nth-of-type({at + 1})"), "transform"))
    expect place.distance_to_segment(top, bottom)
      < if place.distance_to(center) > 400.0 { 45.01 } else { 15.01 }
  }
}

// Whether the end is so far south of the mark, or short of that and on the rim. The page gives a
// mark to a hundredth of a millimeter.
fn reaches_out_from(mark: Point, end: Point, south: F64) -> Bool {
  full = Point { x: mark.x, y: mark.y + south }
  end.distance_to(center) < 380.0 + 1e-6
    and (end.distance_to(full) < 0.01
      or (end.distance_to(center) > 380.0 - 1e-6 and end.distance_to_segment(mark, full) < 0.01))
}
