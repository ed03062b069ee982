// Helpers for the tests that open the page and read it back.
import test_tabs { BrowserTab, css, open_tab, wait }
import ./curve { Segment }
import ./design { Design, Setting }
import ./point { Point }

pub fn open_design(design: Design) -> BrowserTab {
  open_tab("/?{Setting.all.map(setting => "{setting.name}={design.get(setting)}").join("&")}")
}

// Pauses at this minute of day 1, and gives the almanac its second.
pub fn open_paused(
  address: Str,
  preset: Str? = none,
  window: (Int, Int)? = none,
  minute: Int = 0,
) -> BrowserTab {
  tab = open_tab(address)
  if window is some((width, height)) { tab.resize(width, height) }
  if preset is some(name) { tab.click(name) }
  tab.type("Clock", "{minute}")
  wait(1s)
  tab
}

// The Clock and Day sliders, as they're read out.
pub fn moment(tab: BrowserTab) -> Text {
  readings = tab.texts(css(".time-bar .reading"))
  "day {readings[1].cut(' ').0} at {readings[0]}"
}

// Where the moving shadow's tip is once the Clock is set to this minute, if it's on the plate.
pub fn tip_at(tab: BrowserTab, minute: Int) -> Point? {
  tab.type("Clock", "{minute}")
  if tab.count(css(".tip")) == 0 { return none }

  [x, y] = ["cx", "cy"].filter_map(name => tab.attribute(css(".tip"), name)?.to_float())
    else panic("the tip has no place")
  Point { x, y }
}

pub const pale_numerals = `.numeral[fill="#96621f"][font-style="italic"]`
pub const dark_numerals = `.numeral[fill="#35220d"][font-style="normal"]`

// Each stroke of the pen, as its points.
pub fn strokes(path: Text?) -> List<List<Point>> {
  text = path else panic("the path has no data")
  if not (text.is_empty() or text.starts_with("M")) { panic("a browser wouldn't draw this path") }
  text.split('M').list()[1..].map(stroke => stroke.split('L').list().map(read_point))
}

pub fn points(path: Text?) -> List<Point> { strokes(path).flat_map(stroke => stroke) }

fn read_point(pair: Str) -> Point {
  [x, y] = pair.split(',').list().filter_map(number => number.to_float()) else panic("not a point")
  Point { x, y }
}

// Reads a transform that begins with "translate(x y)".
pub fn place_of(transform: Text?) -> Point {
  text = transform?.strip_prefix("translate(") else panic("it isn't a translation")
  read_point(text.cut(')').0.replace(" ", ","))
}

// Expects that the path has one straight line for each cut, and no others.
pub fn expect_drawn(tab: BrowserTab, selector: Str, cuts: [Segment]) {
  lines = strokes(tab.attribute(css(selector), "d"))
    .flat_map(stroke => List.filled_by(stroke.size - 1, at => (stroke[at], stroke[at + 1])))
  expect "{selector} has {lines.size} lines" == "{selector} has {cuts.size} lines"
  for at, (from, to) in lines {
    expect from.distance_to(cuts[at].from.point) < 0.01 and to.distance_to(cuts[at].to.point) < 0.01
  }
}

pub fn pin_foot(tab: BrowserTab) -> Point {
  Point { x: 0.0, y: tab.attribute(css(".marks + circle"), "cy")?.to_float() else panic("no pin") }
}

// Expects that a click on "Save as SVG" saves just one file, and returns what's in it.
pub fn saved_plate(tab: BrowserTab) -> Text {
  earlier = tab.downloads().size
  tab.click("Save as SVG")
  [file] = tab.downloads()[earlier..] else panic("there should be one more file")
  expect file.name == "sundial.svg"
  file.body.utf8_lossy()
}
