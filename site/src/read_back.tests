// Helpers for the tests that open a design and read its drawing back.
import test_tabs { BrowserTab, css, open_tab }
import ./curve { Segment }
import ./design { Design, Setting }
import ./point { Point }

pub fn open_design(design: Design) -> BrowserTab {
  open_tab("/?{Setting.all.map(setting => "{setting.name}={design.get(setting)}").join("&")}")
}

pub const pale_numerals = `.numeral[fill="#96621f"][font-style="italic"]`
pub const dark_numerals = `.numeral[fill="#35220d"][font-style="normal"]`

// Each stroke of the pen, as its points.
pub fn strokes(path: Text?) -> List<List<Point>> {
  text = path else panic("the path has no data")
  if not (text.is_empty() or text.starts_with("M")) { panic("a browser wouldn't draw this path") }
  text.split('M').list()[1..].map(stroke => stroke.split('L').list().map(read_point))
}

fn read_point(pair: Str) -> Point {
  [x, y] = pair.split(',').list().filter_map(number => number.to_float()) else panic("not a point")
  Point { x, y }
}

// Reads a transform that begins with "translate(x y)".
pub fn place_of(transform: Text?) -> Point {
  text = transform?.strip_prefix("translate(") else panic("it isn't a translation")
  read_point(text.cut(')').0.replace(" ", ","))
}

// Expects that the path has one straight line for each cut, and no others.
pub fn expect_drawn(tab: BrowserTab, selector: Str, cuts: [Segment]) {
  lines = strokes(tab.attribute(css(selector), "d"))
    .flat_map(stroke => List.filled_by(stroke.size - 1, at => (stroke[at], stroke[at + 1])))
  expect "{selector} has {lines.size} lines" == "{selector} has {cuts.size} lines"
  for at, (from, to) in lines {
    expect from.distance_to(cuts[at].from.point) < 0.01 and to.distance_to(cuts[at].to.point) < 0.01
  }
}

pub fn pin_foot(tab: BrowserTab) -> Point {
  Point { x: 0.0, y: tab.attribute(css(".marks + circle"), "cy")?.to_float() else panic("no pin") }
}

pub fn saved_plate(tab: BrowserTab) -> Text {
  tab.click("Save as SVG")
  (tab.downloads().last() else panic("nothing was saved")).body.utf8_lossy()
}
