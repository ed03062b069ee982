// Decides which hours keep their labels and their lines, when there isn't room for them all.
import ./point { Point }

// Two lines can't be told apart if they're this close at both ends, and at every mark between.
pub const line_gap = 14.0

// The room that a label takes up.
pub data Frame { left: F64, top: F64, right: F64, bottom: F64 }

pub fn Frame.around(middle: Point, width: F64, height: F64) -> Frame {
  Frame {
    left: middle.x - width / 2.0,
    top: middle.y - height / 2.0,
    right: middle.x + width / 2.0,
    bottom: middle.y + height / 2.0,
  }
}

pub fn Frame.overlaps(self, other: Frame) -> Bool {
  // The claims about labels rest on this one, since they call this function.
  claim every point: Point { result or not (@surrounds(point) and other.surrounds(point)) }

  @left < other.right and other.left < @right and @top < other.bottom and other.top < @bottom
}

spec fn Frame.surrounds(self, point: Point) -> Bool {
  @left < point.x < @right and @top < point.y < @bottom
}

// An hour's root is its mark that's nearest the pin, and its tip is the farthest.
pub data Candidate { root: Point, tip: Point, cuts: List<(Point, Point)>, label: Frame }

pub type Detail = labeled | line_only | left_out

fn Candidate.runs_beside(self, other: Candidate) -> Bool {
  @root.distance_to(other.root) < line_gap
    and @tip.distance_to(other.tip) < line_gap
    and @cuts.all(((from, to)) => other.passes_near(from) and other.passes_near(to))
}

fn Candidate.passes_near(self, point: Point) -> Bool {
  @cuts.any(((from, to)) => point.distance_to_segment(from, to) < line_gap)
}

// The hours come most important first, and each gives way only to those before it.
pub fn thin(hours: [Candidate]) -> List<Detail> {
  claim result.size == hours.size

  // An hour loses its label just when a label that stays is in its way.
  claim every at in 0..hours.size {
    (result[at] != :labeled) == is_label_crowded(hours, result, at)
  }

  // It loses its line just when its label is crowded out, and a line that stays runs beside it too.
  claim every at in 0..hours.size {
    (result[at] == :left_out)
      == (is_label_crowded(hours, result, at) and is_line_crowded(hours, result, at))
  }

  // No label is printed over another, and a plate with any hours has one that can be read.
  claim every a in 0..hours.size {
    every b in 0..hours.size {
      if a != b and result[a] == :labeled and result[b] == :labeled {
        not hours[a].label.overlaps(hours[b].label)
      }
    }
  }

  claim hours.is_empty() or result[0] == :labeled

  var details = List<Detail>()
  for done in 0..hours.size {
    invariant every at in 0..done {
      (details[at] != :labeled) == is_label_crowded(hours, details, at)
    }

    details.push(next_detail(hours, details))
  }

  details
}

// `settled` has the details of the first few of `hours`.
fn next_detail(hours: [Candidate], settled: [Detail]) -> Detail {
  require settled.size < hours.size
  claim (result != :labeled) == is_label_crowded(hours, settled, settled.size)
  claim (result == :left_out)
    == (result != :labeled and is_line_crowded(hours, settled, settled.size))

  hour = hours[settled.size]
  var has_label_room = true, has_line_room = true
  for at, detail in settled {
    if detail == :labeled and hour.label.overlaps(hours[at].label) { has_label_room = false }
    if detail != :left_out and hour.runs_beside(hours[at]) { has_line_room = false }
  }

  if has_label_room { :labeled } else if has_line_room { :line_only } else { :left_out }
}

spec fn is_label_crowded(hours: [Candidate], details: [Detail], at: Int) -> Bool {
  any earlier in 0..at {
    details[earlier] == :labeled and hours[at].label.overlaps(hours[earlier].label)
  }
}

spec fn is_line_crowded(hours: [Candidate], details: [Detail], at: Int) -> Bool {
  any earlier in 0..at {
    details[earlier] != :left_out and hours[at].runs_beside(hours[earlier])
  }
}
