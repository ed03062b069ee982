// Sorts every minute of a dial's cycle into runs of the same light.
import ./design { Design, Light, light_of }
import ./leaps { leap }

// The minutes from `start` up to `end`, which is left out.
pub data Run { start: Int, end: Int, light: Light }

pub fn survey(design: Design) -> List<Run> {
  total = design.minutes_in_cycle()
  var runs = List<Run>(), minute = 0
  while minute < total {
    sun = design.sun_at(minute)
    light = light_of(design.dial.fate_under(sun))
    end = min(minute + leap(design, sun), total)
    if runs.last()?.light == light {
      runs[runs.size - 1].end = end
    } else {
      runs.push(Run { start: minute, end, light })
    }

    minute = end
  }

  runs
}
