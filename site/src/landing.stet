// Whether a dial's own shadow ever lands on the plate. The plate's samples can't say, since a graze
// of the rim may fall between two of them.
import ./design { Design }
import ./runs { shown }

// Why the shadow has left no line.
pub type Miss = only_grazes | never_lands

pub spec fn lands_at_some_minute(design: Design) -> Bool {
  any minute in 0..design.minutes_in_cycle() { shown(design, minute) == :on_plate }
}
