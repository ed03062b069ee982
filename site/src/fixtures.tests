// Worlds and designs for several files' tests.
import ./design { Design, Setting }
import ./world { HalfDays, World }

// With no tilt and a round orbit, the sun keeps to the equator and to the clock.
pub const plain = World { half_days: 730, tilt: 0.0, stretch: 0.0, perihelion: 0.0 }

// The lengths of a slow world's year. A test takes the longest range that it has time for.
pub type HalfDaysUpTo4 = Int where 1 <= it <= 4
pub type HalfDaysUpTo8 = Int where 1 <= it <= 8
pub type HalfDaysUpTo12 = Int where 1 <= it <= 12
pub type HalfDaysUpTo16 = Int where 1 <= it <= 16
pub type HalfDaysUpTo24 = Int where 1 <= it <= 24
pub type HalfDaysUpTo40 = Int where 1 <= it <= 40

// The nearest design that the sliders can make, which is the one that the page will show.
pub fn on_sliders(wanted: Design) -> Design {
  var design = wanted
  for setting in Setting.all { design.set(setting, wanted.get(setting)) }

  design
}

pub fn slow_design(wanted: Design, half_days: HalfDays) -> Design {
  var design = on_sliders(wanted)
  design.dial.world.half_days = half_days
  design
}
