// The one day that a dial's owner has had engraved.
import ./curve { Curve }
import ./design { Design }
import ./minutes
import ./tracing

// A day as the Day slider numbers it. The longest cycle is two years of 999½ days.
pub type DayNumber = Int where 1 <= it <= 1999

// `day` is the one that's engraved, which is on this design's Day slider.
pub data Anniversary { day: Int, curve: Curve }

pub fn read_day(text: Str) -> DayNumber? { DayNumber.of(try text.bytes.parse_digits(10)) }

// If the Day slider has too few days, they're counted round from day 1 again.
pub fn Anniversary.new(design: Design, chosen: DayNumber) -> Anniversary {
  spec days = design.dial.world.cycle_days()
  claim 1 <= result.day <= days and (chosen - result.day) % days == 0
  claim if chosen <= days { result.day == chosen }
  claim result.is_traced_on(design)

  index = (chosen - 1) % design.dial.world.cycle_days()
  Anniversary { day: index + 1, curve: tracing.through_day(design, index) }
}

// Whether the curve is this dial's own shadow, and has every minute from the day's 00:00 to the
// next midnight.
pub spec fn Anniversary.is_traced_on(self, design: Design) -> Bool {
  @curve.is_cast_by(design.dial)
    and not @curve.is_loop
    and (any sample in @curve.samples {
      sample.instant == minutes.midnight_after(design, @day - 1)
    })
    and every minute in (@day - 1) * minutes.in_day(design)..@day * minutes.in_day(design) {
      any sample in @curve.samples { sample.instant == minutes.instant_of(design, minute) }
    }
}
