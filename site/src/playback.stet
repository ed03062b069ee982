// The moment that the page is showing, and how it moves on.
import ./minutes
import ./workshop

// By `hours` time runs as it really does. By `days` it leaps to the same time on each next day.
pub type Pace = paused | hours | days

pub var pace = if Window.matches_media("(prefers-reduced-motion: reduce)") {
  Pace.paused
} else {
  :hours
}

var whole_days = 0
var day_part = 0.25

pub live day = @whole_days % workshop.dial.world.cycle_days()
live reached = workshop.dial.instant_at(F64(@day) + @day_part)
pub live minute = minutes.clock_nearest(workshop.current, @reached)

// A clock that has stopped is on the whole minute that it reads, so the shadow agrees with the
// almanac.
pub live now = if @pace == :hours {
  @reached
} else {
  minutes.instant_of(workshop.current, @day * minutes.in_day(workshop.current) + @minute)
}

pub live sun = workshop.dial.sun(@now)
pub live fate = workshop.dial.fate(@now)

pub fn toggle(chosen: Pace) {
  @pace = if @pace == chosen { :paused } else { chosen }
}

pub fn go_to_day(chosen: Int) {
  @pace = :paused
  @whole_days = chosen
}

pub fn go_to_minute(chosen: Int) {
  @pace = :paused
  @day_part = F64(chosen) / F64(minutes.in_day(workshop.current))
}

// The minute is counted from day 1 at 00:00.
pub fn pause_at(chosen: Int) {
  go_to_day(minutes.day_of(workshop.current, chosen))
  go_to_minute(minutes.clock_of(workshop.current, chosen))
}

pub fn play_from(days: F64) {
  @pace = :hours
  move_to(days)
}

fn move_to(days: F64) {
  @whole_days = days.floor().to_int_clamped().floor_mod(workshop.dial.world.cycle_days())
  @day_part = days - days.floor()
}

task run_hours {
  run while @pace == :hours

  var last_frame = await Window.next_frame()
  loop {
    frame = await Window.next_frame()

    // A hidden tab gets no frames, so the gap is limited.
    seconds = min(frame - last_frame, 100.0) / 1000.0
    last_frame = frame

    // More happens in a slow world's day, so it gets longer. Nights are hurried through.
    seconds_per_day = 24.0 + 24.0 / workshop.dial.world.days_per_year()
    haste = if @fate is :dark { 6.0 } else { 1.0 }
    move_to(F64(@day) + @day_part + haste * seconds / seconds_per_day)
  }
}

task run_days {
  run while @pace == :days

  loop {
    await sleep((12s / workshop.dial.world.cycle_days()).clamp(16ms, 1s))
    @whole_days = @day + 1
  }
}
