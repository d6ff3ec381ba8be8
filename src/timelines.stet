// Cuts the guide's clock into nights, and finds where it jumps during each.
import time { Date }
import ./clocks { WallClock, shown_at }
import ./times { SinceNoon, day_minutes, next_noon }

// The real minutes from one noon to the next. There are 1,440, unless the clock changes.
pub data Timeline {
  start: Int,
  // What the clock shows at `start` and at each minute after it.
  readings: List<SinceNoon>,
}

pub fn night_of(clock: WallClock, date: Date) -> Timeline {
  // A night runs from its date's noon to the next date's, and has the clock's time for each minute.
  claim is_first_noon(result.start, clock, date.day_number())
  claim is_first_noon(result.start + result.readings.size, clock, date.day_number() + 1)
  claim every at, reading in result.readings {
    Int(reading) == shown_at(clock, date.day_number(), result.start + at)
  }

  day = date.day_number()
  start = first_noon(clock, day)
  var readings = List<SinceNoon>()
  for minute in start..first_noon(clock, day + 1) { readings.push(clock.reading_at(day, minute)) }
  Timeline { start, readings }
}

// Returns the first minute at which the clock has reached noon on the day with this number.
fn first_noon(clock: WallClock, day: Int) -> Int {
  claim is_first_noon(result, clock, day)

  // No zone is a whole day ahead of UTC.
  var minute = times.noon_on(day).real_minute(0) - day_minutes
  while clock.reading_at(day, minute) < 0 { minute += 1 }
  minute
}

// Returns the first minute at which the clock shows `reading` or something later.
pub fn Timeline.minute_reaching(self, reading: SinceNoon) -> Int {
  @start + (@readings.find_where(shown => shown >= reading) else @readings.size)
}

// The clock reaches `from` and is set to `to`.
pub data Jump { from: SinceNoon, to: SinceNoon }

pub fn Timeline.jumps(self) -> List<Jump> {
  var jumps = List<Jump>(), expected = SinceNoon(0)
  for reading in @readings {
    if reading != expected { jumps.push(Jump { from: expected, to: reading }) }
    expected = reading + 1
  }

  if expected != next_noon { jumps.push(Jump { from: expected, to: next_noon }) }
  jumps
}

// The rest of this file states the rules for the claims, apart from the code that follows them.

// No zone is a whole day from UTC, so the clock can't have reached noon before the range here.
pub spec fn is_first_noon(minute: Int, clock: WallClock, day: Int) -> Bool {
  minute >= day * 1440 - 720
    and shown_at(clock, day, minute) >= 0
    and every earlier in day * 1440 - 720..minute { shown_at(clock, day, earlier) < 0 }
}
