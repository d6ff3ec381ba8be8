// The inputs that the tests of several modules share.
import time { Date }
import ./clock_changes { Change }
import ./clocks { WallClock }
import ./season { Request }
import ./sky { Place }
import ./time_off { TimeOff }
import ./time_text { offset_text }
import ./times { Offset, SinceMidnight }
import ./tour_terms { Hours, Step, Terms, UsualStart }

// Up to a whole day, for tests with generated inputs.
pub type Minutes = Int where 0 <= it <= 1440

pub fn day(text: Str) -> Date { Date.parse(text) else panic("not a date") }
pub fn hours(text: Str) -> Hours { Hours.read(text) else panic("not hours") }
pub fn change(text: Str) -> Change { Change.read(text) else panic("not a change") }
pub fn usual_start(text: Str) -> UsualStart { UsualStart.read(text) else panic("not a time") }

pub fn nights_off(typed: Str) -> List<TimeOff> {
  typed.words().map(word => TimeOff.read(word) else panic("not time off"))
}

// Returns a clock that goes from `before` to `after` at this time, even if they're the same.
pub fn clock_through(
  before: Offset,
  date: Date,
  since_midnight: Minutes,
  after: Offset,
) -> WallClock {
  given = Change { date, time_of_day: SinceMidnight(since_midnight), offset: after }
  WallClock(offset_text(before), if after == before { [] } else { [given] })
}

pub fn inari(first: Str, last: Str) -> Request {
  Request {
    place: Place { latitude: 68.91, longitude: 27.03 },
    clock: WallClock("Europe/Helsinki") catch _ { panic("no such zone") },
    first: day(first),
    last: day(last),
    terms: Terms {
      hours: hours("18:00-02:00"),
      max_sun_height: -12.0,
      max_moonlight: 0.1,
      shortest: 60,
      longest: 180,
      step: Step { minutes: 1 },
    },
  }
}
