// What the guide asks of a tour: the working hours, the step, the usual start and the limits.
import time
import ./time_text { clock_time_text, parse_clock_time, reading_text }
import ./times { SinceMidnight, SinceNoon, day_minutes, next_noon }

// Midnight is 00:00 here, even if it was typed as 24:00.
type ClockTime = SinceMidnight where Int(it) < day_minutes

// The guide's working hours. If the two are equal, that's the whole day.
pub data Hours { start: ClockTime, end: ClockTime }

pub Hours is Shown {
  fn text(self) -> Text { "{clock_time_text(@start)}-{clock_time_text(@end)}" }
}

pub Hours is FromText {
  misfit = "has to be like 18:00-02:00"

  fn read(text: Str) -> Hours? {
    (start, some(end)) = text.cut('-') else return none
    Hours {
      start: (try parse_clock_time(start)) % day_minutes,
      end: (try parse_clock_time(end)) % day_minutes,
    }
  }
}

// Whether the guide works in the minute that begins at `reading`. A clock that's set back can
// show a time from before the night's noon, which has no place in its column.
pub fn Hours.covers(self, reading: SinceNoon) -> Bool {
  if not (0 <= reading < next_noon) { return false }
  since_start = Int(reading - @start.since_noon()).floor_mod(day_minutes)
  since_start <= (Int(@end) - Int(@start) - 1).floor_mod(day_minutes)
}

// A length in minutes.
pub type Length = Int where it >= 1

// A tour starts and ends when the clock's minutes past the hour are a multiple of this.
pub data Step { minutes: Length } where 60 % minutes == 0

pub Step is Shown {
  fn text(self) -> Text { "{@minutes}m" }
}

pub Step is FromText {
  misfit = "has to be whole minutes that divide an hour, like 15m"

  fn read(text: Str) -> Step? {
    length = try time.parse_duration(text)
    minutes = try Length.of(length / 1m)
    if length == 1m * minutes and 60 % minutes == 0 { Step { minutes } } else { none }
  }
}

// A reading counts from noon, which is on every step.
pub fn Step.lands_on(self, reading: SinceNoon) -> Bool { reading % @minutes == 0 }

// When the guide likes tours to start.
pub data UsualStart { reading: SinceNoon } where 0 <= reading < next_noon

pub UsualStart is Shown {
  fn text(self) -> Text { reading_text(@reading) }
}

pub UsualStart is FromText {
  misfit = "has to be a time like 21:00"

  fn read(text: Str) -> UsualStart? {
    UsualStart { reading: (try parse_clock_time(text)).since_noon() }
  }
}

// What a window has to meet.
pub data Terms {
  hours: Hours,
  max_sun_height: F64,
  max_moonlight: F64,
  shortest: Length,
  longest: Length,
  step: Step,
} where shortest <= longest

// The rest of this file states the rules for the claims, apart from the code that follows them.

pub spec fn is_at_work(hours: Hours, reading: SinceNoon) -> Bool {
  shown = if reading < 720 { Int(reading) + 720 } else { Int(reading) - 720 }
  (start, end) = (Int(hours.start), Int(hours.end))
  0 <= reading < 1440
    and if start < end { start <= shown < end } else { shown >= start or shown < end }
}

// This takes a plain Int, which has no limit in a spec, so that a claim can add to a reading.
pub spec fn is_on_step(step: Step, since_noon: Int) -> Bool {
  past_the_hour = since_noon.floor_mod(60)
  past_the_hour % step.minutes == 0
}
