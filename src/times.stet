// The ways in which this program counts time, and the conversions between them. All are in minutes.
// Times on the guide's clock have the types below. A real minute is a plain Int that's called
// `minute`, and counts from the start of 1970 in UTC.
import time { Date }

pub const day_minutes = 1440
const noon = 720

// A time of day as the guide types it, from 00:00 to 24:00.
pub type SinceMidnight = distinct Int where 0 <= it <= 1440

// What the clock shows during a night, counted from the noon that begins it. The code calls this a
// `reading`. It's negative if the clock has been set back to before that noon.
pub type SinceNoon = distinct Int

// A date and a time on the clock, counted from the start of 1970 on that clock.
pub type LocalMinute = distinct Int

// How many minutes the clock is ahead of UTC.
pub type Offset = Int where -day_minutes < it < day_minutes

// The noon that ends a night.
pub const next_noon = SinceNoon(day_minutes)

// A time before noon is on the morning after the night's date, and noon itself begins the night.
pub fn SinceMidnight.since_noon(self) -> SinceNoon {
  SinceNoon((Int(self) - noon).floor_mod(day_minutes))
}

pub fn SinceNoon.since_midnight(self) -> SinceMidnight {
  SinceMidnight((Int(self) + noon).floor_mod(day_minutes))
}

// Whether this is on the date after the night's own.
pub fn SinceNoon.is_next_day(self) -> Bool { Int(self) + noon >= day_minutes }

pub fn SinceMidnight.on(self, date: Date) -> LocalMinute {
  LocalMinute(date.day_number() * day_minutes + Int(self))
}

// In these two, `day` is a date's number, since the last night ends after the last Date.
pub fn noon_on(day: Int) -> LocalMinute { LocalMinute(day * day_minutes + noon) }

pub fn LocalMinute.since_noon_on(self, day: Int) -> SinceNoon {
  SinceNoon(Int(self - noon_on(day)))
}

pub fn local_minute(minute: Int, offset: Offset) -> LocalMinute { LocalMinute(minute + offset) }
pub fn LocalMinute.real_minute(self, offset: Offset) -> Int { Int(self) - offset }

pub fn moment(minute: Int) -> Moment { Moment.from_seconds(minute * 60) }
