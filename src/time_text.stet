// Reads and writes times of day, offsets from UTC and lengths of time.
import ./times { Offset, SinceMidnight, SinceNoon }

// Reads HH:MM, from 00:00 to 24:00.
pub fn parse_clock_time(text: Str) -> SinceMidnight? {
  (hours, some(minutes)) = text.cut(':') else return none
  if hours.size != 2 or minutes.size != 2 { return none }
  hour = Int(try hours.parse_digits(10))
  minute = Int(try minutes.parse_digits(10))
  if minute < 60 { SinceMidnight.of(hour * 60 + minute) } else { none }
}

pub fn clock_time_text(time_of_day: SinceMidnight) -> Text { hours_and_minutes(Int(time_of_day)) }

fn hours_and_minutes(minutes: Int) -> Text {
  "{(minutes / 60).zero_pad(2)}:{(minutes % 60).zero_pad(2)}"
}

pub fn reading_text(reading: SinceNoon) -> Text { clock_time_text(reading.since_midnight()) }

pub fn parse_offset(text: Str) -> Offset? {
  if text.strip_prefix("-") is some(behind) { return Offset.of(-Int(try parse_clock_time(behind))) }

  Offset.of(Int(try parse_clock_time(try text.strip_prefix("+"))))
}

pub fn offset_text(offset: Offset) -> Text {
  (if offset < 0 { "-" } else { "+" }) + hours_and_minutes(offset.abs())
}

pub fn length_text(minutes: Int) -> Text {
  match (minutes / 60, minutes % 60) {
    (0, rest) => "{rest} min"
    (hours, 0) => "{hours} h"
    (hours, rest) => "{hours} h {rest} min"
  }
}
