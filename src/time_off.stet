// The guide's nights off. A night goes by the date of its evening.
import time { Date }

type Weekday = Int where 1 <= it <= 7

const weekday_names: [Str; 7] = ["Mon", "Tue", "Wed", "Thu", "Fri", "Sat", "Sun"]

// Both ends are included.
pub data DateRange { first: Date, last: Date } where first.day_number() <= last.day_number()

pub type TimeOff = weekly(Weekday) | dates(DateRange)

pub TimeOff is Shown {
  fn text(self) -> Text {
    match self {
      :weekly(weekday) => "{weekday_names[weekday - 1]}"
      :dates(range) if range.first == range.last => "{range.first}"
      :dates(range) => "{range.first}..{range.last}"
    }
  }
}

pub TimeOff is FromText {
  misfit =
    "has to be a weekday (Mon to Sun), a date, or a forward range like 2026-12-24..2026-12-26"

  fn read(text: Str) -> TimeOff? {
    if weekday_names.find(text) is some(at) { return :weekly(at + 1) }
    (from, to) = text.cut_text("..")
    first = try Date.parse(from)
    last = try Date.parse(to else from)
    if last.day_number() < first.day_number() { return none }
    :dates(DateRange { first, last })
  }
}

fn TimeOff.covers(self, date: Date) -> Bool {
  match self {
    :weekly(weekday) => date.weekday() == weekday
    :dates(range) => range.first.day_number() <= date.day_number() <= range.last.day_number()
  }
}

// Whether these are dates that include no night from `first` to `last`. A weekday is never outside.
pub fn TimeOff.is_outside(self, first: Date, last: Date) -> Bool {
  self is :dates(range)
    and (range.last.day_number() < first.day_number()
      or range.first.day_number() > last.day_number())
}

pub fn is_off(date: Date, off: [TimeOff]) -> Bool {
  claim result == is_named(date, off)

  off.any(when => when.covers(date))
}

// This states the rule for the claims, apart from the code that follows it.
pub spec fn is_named(date: Date, off: [TimeOff]) -> Bool {
  any when in off {
    (when is :weekly(weekday) and weekday == date.weekday())
      or (when is :dates(range)
        and range.first.day_number() <= date.day_number() <= range.last.day_number())
  }
}
