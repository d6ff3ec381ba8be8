// The clock changes that the guide gives by hand, and how each follows on from the one before.
import time { Date }
import ./time_text { clock_time_text, offset_text, parse_clock_time, parse_offset }
import ./times { LocalMinute, Offset, SinceMidnight }

// When the clock reaches `time_of_day` on `date`, it's set to a new offset.
pub data Change { date: Date, time_of_day: SinceMidnight, offset: Offset }

pub fn Change.when_text(self) -> Text { "{@date}T{clock_time_text(@time_of_day)}" }

pub Change is Shown {
  fn text(self) -> Text { "{@when_text()}={offset_text(@offset)}" }
}

pub Change is FromText {
  misfit = "has to be like 2026-10-25T04:00=+02:00"

  fn read(text: Str) -> Change? {
    (when, some(offset)) = text.cut('=') else return none
    (date, some(time_of_day)) = when.cut('T') else return none
    Change {
      date: try Date.parse(date),
      time_of_day: try parse_clock_time(time_of_day),
      offset: try parse_offset(offset),
    }
  }
}

fn Change.due(self) -> LocalMinute { @time_of_day.on(@date) }

// A change, and the offset that the clock has until then.
pub data Switch { change: Change, old_offset: Offset }

// `first` is the offset before the earliest change.
pub fn in_order(first: Offset, changes: [Change]) -> List<Switch> {
  // Unless two changes are at the same time, the switches show up any that changes nothing.
  claim if every at in 1..result.size { result[at - 1].change.due() < result[at].change.due() } {
    every change in changes {
      if is_idle(change, first, changes) {
        any switch in result { switch.changes_nothing() }
      }
    }
  }

  sorted = changes.sorted_by(change => change.due())
  List.filled_by(sorted.size, at => Switch {
    change: sorted[at],
    old_offset: if at == 0 { first } else { sorted[at - 1].offset },
  })
}

// Returns the real minute at which the clock is set.
pub fn Switch.minute(self) -> Int { @change.due().real_minute(@old_offset) }

pub fn Switch.changes_nothing(self) -> Bool { @change.offset == @old_offset }

fn Switch.overlaps(self, previous: Switch) -> Bool {
  is_skipped = @minute() <= previous.minute()
  set_to = times.local_minute(@minute(), @change.offset)
  repeats_previous = min(@change.due(), set_to) <= previous.change.due()
  is_skipped or repeats_previous
}

// Whether any of these, which are in order, skips, repeats or lands on another's time.
pub fn has_overlap(switches: [Switch]) -> Bool {
  any at in 1..switches.size { switches[at].overlaps(switches[at - 1]) }
}

// The rest of this file states the rules for the claims, apart from the code that follows them.

// A change's offset is that of the latest change before it, or the starting one if there's none.
pub spec fn is_idle(change: Change, start: Offset, changes: [Change]) -> Bool {
  if every other in changes { other.due() >= change.due() } {
    change.offset == start
  } else {
    any previous in changes {
      previous.offset == change.offset
        and previous.due() < change.due()
        and every other in changes { not (previous.due() < other.due() < change.due()) }
    }
  }
}
