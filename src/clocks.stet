// The guide's clock: its offset from UTC, and what it shows, at each real minute.
import time { Date }
import tzdata
import zone
import ./time_text { clock_time_text, offset_text, parse_clock_time, parse_offset }
import ./times { LocalMinute, Offset, SinceMidnight, SinceNoon, moment }

// When the clock reaches `time_of_day` on `date`, it's set to a new offset.
pub data Change { date: Date, time_of_day: SinceMidnight, offset: Offset }

pub fn Change.when_text(self) -> Text { "{@date}T{clock_time_text(@time_of_day)}" }

pub Change is Shown {
  fn text(self) -> Text { "{@when_text()}={offset_text(@offset)}" }
}

pub Change is FromText {
  misfit = "has to be like 2026-10-25T04:00=+02:00"

  fn read(text: Str) -> Change? {
    (when, some(offset)) = text.cut('=') else return none
    (date, some(time_of_day)) = when.cut('T') else return none
    Change {
      date: try Date.parse(date),
      time_of_day: try parse_clock_time(time_of_day),
      offset: try parse_offset(offset),
    }
  }
}

fn Change.due(self) -> LocalMinute { @time_of_day.on(@date) }

pub type ClockError = unknown_zone | zone_has_changes | changes_overlap | changes_nothing(Change)

pub fn ClockError.message(self) -> LogLine {
  match self {
    :unknown_zone => "--zone has to be a name like Europe/Helsinki or an offset like +02:00"
    :zone_has_changes => "--change needs a --zone that's an offset, like +03:00"
    :changes_overlap => "one --change is at a time that another repeats or skips"
    :changes_nothing(idle) => "--change {idle} changes nothing: the clock already has that offset"
  }
}

pub type WallClock { rules: zone.Zone, pub readonly name: Text }

fn zone_offset(offset: Offset) -> zone.Offset { zone.Offset { seconds: offset * 60, name: "" } }

// `name` is a zone of the tz database, or the offset before the earliest of `changes`.
pub fn WallClock.new(name: Str, changes: [Change] = []) -> WallClock {
  // No change is accepted that gives the clock the offset that it has until then.
  claim if succeeds and parse_offset(name) is some(start) {
    every change in changes { not is_idle(change, start, changes) }
  }

  first = parse_offset(name) else {
    rules = tzdata.load(name) else fail ClockError.unknown_zone
    if not changes.is_empty() { fail ClockError.zone_has_changes }
    return WallClock { rules, name }
  }

  var steps = List<(Moment, zone.Offset)>(), offset = first, first_idle: Change? = none
  var last_minute = Int.min_value(), last_due = LocalMinute(Int.min_value())
  in_order = changes.sorted_by(change => change.due())
  for at, change in in_order {
    invariant if at == 0 {
      offset == first
    } else {
      offset == in_order[at - 1].offset and last_due == in_order[at - 1].due()
    }

    invariant if first_idle is none {
      every i in 0..at { not is_idle(in_order[i], first, changes) }
    }

    invariant every i in 0..at {
      every j in 0..i { in_order[j].due() < in_order[i].due() }
    }

    minute = change.due().real_minute(offset)
    is_skipped = minute <= last_minute
    repeats_last = min(change.due(), times.local_minute(minute, change.offset)) <= last_due
    if is_skipped or repeats_last { fail ClockError.changes_overlap }
    if change.offset == offset and first_idle is none { first_idle = change }
    steps.push((moment(minute), zone_offset(change.offset)))
    offset = change.offset
    last_minute = minute
    last_due = change.due()
  }

  // This waits until the end, since an overlap is reported first even if it comes later.
  if first_idle is some(idle) { fail ClockError.changes_nothing(idle) }

  WallClock {
    rules: zone.Zone.from_changes(zone_offset(first), steps),
    name: "UTC{name}" + if changes.is_empty() { "" } else { " with changes" },
  }
}

// The odd seconds of old local mean times are dropped.
pub fn WallClock.offset_at(self, minute: Int) -> Offset {
  claim result == offset_on(self, minute)

  seconds = @rules.offset_at(moment(minute)).seconds
  Offset.of(seconds.floor_div(60)) else panic("no zone is a whole day from UTC")
}

// Returns what the clock shows at `minute`, counted from noon on the day with this number.
pub fn WallClock.reading_at(self, day: Int, minute: Int) -> SinceNoon {
  times.local_minute(minute, @offset_at(minute)).since_noon_on(day)
}

// A time on the clock, and the offset that the clock has then.
pub data ShownTime { reading: SinceNoon, offset: Offset }

// The rest of this file states the rules for the claims, apart from the code that follows them.

// The zone's time at a real minute, in minutes after noon on the day with this number.
pub spec fn shown_at(clock: WallClock, day: Int, minute: Int) -> Int {
  ahead = clock.rules.offset_at(Moment.from_seconds(minute * 60)).seconds
  (minute * 60 + ahead).floor_div(60) - day * 1440 - 720
}

// A Moment only reaches 18,000 years from 1970. No night is near that, but a spec needs an answer.
pub spec fn offset_on(clock: WallClock, minute: Int) -> Int {
  if not (-576_460_752_304 <= minute * 60 <= 576_460_752_303) { return 0 }
  clock.rules.offset_at(Moment.from_seconds(minute * 60)).seconds.floor_div(60)
}

// A change's offset is that of the latest change before it, or the starting one if there's none.
spec fn is_idle(change: Change, start: Offset, changes: [Change]) -> Bool {
  if every other in changes { other.due() >= change.due() } {
    change.offset == start
  } else {
    any previous in changes {
      previous.offset == change.offset
        and previous.due() < change.due()
        and every other in changes { not (previous.due() < other.due() < change.due()) }
    }
  }
}
