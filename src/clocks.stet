// The guide's clock, and the real minutes that make up each night on it.
import time { Date }
import tzdata
import zone
import ./time_text { clock_time_text, offset_text, parse_clock_time, parse_offset }
import ./times { LocalMinute, Offset, SinceMidnight, SinceNoon, day_minutes, moment, next_noon }

// When the clock reaches `time_of_day` on `date`, it's set to a new offset.
pub data Change { date: Date, time_of_day: SinceMidnight, offset: Offset }

pub fn Change.when_text(self) -> Text { "{@date}T{clock_time_text(@time_of_day)}" }

pub Change is Shown {
  fn text(self) -> Text { "{@when_text()}={offset_text(@offset)}" }
}

pub Change is FromText {
  misfit = "has to be like 2026-10-25T04:00=+02:00"

  fn read(text: Str) -> Change? {
    (when, some(offset)) = text.cut('=') else return none
    (date, some(time_of_day)) = when.cut('T') else return none
    Change {
      date: try Date.parse(date),
      time_of_day: try parse_clock_time(time_of_day),
      offset: try parse_offset(offset),
    }
  }
}

fn Change.due(self) -> LocalMinute { @time_of_day.on(@date) }

pub type ClockError = unknown_zone | zone_has_changes | changes_overlap | changes_nothing(Change)

pub fn ClockError.message(self) -> LogLine {
  match self {
    :unknown_zone => "--zone has to be a name like Europe/Helsinki or an offset like +02:00"
    :zone_has_changes => "--change needs a --zone that's an offset, like +03:00"
    :changes_overlap => "one --change is at a time that another repeats or skips"
    :changes_nothing(idle) => "--change {idle} changes nothing: the clock already has that offset"
  }
}

pub type WallClock { rules: zone.Zone, pub readonly name: Text }

fn zone_offset(offset: Offset) -> zone.Offset { zone.Offset { seconds: offset * 60, name: "" } }

// `name` is a zone of the tz database, or the offset before the earliest of `changes`.
pub fn WallClock.new(name: Str, changes: [Change] = []) -> WallClock {
  // No change is accepted that gives the clock the offset that it has until then.
  claim if succeeds and parse_offset(name) is some(start) {
    every change in changes { not is_idle(change, start, changes) }
  }

  first = parse_offset(name) else {
    rules = tzdata.load(name) else fail ClockError.unknown_zone
    if not changes.is_empty() { fail ClockError.zone_has_changes }
    return WallClock { rules, name }
  }

  var steps = List<(Moment, zone.Offset)>(), offset = first, first_idle: Change? = none
  var last_minute = Int.min_value(), last_due = LocalMinute(Int.min_value())
  in_order = changes.sorted_by(change => change.due())
  for at, change in in_order {
    invariant if at == 0 {
      offset == first
    } else {
      offset == in_order[at - 1].offset and last_due == in_order[at - 1].due()
    }

    invariant if first_idle is none {
      every i in 0..at { not is_idle(in_order[i], first, changes) }
    }

    invariant every i in 0..at {
      every j in 0..i { in_order[j].due() < in_order[i].due() }
    }

    minute = change.due().real_minute(offset)
    is_skipped = minute <= last_minute
    repeats_last = min(change.due(), times.local_minute(minute, change.offset)) <= last_due
    if is_skipped or repeats_last { fail ClockError.changes_overlap }
    if change.offset == offset and first_idle is none { first_idle = change }
    steps.push((moment(minute), zone_offset(change.offset)))
    offset = change.offset
    last_minute = minute
    last_due = change.due()
  }

  // This waits until the end, since an overlap is reported first even if it comes later.
  if first_idle is some(idle) { fail ClockError.changes_nothing(idle) }

  WallClock {
    rules: zone.Zone.from_changes(zone_offset(first), steps),
    name: "UTC{name}" + if changes.is_empty() { "" } else { " with changes" },
  }
}

// The odd seconds of old local mean times are dropped.
pub fn WallClock.offset_at(self, minute: Int) -> Offset {
  claim result == offset_on(self, minute)

  seconds = @rules.offset_at(moment(minute)).seconds
  Offset.of(seconds.floor_div(60)) else panic("no zone is a whole day from UTC")
}

// Returns what the clock shows at `minute`, counted from noon on the day with this number.
fn WallClock.reading_at(self, day: Int, minute: Int) -> SinceNoon {
  times.local_minute(minute, @offset_at(minute)).since_noon_on(day)
}

// Returns the first minute at which the clock has reached noon on the day with this number.
fn WallClock.first_noon(self, day: Int) -> Int {
  claim is_first_noon(result, self, day)

  // No zone is a whole day ahead of UTC.
  var minute = times.noon_on(day).real_minute(0) - day_minutes
  while @reading_at(day, minute) < 0 { minute += 1 }
  minute
}

// The real minutes from one noon to the next. There are 1,440, unless the clock changes.
pub data Timeline {
  start: Int,
  // What the clock shows at `start` and at each minute after it.
  readings: List<SinceNoon>,
}

pub fn WallClock.night_of(self, date: Date) -> Timeline {
  // A night runs from its date's noon to the next date's, and has the clock's time for each minute.
  claim is_first_noon(result.start, self, date.day_number())
  claim is_first_noon(result.start + result.readings.size, self, date.day_number() + 1)
  claim every at, reading in result.readings {
    Int(reading) == shown_at(self, date.day_number(), result.start + at)
  }

  day = date.day_number()
  start = @first_noon(day)
  var readings = List<SinceNoon>()
  for minute in start..@first_noon(day + 1) { readings.push(@reading_at(day, minute)) }
  Timeline { start, readings }
}

// Returns the first minute at which the clock shows `reading` or something later.
pub fn Timeline.minute_reaching(self, reading: SinceNoon) -> Int {
  @start + (@readings.find_where(shown => shown >= reading) else @readings.size)
}

// A time on the clock, and the offset that the clock has then.
pub data ShownTime { reading: SinceNoon, offset: Offset }

// The clock reaches `from` and is set to `to`.
pub data Jump { from: SinceNoon, to: SinceNoon }

pub fn Timeline.jumps(self) -> List<Jump> {
  var jumps = List<Jump>(), expected = SinceNoon(0)
  for reading in @readings {
    if reading != expected { jumps.push(Jump { from: expected, to: reading }) }
    expected = reading + 1
  }

  if expected != next_noon { jumps.push(Jump { from: expected, to: next_noon }) }
  jumps
}

// A clock that's set back passes through some times twice, and through the others only once.
pub type Pass = only | first | second

// Returns the pass that each real minute from `start` up to `end` is on. This goes by the clock and
// not by one night's jumps, since the time before noon can be repeated in the next night.
pub fn WallClock.passes(self, start: Int, end: Int) -> List<Pass> {
  claim result.size == end - start
  claim every at, pass in result { is_on_pass(pass, self, start + at) }

  // Two minutes that show the same time are less than two days apart.
  offsets = @offsets_between(start - 2 * day_minutes, end + 2 * day_minutes)
  List.filled_by(end - start, at => @pass_at(start + at, offsets))
}

fn WallClock.offsets_between(self, start: Int, end: Int) -> List<Offset> {
  claim every minute in start..end {
    any offset in result { offset == offset_on(self, minute) }
  }

  var offsets = List<Offset>()
  for minute in start..end { offsets.push_unique(@offset_at(minute)) }
  offsets
}

fn WallClock.pass_at(self, minute: Int, offsets: [Offset]) -> Pass {
  proved require every near in minute - 2880..minute + 2880 {
    any offset in offsets { offset == offset_on(self, near) }
  }

  claim is_on_pass(result, self, minute)

  own = @offset_at(minute)
  if offsets.any(other => other > own and @offset_at(minute + own - other) == other) {
    :second
  } else if offsets.any(other => other < own and @offset_at(minute + own - other) == other) {
    :first
  } else {
    :only
  }
}

// The rest of this file states the rules for the claims, apart from the code that follows them.

// The zone's time at a real minute, in minutes after noon on the day with this number.
pub spec fn shown_at(clock: WallClock, day: Int, minute: Int) -> Int {
  ahead = clock.rules.offset_at(Moment.from_seconds(minute * 60)).seconds
  (minute * 60 + ahead).floor_div(60) - day * 1440 - 720
}

// No zone is a whole day from UTC, so the clock can't have reached noon before the range here.
pub spec fn is_first_noon(minute: Int, clock: WallClock, day: Int) -> Bool {
  minute >= day * 1440 - 720
    and shown_at(clock, day, minute) >= 0
    and every earlier in day * 1440 - 720..minute { shown_at(clock, day, earlier) < 0 }
}

// A Moment only reaches 18,000 years from 1970. No night is near that, but a spec needs an answer.
spec fn offset_on(clock: WallClock, minute: Int) -> Int {
  if not (-576_460_752_304 <= minute * 60 <= 576_460_752_303) { return 0 }
  clock.rules.offset_at(Moment.from_seconds(minute * 60)).seconds.floor_div(60)
}

// No zone is a whole day from UTC, so no minute beyond these ranges can show the same time.
pub spec fn is_on_pass(pass: Pass, clock: WallClock, minute: Int) -> Bool {
  shown = minute + offset_on(clock, minute)
  was_shown = any earlier in minute - 2880..minute { earlier + offset_on(clock, earlier) == shown }
  is_shown_again = any later in minute + 1..minute + 2880 {
    later + offset_on(clock, later) == shown
  }

  match pass {
    :only => not was_shown and not is_shown_again
    :first => not was_shown and is_shown_again
    :second => was_shown
  }
}

// A change's offset is that of the latest change before it, or the starting one if there's none.
spec fn is_idle(change: Change, start: Offset, changes: [Change]) -> Bool {
  if every other in changes { other.due() >= change.due() } {
    change.offset == start
  } else {
    any previous in changes {
      previous.offset == change.offset
        and previous.due() < change.due()
        and every other in changes { not (previous.due() < other.due() < change.due()) }
    }
  }
}
