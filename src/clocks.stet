// The guide's clock: its offset from UTC, and what it shows, at each real minute.
import tzdata
import zone
import ./clock_changes { Change, is_idle }
import ./time_text { parse_offset }
import ./times { Offset, SinceNoon, moment }

pub type ClockError = unknown_zone | zone_has_changes | changes_overlap | changes_nothing(Change)

pub fn ClockError.message(self) -> LogLine {
  match self {
    :unknown_zone => "--zone has to be a name like Europe/Helsinki or an offset like +02:00"
    :zone_has_changes => "--change needs a --zone that's an offset, like +03:00"
    :changes_overlap => "one --change is at a time that another repeats or skips"
    :changes_nothing(idle) => "--change {idle} changes nothing: the clock already has that offset"
  }
}

pub type WallClock { rules: zone.Zone, pub readonly name: Text }

// `name` is a zone of the tz database, or the offset before the earliest of `changes`.
pub fn WallClock.new(name: Str, changes: [Change] = []) -> WallClock {
  // No change is accepted that gives the clock the offset that it has until then.
  claim if succeeds and parse_offset(name) is some(start) {
    every change in changes { not is_idle(change, start, changes) }
  }

  if parse_offset(name) is some(first) {
    suffix = if changes.is_empty() { "" } else { " with changes" }
    WallClock { rules: rules_by_hand(first, changes), name: "UTC{name}{suffix}" }
  } else {
    WallClock { rules: named_rules(name, changes), name }
  }
}

fn named_rules(name: Str, changes: [Change]) -> zone.Zone {
  rules = tzdata.load(name) else fail ClockError.unknown_zone
  if not changes.is_empty() { fail ClockError.zone_has_changes }
  rules
}

fn rules_by_hand(first: Offset, changes: [Change]) -> zone.Zone {
  switches = clock_changes.in_order(first, changes)

  // An overlap is reported first, even if it comes after a change that changes nothing.
  if clock_changes.has_overlap(switches) { fail ClockError.changes_overlap }
  if switches.first_where(switch => switch.changes_nothing()) is some(idle) {
    fail ClockError.changes_nothing(idle.change)
  }

  steps = switches.map(switch => (moment(switch.minute()), zone_offset(switch.change.offset)))
  zone.Zone.from_changes(zone_offset(first), steps)
}

fn zone_offset(offset: Offset) -> zone.Offset { zone.Offset { seconds: offset * 60, name: "" } }

// The odd seconds of old local mean times are dropped.
pub fn WallClock.offset_at(self, minute: Int) -> Offset {
  claim result == offset_on(self, minute)

  seconds = @rules.offset_at(moment(minute)).seconds
  Offset.of(seconds.floor_div(60)) else panic("no zone is a whole day from UTC")
}

// Returns what the clock shows at `minute`, counted from noon on the day with this number.
pub fn WallClock.reading_at(self, day: Int, minute: Int) -> SinceNoon {
  times.local_minute(minute, @offset_at(minute)).since_noon_on(day)
}

// A time on the clock, and the offset that the clock has then.
pub data ShownTime { reading: SinceNoon, offset: Offset }

// The rest of this file states the rules for the claims, apart from the code that follows them.

// The zone's time at a real minute, in minutes after noon on the day with this number.
pub spec fn shown_at(clock: WallClock, day: Int, minute: Int) -> Int {
  ahead = clock.rules.offset_at(Moment.from_seconds(minute * 60)).seconds
  (minute * 60 + ahead).floor_div(60) - day * 1440 - 720
}

// A Moment only reaches 18,000 years from 1970. No night is near that, but a spec needs an answer.
pub spec fn offset_on(clock: WallClock, minute: Int) -> Int {
  if not (-576_460_752_304 <= minute * 60 <= 576_460_752_303) { return 0 }
  clock.rules.offset_at(Moment.from_seconds(minute * 60)).seconds.floor_div(60)
}
