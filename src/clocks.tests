import ./samples { Minutes, change, clock_through, day }
import ./time_text { offset_text }
import ./timelines { night_of }
import ./times { SinceMidnight }

test "changes given by hand, in any order, match the named zone" {
  changes = [change("2027-03-28T03:00=+03:00"), change("2026-10-25T04:00=+02:00")]
  date = day(each("2026-10-23", "2026-10-24", "2026-10-25", "2027-03-27", "2027-03-28"))
  expect night_of(WallClock("+03:00", changes), date)
    == night_of(WallClock("Europe/Helsinki"), date)
}

test "clocks that make no sense are refused" {
  spring = change("2027-03-28T03:00=+03:00")
  expect WallClock(each("Lapland", "", "+2", "02:00", "+24:00", "+02:60")) fails :unknown_zone
  expect WallClock("Europe/Helsinki", [spring]) fails :zone_has_changes
  expect WallClock("+02:00", [spring, change("2027-03-28T03:30=+02:00")]) fails :changes_overlap
  expect WallClock("+02:00", [spring, change("2027-03-28T04:00=+02:00")]) fails :changes_overlap
  expect WallClock("+04:00", [spring, spring]) fails :changes_overlap
}

test "a change by hand happens at the minute that's given, from the old offset to the new" (
  before: Offset,
  after: Offset,
  minutes: Minutes,
) {
  clock = clock_through(before, day("1970-01-01"), minutes, after)
  changes_at = minutes - before
  expect [-9999, -1, 0, 9999].map(later => clock.offset_at(changes_at + later))
    == [before, before, after, after]
}

test "a change at a time that another repeats is refused" {
  changes = [change("2026-10-25T04:00=+02:00"), change("2026-10-25T03:30=+03:00")]
  expect WallClock("+03:00", changes) fails :changes_overlap
}

// There are few times and offsets, so that changes often meet.
type Tick = Int where 0 <= it <= 12
type Lead = Int where -2 <= it <= 2
type Resets = List<(Tick, Lead)> where it.size <= 4

// A clock's offset at each minute, and the changes that left it as it was, in the order it met
// them.
data Run { offsets: List<Int>, idle: List<Change> }

// Runs a clock from minute -10 to 20. Returns none if a change is passed over, or if one takes the
// clock to another's time.
fn run_clock(first: Offset, changes: [Change]) -> Run? {
  var offset = first, run = Run { offsets: [], idle: [] }, made = List<Int>()
  for minute in -10..20 {
    reached = minute + offset
    if not made.has(reached)
        and changes.first_where(due => Int(due.time_of_day) == reached) is some(due) {
      offset = due.offset
      made.push(reached)
      if minute + offset == reached { run.idle.push(due) }
    }

    shown = minute + offset
    if made.last() != shown and changes.any(other => Int(other.time_of_day) == shown) {
      return none
    }

    run.offsets.push(offset)
  }

  if made == changes.map(given => Int(given.time_of_day)).sorted() { run } else { none }
}

fn refusal(name: Str, changes: [Change]) -> Text {
  _ = WallClock(name, changes) catch e { return e.message().unquoted() }
  "accepted"
}

test "several changes each move the clock, or are refused if they overlap or one changes nothing" (
  first: Lead,
  resets: Resets,
) {
  name = offset_text(first)
  changes = resets.map(((tick, offset)) => Change {
    date: day("1970-01-01"),
    time_of_day: SinceMidnight(tick),
    offset,
  })

  run = run_clock(first, changes) else {
    expect WallClock(name, changes) fails :changes_overlap
    return
  }

  if run.idle.first() is some(earliest) {
    expect refusal(name, changes).contains("\"{earliest}\" changes nothing")
  }

  // The rest are accepted and followed, and the clock jumps once for each.
  moving = changes.filter(given => not run.idle.has(given))
  clock = WallClock(name, moving)
  for at, offset in run.offsets { expect clock.offset_at(at - 10) == offset }
  expect night_of(clock, day("1969-12-31")).jumps().size == moving.size
}
