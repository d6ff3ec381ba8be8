// Tells apart the first and second times that the clock shows a time, when it's set back.
import ./clocks { WallClock, offset_on }
import ./times { Offset, day_minutes }

// A clock that's set back passes through some times twice, and through the others only once.
pub type Pass = only | first | second

// Returns the pass that each real minute from `start` up to `end` is on. This goes by the clock and
// not by one night's jumps, since the time before noon can be repeated in the next night.
pub fn between(clock: WallClock, start: Int, end: Int) -> List<Pass> {
  claim result.size == end - start
  claim every at, pass in result { is_on_pass(pass, clock, start + at) }

  // Two minutes that show the same time are less than two days apart.
  offsets = offsets_between(clock, start - 2 * day_minutes, end + 2 * day_minutes)
  List.filled_by(end - start, at => pass_at(clock, start + at, offsets))
}

fn offsets_between(clock: WallClock, start: Int, end: Int) -> List<Offset> {
  claim every minute in start..end {
    any offset in result { offset == offset_on(clock, minute) }
  }

  var offsets = List<Offset>()
  for minute in start..end { offsets.push_unique(clock.offset_at(minute)) }
  offsets
}

fn pass_at(clock: WallClock, minute: Int, offsets: [Offset]) -> Pass {
  proved require every near in minute - 2880..minute + 2880 {
    any offset in offsets { offset == offset_on(clock, near) }
  }

  claim is_on_pass(result, clock, minute)

  own = clock.offset_at(minute)
  if offsets.any(other => other > own and clock.offset_at(minute + own - other) == other) {
    :second
  } else if offsets.any(other => other < own and clock.offset_at(minute + own - other) == other) {
    :first
  } else {
    :only
  }
}

// This states the rule for the claims, apart from the code that follows it.

// No zone is a whole day from UTC, so no minute beyond these ranges can show the same time.
pub spec fn is_on_pass(pass: Pass, clock: WallClock, minute: Int) -> Bool {
  shown = minute + offset_on(clock, minute)
  was_shown = any earlier in minute - 2880..minute { earlier + offset_on(clock, earlier) == shown }
  is_shown_again = any later in minute + 1..minute + 2880 {
    later + offset_on(clock, later) == shown
  }

  match pass {
    :only => not was_shown and not is_shown_again
    :first => not was_shown and is_shown_again
    :second => was_shown
  }
}
