// Chooses a night's best tour window, or says why it has none, from what is known of its minutes.
import ./times { SinceNoon }
import ./tour_terms { Length, Terms, UsualStart, is_at_work, is_on_step }

// The sky's whole brightness, in millionths of a full moon's. It's an integer so that sums are
// exact.
pub type Glow = u32

// One real minute. Its light is the most that there is at any time in it.
pub data Minute { reading: SinceNoon, sun_height: F64, moonlight: F64, glow: Glow }

// A night's minutes from position `start` up to, but not including, `end`.
pub data Window { start: Size, end: Size } where start < end

// Why a night has no tour. It gets the first of these that applies, and the guide sees its name.
pub type Reason = off | hours | twilight | moon | step

pub type Outcome = tour(Window) | no_tour(Reason)

fn Minute.meets(self, terms: Terms) -> Bool {
  claim result == is_usable(terms, self)

  @sun_height <= terms.max_sun_height
    and @moonlight <= terms.max_moonlight
    and terms.hours.covers(@reading)
}

fn total_glow(minutes: [Minute]) -> Int { minutes.sum(minute => Int(minute.glow)) }

// Returns the longest window that meets the terms. Of several it's the darkest, and then the first.
fn best_window(minutes: [Minute], terms: Terms) -> Window? {
  claim is_best(result, minutes, terms)

  var best: Window? = none, best_length = 0, best_glow = 0
  var run_start = 0
  for at, minute in minutes {
    invariant 0 <= run_start <= at and every i in run_start..at { is_usable(terms, minutes[i]) }
    invariant run_start == 0 or not is_usable(terms, minutes[run_start - 1])
    invariant is_best_within(best, at, minutes, terms)
    invariant if best is some(window) {
      window.end <= at
        and best_length == window.end - window.start
        and best_glow == glow_between(window.start, window.end, minutes)
    } else {
      best_length == 0
    }

    if not minute.meets(terms) {
      run_start = at + 1
      continue
    }

    // A tour ends at the time that its last minute runs up to, even if the clock then changes.
    if not terms.step.lands_on(minute.reading + 1) { continue }

    // Of the windows that end with this minute, only the longest can be the best.
    end = at + 1
    earliest = max(run_start, end - terms.longest)
    wait =
      minutes[earliest..end].find_where(first => terms.step.lands_on(first.reading)) else continue
    length = end - earliest - wait
    if length < terms.shortest or length < best_length { continue }
    glow = total_glow(minutes[end - length..end])
    if length > best_length or glow < best_glow {
      best = Window { start: end - length, end }
      best_length = length
      best_glow = glow
    }
  }

  best
}

// Whether `length` minutes in a row pass the test.
fn has_run(minutes: [Minute], length: Length, passes: pure fn(Minute) -> Bool) -> Bool {
  claim result == any start in 0..=minutes.size - length {
    every i in start..start + length { passes(minutes[i]) }
  }

  var run_start = 0
  for at, minute in minutes {
    invariant 0 <= run_start <= at < run_start + length
    invariant every start in 0..run_start {
      any i in start..min(start + length, run_start) { not passes(minutes[i]) }
    }

    if not passes(minute) { run_start = at + 1 }
    if at + 1 - run_start == length {
      prove every i in run_start..run_start + length { passes(minutes[i]) }
      return true
    }
  }

  false
}

pub fn choose(minutes: [Minute], terms: Terms) -> Outcome {
  claim is_right(result, minutes, terms)

  if best_window(minutes, terms) is some(best) { return :tour(best) }

  fits_hours = has_run(minutes, terms.shortest, minute => terms.hours.covers(minute.reading))
  if not fits_hours { return :no_tour(:hours) }

  fits_sun = has_run(minutes, terms.shortest, minute => {
    terms.hours.covers(minute.reading) and minute.sun_height <= terms.max_sun_height
  })

  if not fits_sun { return :no_tour(:twilight) }

  fits_moon = has_run(minutes, terms.shortest, minute => minute.meets(terms))
  :no_tour(if fits_moon { :step } else { :moon })
}

// Returns the tour: the `best` window, moved to start when the clock first shows `usual`, with the
// same real length. If it wouldn't meet the terms there, the tour is `best` as it is.
pub fn move_to(usual: UsualStart, best: Window, minutes: [Minute], terms: Terms) -> Window {
  claim if is_suitable(best.start, best.end, minutes, terms) {
    is_placed(result, best, usual, minutes, terms)
  }

  start = minutes.find_where(minute => minute.reading == usual.reading) else return best
  end = start + best.end - best.start
  fits = end <= minutes.size
    and minutes[start..end].all(minute => minute.meets(terms))
    and terms.step.lands_on(usual.reading)
    and terms.step.lands_on(minutes[end - 1].reading + 1)
  if fits { Window { start, end } } else { best }
}

// The rest of this file states the rules for the claims, apart from the code that follows them.

spec fn is_dark_enough(terms: Terms, minute: Minute) -> Bool {
  minute.sun_height <= terms.max_sun_height and minute.moonlight <= terms.max_moonlight
}

spec fn is_usable(terms: Terms, minute: Minute) -> Bool {
  is_dark_enough(terms, minute) and is_at_work(terms.hours, minute.reading)
}

// A tour could run from `start` to `end`.
pub spec fn is_suitable(start: Int, end: Int, minutes: [Minute], terms: Terms) -> Bool {
  0 <= start < end <= minutes.size
    and terms.shortest <= end - start <= terms.longest
    and is_on_step(terms.step, Int(minutes[start].reading))
    and is_on_step(terms.step, Int(minutes[end - 1].reading) + 1)
    and every i in start..end { is_usable(terms, minutes[i]) }
}

spec fn glow_between(start: Int, end: Int, minutes: [Minute]) -> Int {
  if 0 <= start <= end <= minutes.size {
    minutes[start..end].sum(minute => Int(minute.glow))
  } else {
    0
  }
}

spec fn is_as_good(window: Window, start: Int, end: Int, minutes: [Minute]) -> Bool {
  glow = glow_between(window.start, window.end, minutes)
  other_glow = glow_between(start, end, minutes)
  if window.end - window.start != end - start {
    window.end - window.start > end - start
  } else {
    glow < other_glow or (glow == other_glow and window.start <= start)
  }
}

// Among the first `count` minutes, the choice is suitable, and it's only none if nothing is. No
// suitable window there is better.
spec fn is_best_within(choice: Window?, count: Int, minutes: [Minute], terms: Terms) -> Bool {
  (choice is none
      or choice is some(window) and is_suitable(window.start, window.end, minutes, terms))
    and every start in 0..count {
      every end in 0..=count {
        if is_suitable(start, end, minutes, terms) {
          choice is some(window) and is_as_good(window, start, end, minutes)
        }
      }
    }
}

spec fn is_best(choice: Window?, minutes: [Minute], terms: Terms) -> Bool {
  is_best_within(choice, minutes.size, minutes, terms)
}

// In these three, the shortest tour fits the working hours, then the sun's limit too, and then the
// moonlight's as well, whatever the step. Where it doesn't, no longer one can.
spec fn fits_the_hours(minutes: [Minute], terms: Terms) -> Bool {
  any start in 0..=minutes.size - terms.shortest {
    every i in start..start + terms.shortest { is_at_work(terms.hours, minutes[i].reading) }
  }
}

spec fn fits_the_sun(minutes: [Minute], terms: Terms) -> Bool {
  any start in 0..=minutes.size - terms.shortest {
    every i in start..start + terms.shortest {
      is_at_work(terms.hours, minutes[i].reading) and minutes[i].sun_height <= terms.max_sun_height
    }
  }
}

spec fn fits_the_moon(minutes: [Minute], terms: Terms) -> Bool {
  any start in 0..=minutes.size - terms.shortest {
    every i in start..start + terms.shortest { is_usable(terms, minutes[i]) }
  }
}

spec fn is_first_reason(reason: Reason, minutes: [Minute], terms: Terms) -> Bool {
  match reason {
    :off => false  // That goes by the date, and never by the minutes.
    :hours => not fits_the_hours(minutes, terms)
    :twilight => fits_the_hours(minutes, terms) and not fits_the_sun(minutes, terms)
    :moon => fits_the_sun(minutes, terms) and not fits_the_moon(minutes, terms)
    :step => fits_the_moon(minutes, terms) and terms.step.minutes > 1
  }
}

// The window is the best there is, or else there's none and the reason is true.
pub spec fn is_right(outcome: Outcome, minutes: [Minute], terms: Terms) -> Bool {
  match outcome {
    :tour(best) => is_best(best, minutes, terms)
    :no_tour(reason) => is_best(none, minutes, terms) and is_first_reason(reason, minutes, terms)
  }
}

spec fn is_first_showing(at: Int, usual: UsualStart, minutes: [Minute]) -> Bool {
  0 <= at < minutes.size
    and minutes[at].reading == usual.reading
    and every earlier in 0..at { minutes[earlier].reading != usual.reading }
}

// `tour` is `best` moved to the usual start if it could run there, and otherwise `best` itself.
pub spec fn is_placed(
  tour: Window,
  best: Window,
  usual: UsualStart,
  minutes: [Minute],
  terms: Terms,
) -> Bool {
  length = best.end - best.start
  can_move = any at in 0..minutes.size {
    is_first_showing(at, usual, minutes) and is_suitable(at, at + length, minutes, terms)
  }

  if can_move {
    is_first_showing(tour.start, usual, minutes) and tour.end - tour.start == length
  } else {
    tour == best
  }
}
