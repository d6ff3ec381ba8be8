// Works out each night of a season, and its tour.
// Here `best` is a night's best window, and `tour` is where the tour ends up after any usual start.
import time { Date }
import zone
import ./clocks { ShownTime, WallClock }
import ./sky { Place, Sky }
import ./time_off { TimeOff }
import ./timelines { Timeline }
import ./times
import ./tour_terms { Terms, UsualStart, is_at_work, is_on_step }
import ./windows { Glow, Minute, Outcome, Window }

// `first` and `last` are the dates on which the first and last nights begin.
pub data Request {
  place: Place,
  clock: WallClock,
  first: Date,
  last: Date,
  terms: Terms,
  off: List<TimeOff> = [],
  usual: UsualStart? = none,
} where first.day_number() <= last.day_number()

pub data Night { date: Date, timeline: Timeline, outcome: Outcome }

pub fn Night.weekday_text(self) -> Text { zone.format("%a", @date.start_of_day()) }

// Returns a tour's start and end, on the clock as it's set in the tour's first and last minutes.
pub fn Night.times_of(self, tour: Window, clock: WallClock) -> (ShownTime, ShownTime) {
  // Each time, less its offset, is the real minute, however the clock changes.
  claim if follows_clock(self, clock, tour.start) and follows_clock(self, clock, tour.end - 1) {
    real_minute(@date, result.0) == @timeline.start + tour.start
      and real_minute(@date, result.1) == @timeline.start + tour.end
  }

  (first, last) = (tour.start, tour.end - 1)
  start = ShownTime {
    reading: @timeline.readings[first],
    offset: clock.offset_at(@timeline.start + first),
  }

  end = ShownTime {
    reading: @timeline.readings[last] + 1,
    offset: clock.offset_at(@timeline.start + last),
  }

  (start, end)
}

// The sky is only worked out on the minute, so the sun and the moon are taken to be this many
// degrees higher. That covers a peak within the minute, and most of the error of the series.
const height_margin = 0.05

fn cautious_sky(place: Place, minute: Int) -> Sky {
  claim identical(result, raised_sky(place, minute))

  seen = place.sky_at(times.moment(minute))
  Sky {
    ..seen,
    sun_height: seen.sun_height + height_margin,
    moon_height: seen.moon_height + height_margin,
  }
}

// This only ranks windows that are all dark enough. Twilight matches a full moon when the sun is 10
// degrees down, and halves with each degree after that. Where the moon and twilight are both
// negligible, the last term prefers the lower sun, which is the middle of the night.
fn glow(sun_height: F64, moonlight: F64) -> Glow {
  claim is_glow_of(result, sun_height, moonlight)

  twilight = (min(sun_height, 0.0) + 10.0).exp2()
  millionths = 1e6 * (twilight + moonlight) + 20.0 * (sun_height + 90.0)
  u32(millionths.round().to_int() else panic("the sky's light is always a number"))
}

fn observe(place: Place, timeline: Timeline) -> List<Minute> {
  claim result.size == timeline.readings.size
  claim every at, minute in result { minute.reading == timeline.readings[at] }
  claim every at, minute in result { has_light_of(minute, place, timeline.start + at) }

  var minutes = List<Minute>(), before = cautious_sky(place, timeline.start)
  for at, reading in timeline.readings {
    invariant identical(before, raised_sky(place, timeline.start + at))

    after = cautious_sky(place, timeline.start + at + 1)
    sun_height = max(before.sun_height, after.sun_height)
    moonlight = max(before.moonlight(), after.moonlight())
    minutes.push(Minute { reading, sun_height, moonlight, glow: glow(sun_height, moonlight) })
    before = after
  }

  minutes
}

// `keeps_the_terms` and `usual_only_moves_tours`, below, say what these claims mean for the guide.
fn plan_night(request: Request, date: Date) -> Night {
  claim result.date == date
  claim result.timeline == timelines.night_of(request.clock, date)

  // A night off never has a tour. Any other night's outcome goes by its own sky and the terms, and
  // a usual start can only move its tour.
  claim if time_off.is_named(date, request.off) {
    result.outcome is :no_tour(:off)
  } else {
    observed = observe(request.place, result.timeline)
    chosen = windows.choose(observed, request.terms)
    windows.is_right(chosen, observed, request.terms)
      and if chosen is :tour(best) and request.usual is some(usual) {
        result.outcome is :tour(tour)
          and windows.is_placed(tour, best, usual, observed, request.terms)
      } else {
        result.outcome == chosen
      }
  }

  timeline = timelines.night_of(request.clock, date)
  if time_off.is_off(date, request.off) { return Night { date, timeline, outcome: :no_tour(:off) } }
  minutes = observe(request.place, timeline)
  var outcome = windows.choose(minutes, request.terms)
  if outcome is :tour(best) and request.usual is some(usual) {
    outcome = :tour(windows.move_to(usual, best, minutes, request.terms))
  }

  Night { date, timeline, outcome }
}

pub fn plan(request: Request) -> List<Night> {
  // Each date has exactly one night, in order, whatever the sky does.
  claim result.size == request.last.day_number() - request.first.day_number() + 1
  claim every at, night in result { night.date.day_number() == request.first.day_number() + at }
  claim every night in result { night == plan_night(request, night.date) }

  // No minute is lost between two nights, or belongs to both.
  claim every at in 1..result.size {
    result[at].timeline.start
      == result[at - 1].timeline.start + result[at - 1].timeline.readings.size
  }

  request.first.through(request.last).map(date => plan_night(request, date))
}

// The rest of this file states the rules for the claims, apart from the code that follows them.

// These claims name the harms outright, so that a slip in `windows.is_right` or `windows.is_placed`
// can't hide one.
pub proof fn keeps_the_terms(request: Request, date: Date) {
  // Wherever a tour ends up, it meets all of the guide's terms, in the minutes that were observed.
  claim if plan_night(request, date) returns Night { timeline, outcome: :tour(tour), .. } {
    windows.is_suitable(tour.start, tour.end, observe(request.place, timeline), request.terms)
  }

  // The next two add that the hours and the step hold on the night's own timeline. That's where the
  // list and the chart get their times, and `is_suitable` only sees a copy of it.

  // The guide is never sent out at a time that the clock puts outside the working hours.
  claim if plan_night(request, date) returns Night { timeline, outcome: :tour(tour), .. } {
    tour.end <= timeline.readings.size and every at in tour.start..tour.end {
      is_at_work(request.terms.hours, timeline.readings[at])
    }
  }

  // The guide never has to round a tour's times by hand.
  claim if plan_night(request, date) returns Night { timeline, outcome: :tour(tour), .. } {
    is_on_step(request.terms.step, Int(timeline.readings[tour.start]))
      and is_on_step(request.terms.step, Int(timeline.readings[tour.end - 1]) + 1)
  }

  // This adds that the real sun, without the margin, is low enough up to the tour's very end.
  claim if plan_night(request, date) returns Night { timeline, outcome: :tour(tour), .. } {
    every at in tour.start..tour.end {
      is_sun_below(request.terms.max_sun_height, request.place, timeline.start + at)
    }
  }

  margin_is_safe(request.terms.max_sun_height)
}

// A usual start never changes whether there's a tour, how long it is, or why there's none. This too
// is stated without `windows.is_placed`.
pub proof fn usual_only_moves_tours(request: Request, date: Date) {
  claim if not time_off.is_named(date, request.off) and plan_night(request, date) returns night {
    chosen = windows.choose(observe(request.place, night.timeline), request.terms)
    is_same_but_for_start(night.outcome, chosen)
  }
}

spec fn is_same_but_for_start(outcome: Outcome, other: Outcome) -> Bool {
  match (outcome, other) {
    (:tour(a), :tour(b)) => a.end - a.start == b.end - b.start
    else => outcome == other
  }
}

// `timelines.night_of` claims this of every minute of a night.
spec fn follows_clock(night: Night, clock: WallClock, at: Int) -> Bool {
  Int(night.timeline.readings[at])
    == clocks.shown_at(clock, night.date.day_number(), night.timeline.start + at)
}

spec fn real_minute(evening: Date, shown: ShownTime) -> Int {
  evening.day_number() * 1440 + 720 + Int(shown.reading) - shown.offset
}

spec fn sky_on(place: Place, minute: Int) -> Sky { place.sky_at(Moment.from_seconds(minute * 60)) }

// The margin is the one that README.md promises, whatever `height_margin` is.
spec fn raised_sky(place: Place, minute: Int) -> Sky {
  seen = sky_on(place, minute)
  Sky { ..seen, sun_height: seen.sun_height + 0.05, moon_height: seen.moon_height + 0.05 }
}

// Twilight and moonlight both count, in full moons. season.tests checks what that does to a tour.
spec fn is_glow_of(ranked: Glow, sun_height: F64, moonlight: F64) -> Bool {
  full_moons = (min(sun_height, 0.0) + 10.0).exp2() + moonlight
  (1e6 * full_moons + 20.0 * (sun_height + 90.0)).round().to_int() == Int(ranked)
}

// A minute has the light of the sky at its start or its end, whichever is brighter.
spec fn has_light_of(observed: Minute, place: Place, minute: Int) -> Bool {
  start = raised_sky(place, minute)
  end = raised_sky(place, minute + 1)
  identical(observed.sun_height, max(start.sun_height, end.sun_height))
    and identical(observed.moonlight, max(start.moonlight(), end.moonlight()))
    and is_glow_of(observed.glow, observed.sun_height, observed.moonlight)
}

spec fn is_sun_below(limit: F64, place: Place, minute: Int) -> Bool {
  sky_on(place, minute).sun_height <= limit and sky_on(place, minute + 1).sun_height <= limit
}

// Rounding can't make a raised height lower than the real one.
proof fn margin_is_safe(limit: F64) {
  claim every height: F64 {
    if height + 0.05 <= limit { height <= limit }
  }
}
