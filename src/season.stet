// Works out each night of a season, and its best tour window.
import time { Date }
import ./clocks { Timeline, WallClock }
import ./sky { Place, Sky }
import ./windows { Glow, Minute, Terms, Window }

// `first` and `last` are the dates on which the first and last nights begin.
pub data Request { place: Place, clock: WallClock, first: Date, last: Date, terms: Terms }
  where first.day_number() <= last.day_number()

pub data Night { date: Date, timeline: Timeline, window: Window? }

// The sky is only worked out on the minute, so the sun and the moon are taken to be this many
// degrees higher. That covers a peak within the minute, and most of the error of the series.
const height_margin = 0.05

fn cautious_sky(place: Place, minute: Int) -> Sky {
  seen = place.sky_at(clocks.moment(minute))
  Sky {
    ..seen,
    sun_height: seen.sun_height + height_margin,
    moon_height: seen.moon_height + height_margin,
  }
}

// This only ranks windows that are all dark enough. Twilight matches a full moon when the sun is 10
// degrees down, and halves with each degree after that. Where the moon and twilight are both
// negligible, the last term prefers the lower sun, which is the middle of the night.
fn glow(sun_height: F64, moonlight: F64) -> Glow {
  twilight = (min(sun_height, 0.0) + 10.0).exp2()
  millionths = 1e6 * (twilight + moonlight) + 20.0 * (sun_height + 90.0)
  u32(millionths.round().to_int() else panic("the sky's light is always a number"))
}

fn observe(place: Place, timeline: Timeline) -> List<Minute> {
  claim result.size == timeline.readings.size
  claim every at, minute in result { minute.reading == timeline.readings[at] }

  var minutes = List<Minute>(), before = cautious_sky(place, timeline.start)
  for at, reading in timeline.readings {
    after = cautious_sky(place, timeline.start + at + 1)
    sun_height = max(before.sun_height, after.sun_height)
    moonlight = max(before.moonlight(), after.moonlight())
    minutes.push(Minute { reading, sun_height, moonlight, glow: glow(sun_height, moonlight) })
    before = after
  }

  minutes
}

fn plan_night(request: Request, date: Date) -> Night {
  claim result.date == date
  claim result.timeline == request.clock.night_of(date)
  claim windows.is_best(result.window, observe(request.place, result.timeline), request.terms)

  // The guide is never sent out at a time that the clock puts outside the working hours.
  claim if result.window is some(window) {
    window.end <= result.timeline.readings.size and every at in window.start..window.end {
      windows.is_at_work(request.terms.hours, result.timeline.readings[at])
    }
  }

  timeline = request.clock.night_of(date)
  window = windows.best_window(observe(request.place, timeline), request.terms)
  Night { date, timeline, window }
}

pub fn plan(request: Request) -> List<Night> {
  // Each date has exactly one night, in order, whatever the sky does.
  claim result.size == request.last.day_number() - request.first.day_number() + 1
  claim every at, night in result { night.date.day_number() == request.first.day_number() + at }
  claim every night in result { night == plan_night(request, night.date) }

  // No minute is lost between two nights, or belongs to both.
  claim every at in 1..result.size {
    result[at].timeline.start
      == result[at - 1].timeline.start + result[at - 1].timeline.readings.size
  }

  request.first.through(request.last).map(date => plan_night(request, date))
}
