// The command line, and the request that it stands for.
import cli
import time { Date }
import ./clock_changes { Change }
import ./clocks { WallClock }
import ./season { Request }
import ./sky { Latitude, Longitude, Place }
import ./time_off { TimeOff }
import ./tour_terms { Hours, Step, Terms, UsualStart }

type Depth = F64 where 0.0 <= it <= 90.0, "has to be from 0 to 90"
type Percent = F64 where 0.0 <= it <= 100.0, "has to be from 0 to 100"

type TourLength = Duration
  where it >= 1m and it.micros() % 60_000_000 == 0, "has to be whole minutes, like 90m or 2h30m"

const max_nights = 3660
const default_longest = 3h
const default_shortest = 1h

// Draws a season's nights as an SVG chart of twilight and moonlight, and marks the best window for
// an aurora tour on each.
pub data Options {
  latitude: Latitude,  // degrees north, or negative for south
  longitude: Longitude,  // degrees east, or negative for west
  first: Date,  // the evening of the first night, like 2026-09-01
  last: Date,  // the evening of the last night, for at most 3660 nights in all
  zone: Text,  // a name like Europe/Helsinki, or the UTC offset before any --change, like +03:00
  changes: List<Change>,  // when the clock changes, and its new offset: 2026-10-25T04:00=+02:00
  hours: Hours = Hours { start: 18 * 60, end: 2 * 60 },  // the working hours
  sun_below: Depth = 12.0,  // how far below the horizon the sun has to be
  moonlight: Percent = 10.0,  // the most moonlight, where 100 is the brightest full moon
  longest: TourLength?,  // the length of a full tour, like 2h30m (3h by default)
  // the shortest tour worth running (1h by default)
  shortest: TourLength?,
  // start and end tours on multiples of this, which has to divide an hour
  step: Step = Step { minutes: 1 },
  // move each tour to start at this time, if it still fits the darkness, the hours and the step
  usual: UsualStart?,
  off: List<TimeOff>,  // nights off: a weekday (Mon to Sun), a date, or 2026-12-24..2026-12-26
  list: Bool,  // in place of the chart, give a CSV timetable with a line for each night
  title: Text = "A Season of Dark Hours",  // the chart's heading
  out: cli.File?,  // where to save the chart or the list, in place of printing it
}
  where first.day_number() <= last.day_number(), "--to is before --from",
    (shortest else 0s) <= (longest else default_longest), "--shortest is longer than --longest",
    last.day_number() - first.day_number() < max_nights,
    "--to is too long after --from: a chart has at most 3660 nights",
    usual is not some(start) or step.lands_on(start.reading),
    "--usual has to be on the step that --step gives"

pub Options is cli.Cli {
  latitude as "--lat DEGREES"
  longitude as "--lon DEGREES"
  first as "--from DATE"
  last as "--to DATE"
  zone as "--zone ZONE"
  changes as "--change CHANGE"
  hours as "--hours HH:MM-HH:MM"
  sun_below as "--sun-below DEGREES"
  moonlight as "--moonlight PERCENT"
  longest as "--longest LENGTH"
  shortest as "--shortest LENGTH"
  step as "--step LENGTH"
  usual as "--usual HH:MM"
  off as "--off WHEN"
  list as "--list"
  title as "--title TEXT"
  out as "-o --out FILE"
}

pub fn Options.request(self) -> Request {
  // A request is only refused if its clock is. Which clocks those are is only tested.
  claim succeeds == (WallClock(@zone, @changes) returns _)

  // The place, the dates, the nights off, the usual start and the clock are the guide's.
  claim if succeeds {
    result.place.latitude == @latitude
      and result.place.longitude == @longitude
      and result.first == @first
      and result.last == @last
      and result.off == @off
      and result.usual == @usual
      and identical(result.clock, WallClock(@zone, @changes))
  }

  // So are the limits, neither looser nor stricter. The percentage is only off by rounding.
  claim if succeeds {
    result.terms.hours == @hours
      and result.terms.step == @step
      and -result.terms.max_sun_height == @sun_below
      and (result.terms.max_moonlight * 100.0 - @moonlight).abs() <= 1e-12
  }

  claim if succeeds {
    result.terms.longest * 60_000_000 == (@longest else 3h).micros()
      and if @shortest is some(given) {
        result.terms.shortest * 60_000_000 == given.micros()
      } else {
        result.terms.shortest == min(60, result.terms.longest)
      }
  }

  longest = @longest else default_longest
  shortest = @shortest else min(default_shortest, longest)
  Request {
    place: Place { latitude: @latitude, longitude: @longitude },
    clock: WallClock(@zone, @changes),
    first: @first,
    last: @last,
    off: @off,
    usual: @usual,
    terms: Terms {
      hours: @hours,
      max_sun_height: -@sun_below,
      max_moonlight: @moonlight / 100.0,
      shortest: shortest / 1m,
      longest: longest / 1m,
      step: @step,
    },
  }
}

// Names each option that's dated outside the charted nights, which often means a wrong year.
pub fn Options.outside_the_chart(self) -> List<Text> {
  last_morning = @last.day_number() + 1
  changes =
    @changes.filter(change => not (@first.day_number() <= change.date.day_number() <= last_morning))
  off = @off.filter(when => when.is_outside(@first, @last))
  changes.map(change => "--change {change.when_text()}") + off.map(when => "--off {when}")
}
