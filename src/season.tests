import time { TimeOfDay }
import tzdata
import zone as zones { LocalTime }
import ./samples { day, hours, inari, nights_off, usual_start }
import ./time_text { reading_text }
import ./times { SinceNoon }
import ./tour_terms { Hours, Step }
import ./windows { Reason }

// Returns the first and last minutes of the first night's window, by the clock.
fn first_tour(request: Request) -> Text? {
  night = plan(request)[0]
  :tour(window) = night.outcome else return none
  readings = night.timeline.readings[window.start..window.end]
  [readings[0], readings[readings.size - 1]].map(at => reading_text(at)).join(" ")
}

test "the midnight sun leaves every night, and no window" {
  nights = plan(inari("2026-06-18", "2026-06-24"))
  expect nights.map(night => night.date) == day("2026-06-18").through(day("2026-06-24"))
  expect nights.all(night => night.outcome is :no_tour(:twilight))
}

// The sun is lowest at 00:04: 12 minutes late for the longitude, and 8 early for the date.
test "at new moon the window is the middle of the night" {
  expect first_tour(inari("2026-12-08", "2026-12-08")) == "22:34 01:33"
}

test "the midwinter full moon never sets, and spoils the night unless it's allowed" {
  var request = inari("2026-12-23", "2026-12-23")
  expect first_tour(request) is none
  request.terms.max_moonlight = 1.0
  expect first_tour(request) is not none
}

// Returns an hour's tour on one night at Inari, under any moon once the sun has set.
fn any_light(date: Str, working: Str) -> Request {
  terms = Terms {
    hours: hours(working),
    max_sun_height: 0.0,
    max_moonlight: 1.0,
    shortest: 60,
    longest: 60,
    step: Step { minutes: 1 },
  }

  Request { ..inari(date, date), terms }
}

// On both nights the moon is up, and the sun is more than 30 degrees down and lowest at midnight.
test "in full night, the window keeps to the hour when the moon is lowest" {
  expect first_tour(any_light("2026-12-18", "20:00-04:00")) == "03:00 03:59"  // It's sinking.
  expect first_tour(any_light("2026-12-27", "20:00-04:00")) == "20:00 20:59"  // It's climbing.
}

// The moon is lowest at sunset, and the sun at midnight.
test "under a climbing moon, the window waits for the twilight to fade, and no longer" {
  request = any_light("2026-10-28", "14:00-00:00")
  night = plan(request)[0]
  :tour(window) = night.outcome else panic("no window")
  at_start = request.place.sky_at(times.moment(night.timeline.start + window.start))
  expect -18.0 < at_start.sun_height < -12.0
}

test "a higher sun or more moonlight always ranks as brighter" {
  for depth in 1..=90 {
    for percent in 0..100 {
      (sun, moon) = (-F64(depth), F64(percent) / 100.0)
      expect glow(sun + 0.1, moon) > glow(sun, moon)
      expect glow(sun, moon + 0.0001) > glow(sun, moon)
    }
  }
}

test "a half moon ranks between nautical twilight and the end of twilight" {
  expect glow(-12.0, 0.0) > glow(-60.0, 0.08) > glow(-18.0, 0.0)
}

test "a window's length is real time when the clock changes" {
  (date, length) = each(("2026-10-24", 300), ("2027-03-27", 180))
  var request = inari(date, date)
  request.terms = Terms {
    hours: hours("01:00-05:00"),
    max_sun_height: -6.0,
    max_moonlight: 1.0,
    shortest: 60,
    longest: 600,
    step: Step { minutes: 1 },
  }

  :tour(window) = plan(request)[0].outcome else panic("no window")
  expect window.end - window.start == length
  expect first_tour(request) == "01:00 04:59"
}

test "the first and last dates of the calendar have nights" {
  date = each("0000-01-01", "9999-12-31")
  expect plan(inari(date, date))[0].timeline.readings.size == 1440
}

// The 8th is a Tuesday, and the tours around it run past midnight. The 23rd has a full moon.
test "a night off has no tour, whatever its sky, and changes no other night" {
  request = inari("2026-12-07", "2026-12-24")
  working = plan(request)
  for at, night in plan(Request { ..request, off: nights_off("Tue 2026-12-23") }) {
    if night.date.day is 8 | 15 | 22 | 23 {
      expect night == Night { ..working[at], outcome: :no_tour(:off) }
    } else {
      expect night == working[at]
    }
  }
}

type Degrees = Int where -90 <= it <= 90
type Depth = Int where 0 <= it <= 20
type Percent = Int where 0 <= it <= 100

table Zone  | id: Str {
  finland   | "Europe/Helsinki"
  alaska    | "America/Anchorage"
  lord_howe | "Australia/Lord_Howe"
  greenland | "America/Nuuk"
}

// One night's request, in small whole numbers that can be generated.
data Outing {
  latitude: Degrees,
  half_longitude: Degrees,
  zone: Zone,
  days: u16,
  is_at_change: Bool,  // Half of the nights are those of a clock change.
  working: Hours,
  depth: Depth,
  percent: Percent,
}

fn rules_of(name: Str) -> zones.Zone { tzdata.load(name) else panic("no such zone") }

fn Outing.request(self, shortest: Int, longest: Int, step: Int = 1) -> Request {
  rules = rules_of(@zone.id)
  var around = day("2026-01-01").start_of_day() + 24h * Int(@days)
  if @is_at_change { around = rules.next_change(around) else panic("no change") }
  date = rules.to_local(around - 12h).date
  place = Place { latitude: F64(@latitude), longitude: F64(2 * @half_longitude) }
  terms = Terms {
    hours: @working,
    max_sun_height: -F64(@depth),
    max_moonlight: F64(@percent) / 100.0,
    shortest,
    longest,
    step: Step { minutes: step },
  }

  Request { place, clock: WallClock(@zone.id), first: date, last: date, terms }
}

fn is_off_duty(working: Hours, rules: zones.Zone, instant: Moment) -> Bool {
  shown = rules.to_local(instant).time.ms_since_midnight() / 60_000
  (start, end) = (Int(working.start), Int(working.end))
  if start < end { shown < start or shown >= end } else { end <= shown < start }
}

// This looks between the minutes that the program works out, and asks the zone for the time.
test "at every instant of a window it's dark enough and the guide is at work" (outing: Outing) {
  request = outing.request(1, 2000)
  terms = request.terms
  rules = rules_of(outing.zone.id)
  night = plan(request)[0]
  :tour(window) = night.outcome else return

  for second in window.start * 60..window.end * 60 by 37 {
    instant = times.moment(night.timeline.start) + 1s * second
    seen = request.place.sky_at(instant)
    expect seen.sun_height <= terms.max_sun_height and seen.moonlight() <= terms.max_moonlight
    expect not is_off_duty(terms.hours, rules, instant)
  }
}

// What follows is a slow, plain model of the rules in README.md and NOTES.md. It asks the sky and
// the zone, and shares nothing with the planning.

data Tour { start: Moment, minutes: Int, light: F64 }

// Returns the light, in full moons, of the minute from `start`, or none if no tour may run then.
fn light_if_usable(request: Request, rules: zones.Zone, start: Moment) -> F64? {
  if is_off_duty(request.terms.hours, rules, start) { return none }
  var sun = -90.0, moon = 0.0
  for instant in [start, start + 1m] {
    var seen = request.place.sky_at(instant)
    seen.moon_height += 0.05
    sun = max(sun, seen.sun_height + 0.05)
    moon = max(moon, seen.moonlight())
  }

  if sun > request.terms.max_sun_height or moon > request.terms.max_moonlight { return none }
  moon + F64(0.5).pow(-10.0 - sun) + (90.0 + sun) / 50_000.0
}

// Whether `instant` is a round time, on the clock as it's set at `set_at`.
fn is_round(step: Step, rules: zones.Zone, instant: Moment, set_at: Moment) -> Bool {
  time.time_of_day(instant + 1s * rules.offset_at(set_at).seconds).minute % step.minutes == 0
}

// Returns the longest tour that could start at each minute of a night.
fn possible_tours(request: Request, date: Date) -> List<Tour> {
  rules = rules_of(request.clock.name)
  noon = LocalTime { date, time: TimeOfDay { hour: 12, minute: 0, second: 0, ms: 0 } }
  next_noon = noon.plus(24h) else panic("no next day")
  (:unique(first), :unique(last)) = (rules.to_moment(noon), rules.to_moment(next_noon))
    else panic("these zones don't change at noon")
  lights =
    List.filled_by((last - first) / 1m, at => light_if_usable(request, rules, first + 1m * at))

  var tours = List<Tour>()
  for at in 0..lights.size {
    var tour = Tour { start: first + 1m * at, minutes: 0, light: 0.0 }
    if not is_round(request.terms.step, rules, tour.start, tour.start) { continue }

    var longest: Tour? = none
    for light in lights[at..].first_items(request.terms.longest) {
      tour.light += light else break
      tour.minutes += 1
      end = tour.start + 1m * tour.minutes
      if is_round(request.terms.step, rules, end, end - 1m) { longest = tour }
    }

    if longest is some(found) and found.minutes >= request.terms.shortest { tours.push(found) }
  }

  tours
}

// Lifts the limits, and puts them back one by one until no tour is left.
fn reason_for(request: Request, date: Date) -> Reason {
  var eased = copy request
  eased.terms = Terms {
    ..request.terms,
    max_sun_height: 999.0,
    max_moonlight: 999.0,
    step: Step { minutes: 1 },
  }

  if possible_tours(eased, date).is_empty() { return :hours }
  eased.terms.max_sun_height = request.terms.max_sun_height
  if possible_tours(eased, date).is_empty() { return :twilight }
  eased.terms.max_moonlight = request.terms.max_moonlight
  if possible_tours(eased, date).is_empty() { :moon } else { :step }
}

fn expect_best_tour(request: Request, night: Night) {
  tours = possible_tours(request, night.date)
  expect (night.outcome is :no_tour(_)) == tours.is_empty()
  if night.outcome is :no_tour(reason) { expect reason == reason_for(request, night.date) }
  :tour(window) = night.outcome else return

  start = Moment.epoch() + 1m * (night.timeline.start + window.start)
  chosen = tours.first_where(tour => tour.start == start) else panic("no tour can start then")
  expect window.end - window.start == chosen.minutes
  expect tours.all(tour => tour.minutes <= chosen.minutes)

  // The program rounds each minute's light to a millionth.
  rounding = 1e-6 * F64(chosen.minutes)
  expect tours.all(tour => tour.minutes < chosen.minutes or tour.light >= chosen.light - rounding)
}

test "anywhere, a night has the best window that the sky allows" (
  outing: Outing,
  least: u8,
  more: u8,
) {
  shortest = Int(least) + 1
  request = outing.request(shortest, shortest + Int(more))
  expect_best_tour(request, plan(request)[0])
}

const steps = [2, 3, 4, 5, 6, 10, 12, 15, 20, 30, 60]

test "anywhere, a night has the best window on the step" (
  outing: Outing,
  least: u8,
  more: u8,
  choice: u8,
) {
  shortest = Int(least) + 1
  request = outing.request(shortest, shortest + Int(more), steps[Int(choice) % steps.size])
  expect_best_tour(request, plan(request)[0])
}

// Lord Howe's clock goes from 02:00 to 02:30 in October, and from 02:00 to 01:30 in April.
test "at a clock change, a tour ends on the old clock's step, and starts on the new one's" {
  (date, working, tour) = each(
    ("2027-10-02", "23:50-02:45", "00:00 01:59"),
    ("2027-10-02", "01:50-04:10", "03:00 03:59"),
    ("2027-04-03", "00:50-01:59", "none"),
    ("2027-04-03", "01:10-04:10", "02:00 03:59"),
  )
  var request = any_light(date, working)
  request.place = Place { latitude: -31.55, longitude: 159.08 }
  request.clock = WallClock("Australia/Lord_Howe")
  request.terms.longest = 300
  request.terms.step = Step { minutes: 60 }
  expect (first_tour(request) else "none") == tour
  expect_best_tour(request, plan(request)[0])
}

// Generated nights are seldom the close calls, which these months at the season's ends are full of.
test "in Lapland, each night has the best window that the sky allows" {
  (first, last) = each(("2026-08-24", "2026-09-24"), ("2027-03-16", "2027-04-16"))
  var request = inari(first, last)
  request.terms.max_moonlight = each(0.0, 0.1, 1.0)
  request.terms.step = Step { minutes: each(1, 30) }
  nights = plan(request)
  for night in nights { expect_best_tour(request, night) }

  lengths =
    nights.map(night => if night.outcome is :tour(window) { window.end - window.start } else { 0 })
  expect lengths.has(0) and lengths.has(180) and lengths.any(length => 0 < length < 180)
}

// Returns when a tour ought to start, if it starts at `found` without a usual time.
fn start_by_usual(request: Request, date: Date, found: Moment, minutes: Int) -> Moment {
  usual = request.usual else return found
  rules = rules_of(request.clock.name)
  noon = LocalTime { date, time: TimeOfDay { hour: 12, minute: 0, second: 0, ms: 0 } }
  wanted = noon.plus(1m * Int(usual.reading)) else panic("no next day")
  around = List.filled_by(4 * 1440, at => found - 48h + 1m * at)
  start = around.first_where(instant => rules.to_local(instant) == wanted) else return found

  for at in 0..minutes {
    instant = start + 1m * at
    is_same_night = rules.to_local(instant).plus(-12h)?.date == date
    if not is_same_night or light_if_usable(request, rules, instant) is none { return found }
  }

  end = start + 1m * minutes
  if is_round(request.terms.step, rules, end, end - 1m) { start } else { found }
}

// Returns how many tours moved.
fn expect_usual_starts(request: Request) -> Int {
  without = plan(Request { ..request, usual: none })
  var moved = 0
  for at, night in plan(request) {
    :tour(found) = without[at].outcome else {
      expect night == without[at]
      continue
    }

    :tour(window) = night.outcome else panic("the tour was lost")
    (noon, minutes) = (times.moment(night.timeline.start), found.end - found.start)
    expect window.end - window.start == minutes
    expect noon + 1m * window.start
      == start_by_usual(request, night.date, noon + 1m * found.start, minutes)
    if window != found { moved += 1 }
  }

  moved
}

test "anywhere, a tour moves to the usual time if it fits there, and otherwise stays" (
  outing: Outing,
  usual: UsualStart,
  more: u8,
  choice: u8,
) {
  step = [1, 12, 30, 60][choice % 4]
  var request = outing.request(1, 1 + Int(more), step)
  request.usual = UsualStart { reading: usual.reading / step * step }
  _ = expect_usual_starts(request)
}

test "around a clock change, a tour goes by the first time that the clock shows the usual time" {
  (zone, date) = each(
    (Zone.finland, "2026-10-24"),
    (Zone.finland, "2027-03-27"),
    (Zone.lord_howe, "2027-04-03"),
    (Zone.lord_howe, "2027-10-02"),
  )
  var request = any_light(date, each("22:00-05:00", "22:00-03:50", "22:00-01:50"))
  if zone is :lord_howe {
    request.place = Place { latitude: -31.55, longitude: 159.08 }
  }

  request.clock = WallClock(zone.id)
  request.terms.step = Step { minutes: 20 }

  var moved = 0
  for reading in 720..=980 by 20 {
    moved += expect_usual_starts(Request {
      ..request,
      usual: UsualStart { reading: SinceNoon(reading) },
    })
  }

  expect moved > 0
}

test "most of an Inari winter's tours move to 21:00, and the rest would be too bright then" {
  var request = Request { ..inari("2026-08-20", "2027-04-20"), usual: usual_start("21:00") }
  request.terms.step = Step { minutes: 30 }
  expect expect_usual_starts(request) > 100
}
