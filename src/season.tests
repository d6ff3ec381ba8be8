import tzdata
import ./samples { day, hours, inari }
import ./windows { Hours }

// Returns the first and last minutes of the first night's window, by the clock.
fn first_tour(request: Request) -> Text? {
  night = plan(request)[0]
  window = try night.window
  readings = night.timeline.readings[window.start..window.end]
  [readings[0], readings[readings.size - 1]].map(at => clocks.after_noon_text(at)).join(" ")
}

test "the midnight sun leaves every night, and no window" {
  nights = plan(inari("2026-06-18", "2026-06-24"))
  expect nights.map(night => night.date) == day("2026-06-18").through(day("2026-06-24"))
  expect nights.all(night => night.window is none)
}

// The sun is lowest at 00:04: 12 minutes late for the longitude, and 8 early for the date.
test "at new moon the window is the middle of the night" {
  expect first_tour(inari("2026-12-08", "2026-12-08")) == "22:34 01:33"
}

test "the midwinter full moon never sets, and spoils the night unless it's allowed" {
  var request = inari("2026-12-23", "2026-12-23")
  expect first_tour(request) is none
  request.terms.max_moonlight = 1.0
  expect first_tour(request) is not none
}

test "a window's length is real time when the clock changes" {
  (date, length) = each(("2026-10-24", 300), ("2027-03-27", 180))
  var request = inari(date, date)
  request.terms = Terms {
    hours: hours("01:00-05:00"),
    max_sun_height: -6.0,
    max_moonlight: 1.0,
    shortest: 60,
    longest: 600,
  }

  window = plan(request)[0].window else panic("no window")
  expect window.end - window.start == length
  expect first_tour(request) == "01:00 04:59"
}

test "the first and last dates of the calendar have nights" {
  date = each("0000-01-01", "9999-12-31")
  expect plan(inari(date, date))[0].timeline.readings.size == 1440
}

type Degrees = Int where -90 <= it <= 90
type Depth = Int where 0 <= it <= 20
type Percent = Int where 0 <= it <= 100

table Zone  | id: Str {
  finland   | "Europe/Helsinki"
  alaska    | "America/Anchorage"
  lord_howe | "Australia/Lord_Howe"
  greenland | "America/Nuuk"
}

// This looks between the minutes that the program works out, and asks the zone for the time. Half
// of its nights are those of a clock change.
test "at every instant of a window it's dark enough and the guide is at work" (
  latitude: Degrees,
  half_longitude: Degrees,
  zone: Zone,
  days: u16,
  is_at_change: Bool,
  working: Hours,
  depth: Depth,
  percent: Percent,
) {
  rules = tzdata.load(zone.id) else panic("no such zone")
  var around = day("2026-01-01").start_of_day() + 24h * Int(days)
  if is_at_change { around = rules.next_change(around) else panic("no change") }
  date = rules.to_local(around - 12h).date
  place = Place { latitude: F64(latitude), longitude: F64(2 * half_longitude) }
  terms = Terms {
    hours: working,
    max_sun_height: -F64(depth),
    max_moonlight: F64(percent) / 100.0,
    shortest: 1,
    longest: 2000,
  }

  night = plan(Request { place, clock: WallClock(zone.id), first: date, last: date, terms })[0]
  window = night.window else return

  for second in window.start * 60..window.end * 60 by 37 {
    instant = clocks.moment(night.timeline.start) + 1s * second
    seen = place.sky_at(instant)
    expect seen.sun_height <= terms.max_sun_height and seen.moonlight() <= terms.max_moonlight

    shown = rules.to_local(instant).time.ms_since_midnight() / 60_000
    is_off_duty = if working.start < working.end {
      shown < working.start or shown >= working.end
    } else {
      working.end <= shown < working.start
    }

    expect not is_off_duty
  }
}
