import ./chart
import ./columns
import ./layout { Layout }
import ./readback { night_groups, tooltip_of }
import ./samples { Minutes, clock_through, day, hours, inari, nights_off }
import ./times { Offset }
import ./tour_terms { Hours, Step }

// Returns the start, end and length of a tour that fills the working hours, in the polar night.
fn polar_tour(date: Str, zone: Str, working: Str) -> Text {
  var request = inari(date, date)
  request.place.latitude = 90.0
  request.clock = WallClock(zone)
  request.terms.hours = hours(working)
  request.terms.max_moonlight = 1.0
  request.terms.longest = 9999
  write(request).lines()[1].split(',').list()[2..5].join(" ")
}

test "each time has its own date, midnight begins the new one, and UTC is +00:00" {
  (working, tour) = each(
    ("21:00-24:00", "2026-12-31T21:00+00:00 2027-01-01T00:00+00:00 180"),
    ("00:00-01:00", "2027-01-01T00:00+00:00 2027-01-01T01:00+00:00 60"),
    ("22:00-23:59", "2026-12-31T22:00+00:00 2026-12-31T23:59+00:00 119"),
    ("12:00-12:00", "2026-12-31T12:00+00:00 2027-01-01T12:00+00:00 1440"),
  )
  expect polar_tour("2026-12-31", each("UTC", "-00:00"), working) == tour
}

test "the calendar's first and last nights have their own dates" {
  expect polar_tour("0000-01-01", "+14:00", "12:00-13:00")
    == "0000-01-01T12:00+14:00 0000-01-01T13:00+14:00 60"
  expect polar_tour("9999-12-31", "-03:30", "23:00-01:00")
    == "9999-12-31T23:00-03:30 10000-01-01T01:00-03:30 120"
}

// The tooltip says what this line of the list does.
fn expect_agreement(tooltip: Str, line: Str) {
  [date, weekday, start, end, minutes, reason] = line.split(',').list() else panic("not six fields")
  after = tooltip.strip_prefix("{weekday} {date}: ") else panic("another night's tooltip")
  (outcome, change) = after.cut(';')
  if reason != "" {
    expect outcome == "no tour ({reason})" and "{start}{end}{minutes}" == ""
    return
  }

  shown =
    [start, end].map(at => "{at[11..16]}" + if change is none { "" } else { " UTC{at[16..]}" })
  length = time_text.length_text(minutes.to_int() else panic("not a length"))
  expect outcome == "tour from {shown[0]} to {shown[1]} ({length})"
}

test "the list and the chart agree on every night of an autumn" {
  var request = Request { ..inari("2026-08-20", "2026-10-31"), off: nights_off("Mon") }
  request.terms.step = Step { minutes: 30 }
  request.terms.shortest = 130
  (csv, groups) = (write(request), night_groups(chart.draw(request, "Inari")))

  lines = csv.lines()
  expect lines[1..].map(line => day(line[..10])) == request.first.through(request.last)
  for at, line in lines[1..] { expect_agreement(tooltip_of(groups[at]), line) }
  expect ["", "off", "twilight", "moon", "step"].all(reason => csv.contains(",{reason}\n"))
}

test "however the clock changes, the times are the tour's, the tooltip's and on the step" (
  before: Offset,
  after: Offset,
  minutes: Minutes,
  working: Hours,
  choice: u8,
) {
  step = [1, 5, 12, 30, 60][choice % 5]
  var request = inari("2026-12-07", "2026-12-09")
  request.place.latitude = 90.0
  request.clock = clock_through(before, day("2026-12-08"), minutes, after)
  request.terms.hours = working
  request.terms.longest = 9999
  request.terms.step = Step { minutes: step }

  for night in season.plan(request) {
    line = row(night, request.clock)
    group = columns.draw(Layout(1), 0, night, request.clock).svg.text()
    expect_agreement(tooltip_of(group), line.trim())
    :tour(window) = night.outcome else continue
    fields = line.split(',').list()
    for (listed, at) in [(fields[2], window.start), (fields[3], window.end)] {
      expect time.parse("{listed[..16]}:00{listed[16..]}")
        == times.moment(night.timeline.start + at)
      expect listed[14..16].to_int() is some(past_the_hour) and past_the_hour % step == 0
    }
  }
}
