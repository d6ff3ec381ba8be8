import zone
import ./chart
import ./columns
import ./layout { Layout }
import ./readback { column_of, marks_of, night_groups, number, rectangles, tooltip_of }
import ./samples { Minutes, change, clock_through, day, hours, inari, usual_start }
import ./season { Night, Request }
import ./times { Offset }

// Returns each mark's distance from the middle of its column, its width, and its times.
fn placed_marks(group: Str) -> List<(F64, F64, Text)> {
  marks_of(group).map(mark => (mark.x - column_of(group).middle(), mark.width, mark.times()))
}

fn small_hours_chart(date: Str) -> Text {
  var request = inari(date, date)
  request.terms.hours = hours("02:00-04:30")
  request.terms.max_sun_height = -6.0
  request.terms.max_moonlight = 1.0
  request.terms.longest = 600
  chart.draw(request, "Inari")
}

test "a mark is at the window's times on the clock" {
  svg = small_hours_chart("2026-12-08")
  expect marks_of(svg).map(mark => mark.times()) == ["02:00-04:30"]
  expect rectangles(svg, "change").is_empty()
}

test "a tour of any length is marked at its tooltip's times, and counted in the heading" {
  var request = inari("2026-08-30", "2026-09-10")
  request.terms.shortest = 1
  request.terms.longest = each(1, 59, 180)
  nights = season.plan(request)
  svg = chart.draw(request, "Inari")

  var tours = 0
  for position, group in night_groups(svg) {
    marks = marks_of(group).map(mark => (mark.from, mark.to))
    if nights[position].outcome is :tour(Window { start, end }) {
      tours += 1
      expect marks == [(start, end)]
      [from, to] = [start, end].map(at => zone.format("%H:%M", Moment.epoch() + 12h + 1m * at))
        else panic("not two times")
      expect tooltip_of(group).contains(": tour from {from} to {to} (")
    } else {
      :no_tour(reason) = nights[position].outcome else panic("no reason")
      expect marks.is_empty() and tooltip_of(group).ends_with(": no tour ({reason.name})")
    }
  }

  expect 0 < tours < 12 and svg.contains("a tour fits on {tours} of 12 nights")
}

test "a mark leaves out the hour that the clock skips" {
  svg = small_hours_chart("2027-03-27")
  expect marks_of(svg).map(mark => mark.times()) == ["02:00-03:00", "04:00-04:30"]
  expect rectangles(svg, "change").map(box => box.times()) == ["03:00-04:00"]
  expect svg.contains("tour from 02:00 UTC+02:00 to 04:30 UTC+03:00 (1 h 30 min)")
}

test "a mark goes twice through the hour that the clock repeats" {
  svg = small_hours_chart("2026-10-24")
  expect placed_marks(svg) == [
    (-5.0, 10.0, "02:00-03:00"),
    (-5.0, 5.0, "03:00-04:00"),
    (0.0, 5.0, "03:00-04:00"),
    (-5.0, 10.0, "04:00-04:30"),
  ]
  expect rectangles(svg, "change").map(box => box.times()) == ["03:00-04:00"]
  expect svg.contains("tour from 02:00 UTC+03:00 to 04:30 UTC+02:00 (3 h 30 min)")
}

test "a mark follows a change of a single minute" {
  (offset, spans) = each(
    ("+01:59", "02:00-02:59 02:59-03:00 02:59-03:00 03:00-04:30"),
    ("+02:01", "02:00-03:00 03:01-04:30"),
  )
  var request = inari("2026-12-08", "2026-12-08")
  request.clock = WallClock("+02:00", [change("2026-12-09T03:00={offset}")])
  request.terms.hours = hours("02:00-04:30")
  expect marks_of(chart.draw(request, "Inari")).map(mark => mark.times()).join(" ") == spans
}

test "a tour that starts within a repeated hour isn't marked before its start" {
  var request = inari("2028-10-28", "2028-10-28")
  request.terms.hours = hours("20:00-06:00")
  request.terms.max_moonlight = 0.0
  svg = chart.draw(request, "Inari")
  expect svg.contains("tour from 03:43 UTC+03:00 to 05:43 UTC+02:00 (3 h)")
  expect placed_marks(svg)
    == [(-5.0, 5.0, "03:43-04:00"), (0.0, 5.0, "03:00-04:00"), (-5.0, 10.0, "04:00-05:43")]
}

test "a tour on one pass has one half, and only a chart with a half says which is which" {
  (working, usual, mark) = each(
    ("02:30-03:00", "02:30", (-5.0, 10.0, "02:30-03:00")),
    ("03:10-03:40", "03:10", (-5.0, 5.0, "03:10-03:40")),
    ("03:10-03:40", "21:00", (0.0, 5.0, "03:10-03:40")),
    ("04:00-04:30", "04:00", (-5.0, 10.0, "04:00-04:30")),
  )

  // The moon is setting, so a tour is on the second pass unless the usual start moves it.
  var request = Request { ..inari("2028-10-27", "2028-10-29"), usual: usual_start(usual) }
  request.terms.max_moonlight = 1.0
  request.terms.hours = hours(working)
  request.terms.shortest = 30
  svg = chart.draw(request, "Inari")
  expect placed_marks(night_groups(svg)[1]) == [mark]

  key = svg.lines().filter(line => line.contains("left half is the first pass"))
  expect key.size == if mark.1 == 5.0 { 1 } else { 0 }
  for line in key {
    expect line.starts_with("<text ") and line.contains("right half is the second pass")
    expect number(line, "y") < number(svg, "height")
  }
}

// Returns the minutes after noon that are marked `x` pixels across the page, once for each mark.
fn marked_at(group: Str, x: F64) -> List<Int> {
  marks_of(group)
    .filter(mark => mark.x < x < mark.x + mark.width)
    .flat_map(mark => List.filled_by(mark.to - mark.from, at => mark.from + at))
    .sorted()
}

// Draws a tour on each night around 8 December. The left half of its mark has to have just those of
// its minutes whose time the clock hasn't shown before, and the right those that it won't show
// again.
fn expect_marks(clock: WallClock, wait: Int, length: Int) {
  var showings = Map<Int, List<Int>>()
  for minute in day("2026-12-05").day_number() * 1440..day("2026-12-12").day_number() * 1440 {
    showings.get_or_insert(minute + clock.offset_at(minute), []).push(minute)
  }

  for date in day("2026-12-06").through(day("2026-12-09")) {
    timeline = timelines.night_of(clock, date)

    // No tour has a time from before its night's noon.
    var start = wait
    while timeline.readings.get(start) is some(reading) and reading < 0 { start += 1 }
    var end = start, left = List<Int>(), right = List<Int>()
    while end < start + length and timeline.readings.get(end) is some(reading) and reading >= 0 {
      minute = timeline.start + end
      same_time = showings.get(minute + clock.offset_at(minute)) else panic("never shown")
      if same_time.first() == minute { left.push(Int(reading)) }
      if same_time.last() == minute { right.push(Int(reading)) }
      end += 1
    }

    if end == start { continue }
    night = Night { date, timeline, outcome: :tour(Window { start, end }) }
    group = columns.draw(Layout(1), 0, night, clock).svg.text()

    // The mark is from 617 to 627 pixels across.
    expect [616.9, 617.1, 621.9, 622.1, 626.9, 627.1].map(x => marked_at(group, x))
      == [[], left.sorted(), left.sorted(), right.sorted(), right.sorted(), []]
  }
}

test "however the clock changes, a mark has each minute of its tour on its own pass, and no other" (
  before: Offset,
  after: Offset,
  minutes: Minutes,
  wait: Minutes,
  length: Minutes,
) {
  clock = clock_through(before, day("2026-12-08"), minutes, after)
  expect_marks(clock, wait, 2 * length + 1)
}

test "a mark is on its own pass across noon, and through several changes in a night" {
  typed = each(
    // Back across noon, from noon, and to noon
    "08T12:30=+01:00",
    "08T12:00=+01:00",
    "08T13:00=+01:00",
    // Back twice, back and then forward, and back into time that was skipped
    "08T14:00=+01:00 08T15:01=+00:00",
    "08T14:00=+01:00 08T14:01=+02:00",
    "08T13:00=+03:00 08T14:30=+02:00",
  )
  changes = typed.words().map(word => change("2026-12-{word}"))
  (wait, length) = each((0, 9999), (10, 15), (80, 60), (130, 20))
  expect_marks(WallClock("+02:00", changes), wait, length)
}
