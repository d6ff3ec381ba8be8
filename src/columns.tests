// Each night's column, its sign if it's a night off, and its tooltip.
import time
import ./chart
import ./readback {
  attribute, column_of, marks_of, night_groups, number, rectangles, tooltip_of, y_at,
}
import ./samples { change, day, hours, inari, nights_off }
import ./season { Request }
import ./timelines

test "each night has one column, and a mark only if it has a window" {
  var request = inari("2028-02-20", "2028-03-03")
  request.place.latitude = each(90.0, 68.91, 0.0, -90.0)
  nights = season.plan(request)
  groups = night_groups(chart.draw(request, "Inari"))
  expect groups.size == 13

  var edge = 72.0
  for position, date in request.first.through(request.last) {
    group = groups[position]
    column = column_of(group)
    expect group.contains(" {date}: ") and column.x == edge and column.width > 0.0
    expect (column.from, column.to) == (0, 1440)
    edge += column.width

    drawn = marks_of(group)
    expect drawn.size == if nights[position].outcome is :no_tour(_) { 0 } else { 1 }
    expect drawn.all(mark => column.x < mark.x and mark.x + mark.width < edge)
  }
}

// A jump of more than a day leaves a night with no minutes at all.
test "however the clock jumps, each night has a column and its marks stay inside it" {
  (before, after) = each(("-23:59", "+23:59"), ("+23:59", "-23:59"), ("+02:00", "+01:00"))
  at = each("00:00", "11:30", "12:00", "12:30", "24:00")
  var request = inari("2026-12-07", "2026-12-10")
  request.place.latitude = 90.0
  request.clock = WallClock(before, [change("2026-12-08T{at}={after}")])
  request.terms.hours = hours("12:00-12:00")
  request.terms.longest = 9999

  svg = chart.draw(request, "The pole")
  expect night_groups(svg).size == 4
  boxes = marks_of(svg) + rectangles(svg, "change")
  expect not boxes.is_empty() and boxes.all(box => 0 <= box.from < box.to <= 1440)
}

test "a night off has a sign down its own column, which the legend and the heading explain" {
  request = Request { ..inari("2026-12-19", "2026-12-28"), off: nights_off("Mon") }
  svg = chart.draw(request, "Inari")
  for position, group in night_groups(svg) {
    signs = group.split('<').filter(tag => attribute(tag, "class") == "off")
    if position is not 2 | 9 {
      expect signs.is_empty()
      continue
    }

    [sign] = signs else panic("not one sign")
    (middle, top, bottom) = (column_of(group).middle(), y_at(0), y_at(1440))
    expect ["x1", "x2", "y1", "y2"].map(name => number(sign, name)) == [middle, middle, top, bottom]
    ends = group.split('<').filter(tag => attribute(tag, "class") == "off-ends")
    expect ends.filter_map(tag => attribute(tag, "d"))
      == ["M{middle},{top}l-3,-6h6zM{middle},{bottom}l-3,6h6z"]
    expect marks_of(group).is_empty() and tooltip_of(group).ends_with(": no tour (off)")
  }

  expect svg.contains("no tour (moon)") and svg.contains(" of 10 nights · 2 off<")
  expect svg.count(`class="off"`) == 3 and svg.contains(">Night off<")
  expect svg.count(`class="off-ends"`) == 3
}

// Reads a time such as 03:30 UTC+02:00, on the night of 8 December 2026.
fn moment_of(shown: Str, offset: Str) -> Moment {
  date = if shown < "12:00" { "2026-12-09" } else { "2026-12-08" }
  time.parse("{date}T{shown}:00{offset.trim_prefix("UTC")}") else panic("not a time")
}

// The guide copies these times into the bookings.
test "wherever a tour is around a clock change, its tooltip has its real start and end" {
  (offset, changed) = each(("+01:00", "03:00 to 02:00"), ("+03:00", "03:00 to 04:00"))
  clock = WallClock("+02:00", [change("2026-12-09T03:00={offset}")])
  date = day("2026-12-08")
  timeline = timelines.night_of(clock, date)

  // The clock changes at minute 900.
  edges = [600, 720, 899, 900, 901, 960, 1000]
  for at, start in edges {
    for end in edges[at + 1..] {
      night = Night { date, timeline, outcome: :tour(Window { start, end }) }
      tooltip = tooltip_of(draw(Layout(1), 0, night, clock).svg.text())
      ["Tue", "2026-12-08:", "tour", "from", from, from_offset, "to", to, to_offset, ..] =
        tooltip.words().list() else panic("no times")
      expect moment_of(from, from_offset) == date.start_of_day() + 10h + 1m * start
      expect moment_of(to, to_offset) == date.start_of_day() + 10h + 1m * end
      expect tooltip.ends_with("; the clock goes from {changed}")
    }
  }
}
