import time
import zone
import ./clocks { WallClock }
import ./contours { Point }
import ./readback {
  attribute, column_of, marks_of, night_groups, number, outlines_of, rectangles, tooltip_of,
  winding, y_at,
}
import ./samples { change, day, hours, inari, nights_off, usual_start }
import ./season { Night }
import ./windows { Window }

test "each night has one column, and a mark only if it has a window" {
  var request = inari("2028-02-20", "2028-03-03")
  request.place.latitude = each(90.0, 68.91, 0.0, -90.0)
  nights = season.plan(request)
  groups = night_groups(draw(request, "Inari"))
  expect groups.size == 13

  var edge = 72.0
  for position, date in request.first.through(request.last) {
    group = groups[position]
    column = column_of(group)
    expect group.contains(" {date}: ") and column.x == edge and column.width > 0.0
    expect (column.from, column.to) == (0, 1440)
    edge += column.width

    marks = marks_of(group)
    expect marks.size == if nights[position].outcome is :no_tour(_) { 0 } else { 1 }
    expect marks.all(mark => column.x < mark.x and mark.x + mark.width < edge)
  }
}

// Returns each mark's distance from the middle of its column, its width, and its times.
fn placed_marks(group: Str) -> List<(F64, F64, Text)> {
  marks_of(group).map(mark => (mark.x - column_of(group).middle(), mark.width, mark.times()))
}

fn small_hours_chart(date: Str) -> Text {
  var request = inari(date, date)
  request.terms.hours = hours("02:00-04:30")
  request.terms.max_sun_height = -6.0
  request.terms.max_moonlight = 1.0
  request.terms.longest = 600
  draw(request, "Inari")
}

test "a mark is at the window's times on the clock" {
  svg = small_hours_chart("2026-12-08")
  expect marks_of(svg).map(mark => mark.times()) == ["02:00-04:30"]
  expect rectangles(svg, "change").is_empty()
}

test "a mark leaves out the hour that the clock skips" {
  svg = small_hours_chart("2027-03-27")
  expect marks_of(svg).map(mark => mark.times()) == ["02:00-03:00", "04:00-04:30"]
  expect rectangles(svg, "change").map(box => box.times()) == ["03:00-04:00"]
  expect svg.contains("tour from 02:00 UTC+02:00 to 04:30 UTC+03:00 (1 h 30 min)")
}

test "a mark goes twice through the hour that the clock repeats" {
  svg = small_hours_chart("2026-10-24")
  expect placed_marks(svg) == [
    (-5.0, 10.0, "02:00-03:00"),
    (-5.0, 5.0, "03:00-04:00"),
    (0.0, 5.0, "03:00-04:00"),
    (-5.0, 10.0, "04:00-04:30"),
  ]
  expect rectangles(svg, "change").map(box => box.times()) == ["03:00-04:00"]
  expect svg.contains("tour from 02:00 UTC+03:00 to 04:30 UTC+02:00 (3 h 30 min)")
}

test "a mark follows a change of a single minute" {
  (offset, times) = each(
    ("+01:59", "02:00-02:59 02:59-03:00 02:59-03:00 03:00-04:30"),
    ("+02:01", "02:00-03:00 03:01-04:30"),
  )
  var request = inari("2026-12-08", "2026-12-08")
  request.clock = WallClock("+02:00", [change("2026-12-09T03:00={offset}")])
  request.terms.hours = hours("02:00-04:30")
  expect marks_of(draw(request, "Inari")).map(mark => mark.times()).join(" ") == times
}

// A jump of more than a day leaves a night with no minutes at all.
test "however the clock jumps, each night has a column and its marks stay inside it" {
  (before, after) = each(("-23:59", "+23:59"), ("+23:59", "-23:59"), ("+02:00", "+01:00"))
  at = each("00:00", "11:30", "12:00", "12:30", "24:00")
  var request = inari("2026-12-07", "2026-12-10")
  request.place.latitude = 90.0
  request.clock = WallClock(before, [change("2026-12-08T{at}={after}")])
  request.terms.hours = hours("12:00-12:00")
  request.terms.longest = 9999

  svg = draw(request, "The pole")
  expect night_groups(svg).size == 4
  boxes = marks_of(svg) + rectangles(svg, "change")
  expect not boxes.is_empty() and boxes.all(box => 0 <= box.from < box.to <= 1440)
}

data Band { color: Text, opacity: F64, outlines: List<List<Point>> }

// What a reader sees at a point: the last solid color, and the see-through layers on top of it.
data Shade { color: Text, layers: Int }

fn shade_at(bands: [Band], point: Point) -> Shade {
  var shade = Shade { color: shading.night_color, layers: 0 }
  for band in bands {
    if band.opacity == 0.0 or winding(band.outlines, point) == 0 { continue }
    if band.opacity == 1.0 {
      shade = Shade { color: band.color, layers: 0 }
    } else {
      shade.layers += 1
    }
  }

  shade
}

// Returns the color of the swatch that comes just before a caption.
fn legend_color(svg: Str, caption: Str) -> Text {
  lines = svg.lines()
  at = lines.find_where(line => line.ends_with(">{caption}</text>")) else panic("no such caption")
  attribute(lines[at - 1], "fill") else panic("no swatch")
}

test "the finished chart shows the legend's shade for the sky at each time" {
  request = inari("2027-01-13", "2027-01-29")
  svg = draw(request, "Inari")
  bands = svg.split('<').filter(tag => tag.starts_with("path")).filter_map(tag => Band {
    color: try attribute(tag, "fill"),
    opacity: attribute(tag, "fill-opacity")?.to_float() else 1.0,
    outlines: outlines_of(tag),
  })

  colors =
    ["Night", "Astronomical", "Nautical", "Civil", "Day"].map(name => legend_color(svg, name))
  heights = [-18.0, -12.0, -6.0, -0.833]
  levels = [0.01, 0.05, 0.1, 0.25, 0.5]

  var colors_seen = Set<Text>(), layers_seen = Set<Int>()
  for position, column in rectangles(svg, "column") {
    noon = request.first.start_of_day() + 24h * position + 10h
    for reading in 7..1440 by 60 {
      sky = request.place.sky_at(noon + 1m * reading)

      // Within a hair of a band's edge, a point may be drawn on either side.
      if heights.any(height => sky.sun_height.is_near(height, 0.05)) { continue }
      if levels.any(level => sky.moonlight().is_near(level, 0.005)) { continue }

      shade = shade_at(bands, Point { x: column.middle(), y: y_at(reading) })

      expect shade.color == colors[heights.count(height => sky.sun_height > height)]
      expect shade.layers
        == if sky.sun_height > -6.0 { 0 } else { levels.count(level => sky.moonlight() > level) }
      colors_seen.add(shade.color)
      layers_seen.add(shade.layers)
    }
  }

  expect colors_seen.size == 5 and layers_seen.size == 6
}

test "a night's date and phase are over its own column, and the working hours are ruled" {
  svg = draw(inari("2024-04-06", "2024-04-10"), "Inari")
  middles = rectangles(svg, "column").map(column => column.middle())
  labels = svg.split('<').filter(tag => tag.starts_with(`text class="date"`))
  expect labels.size == 10
  for position, middle in middles {
    expect labels.filter(tag => tag.ends_with(">{position + 6}")).map(tag => number(tag, "x"))
      == [middle, middle]
  }

  new_moon = svg.cut_text("<title>new moon</title>").1 else panic("no new moon")
  expect number(new_moon, "cx") == middles[2]
  expect [316, 556].all(y => svg.contains("<path class=\"working\" d=\"M72,{y}H1172\"/>"))
}

// Reads a time such as 03:30 UTC+02:00, on the night of 8 December 2026.
fn moment_of(shown: Str, offset: Str) -> Moment {
  date = if shown < "12:00" { "2026-12-09" } else { "2026-12-08" }
  time.parse("{date}T{shown}:00{offset.trim_prefix("UTC")}") else panic("not a time")
}

// The guide copies these times into the bookings.
test "wherever a tour is around a clock change, its tooltip has its real start and end" {
  (offset, changed) = each(("+01:00", "03:00 to 02:00"), ("+03:00", "03:00 to 04:00"))
  clock = WallClock("+02:00", [change("2026-12-09T03:00={offset}")])
  date = day("2026-12-08")
  timeline = clock.night_of(date)

  // The clock changes at minute 900.
  edges = [600, 720, 899, 900, 901, 960, 1000]
  for at, start in edges {
    for end in edges[at + 1..] {
      night = Night { date, timeline, outcome: :tour(Window { start, end }) }
      tooltip = tooltip_of(columns.draw(Layout(1), 0, night, clock).text())
      ["Tue", "2026-12-08:", "tour", "from", from, from_offset, "to", to, to_offset, ..] =
        tooltip.words().list() else panic("no times")
      expect moment_of(from, from_offset) == date.start_of_day() + 10h + 1m * start
      expect moment_of(to, to_offset) == date.start_of_day() + 10h + 1m * end
      expect tooltip.ends_with("; the clock goes from {changed}")
    }
  }
}

test "a tour of any length is marked at its tooltip's times, and counted in the heading" {
  var request = inari("2026-08-30", "2026-09-10")
  request.terms.shortest = 1
  request.terms.longest = each(1, 59, 180)
  nights = season.plan(request)
  svg = draw(request, "Inari")

  var tours = 0
  for position, group in night_groups(svg) {
    marks = marks_of(group).map(mark => (mark.from, mark.to))
    if nights[position].outcome is :tour(Window { start, end }) {
      tours += 1
      expect marks == [(start, end)]
      [from, to] = [start, end].map(at => zone.format("%H:%M", Moment.epoch() + 12h + 1m * at))
        else panic("not two times")
      expect tooltip_of(group).contains(": tour from {from} to {to} (")
    } else {
      :no_tour(reason) = nights[position].outcome else panic("no reason")
      expect marks.is_empty() and tooltip_of(group).ends_with(": no tour ({reason.name})")
    }
  }

  expect 0 < tours < 12 and svg.contains("a tour fits on {tours} of 12 nights")
}

test "a night off has a sign down its own column, which the legend and the heading explain" {
  request = Request { ..inari("2026-12-19", "2026-12-28"), off: nights_off("Mon") }
  svg = draw(request, "Inari")
  for position, group in night_groups(svg) {
    signs = group.split('<').filter(tag => attribute(tag, "class") == "off")
    if position is not 2 | 9 {
      expect signs.is_empty()
      continue
    }

    [sign] = signs else panic("not one sign")
    (middle, top, bottom) = (column_of(group).middle(), y_at(0), y_at(1440))
    expect ["x1", "x2", "y1", "y2"].map(name => number(sign, name)) == [middle, middle, top, bottom]
    ends = group.split('<').filter(tag => attribute(tag, "class") == "off-ends")
    expect ends.filter_map(tag => attribute(tag, "d"))
      == ["M{middle},{top}l-3,-6h6zM{middle},{bottom}l-3,6h6z"]
    expect marks_of(group).is_empty() and tooltip_of(group).ends_with(": no tour (off)")
  }

  expect svg.contains("no tour (moon)") and svg.contains(" of 10 nights · 2 off<")
  expect svg.count(`class="off"`) == 3 and svg.contains(">Night off<")
  expect svg.count(`class="off-ends"`) == 3
}

test "nights off leave the shading as it is, and change nothing if they're outside the chart" {
  request = inari("2026-11-01", "2026-11-04")
  plain = draw(request, "Inari")
  expect not plain.contains("off")
  expect draw(Request { ..request, off: nights_off("Fri 2026-10-31") }, "Inari") == plain

  all_off = draw(Request { ..request, off: nights_off("2026-11-01..2026-11-04") }, "Inari")
  expect all_off.cut_text(`<g class="night">`).0 == plain.cut_text(`<g class="night">`).0
  expect all_off.contains("a tour fits on 0 of 4 nights · 4 off<")
}

test "a tour that starts within a repeated hour isn't marked before its start" {
  var request = inari("2028-10-28", "2028-10-28")
  request.terms.hours = hours("20:00-06:00")
  request.terms.max_moonlight = 0.0
  svg = draw(request, "Inari")
  expect svg.contains("tour from 03:43 UTC+03:00 to 05:43 UTC+02:00 (3 h)")
  expect placed_marks(svg)
    == [(-5.0, 5.0, "03:43-04:00"), (0.0, 5.0, "03:00-04:00"), (-5.0, 10.0, "04:00-05:43")]
}

test "a tour on one pass has one half, and only a chart with a half says which is which" {
  (working, usual, mark) = each(
    ("02:30-03:00", "02:30", (-5.0, 10.0, "02:30-03:00")),
    ("03:10-03:40", "03:10", (-5.0, 5.0, "03:10-03:40")),
    ("03:10-03:40", "21:00", (0.0, 5.0, "03:10-03:40")),
    ("04:00-04:30", "04:00", (-5.0, 10.0, "04:00-04:30")),
  )

  // The moon is setting, so a tour is on the second pass unless the usual start moves it.
  var request = Request { ..inari("2028-10-27", "2028-10-29"), usual: usual_start(usual) }
  request.terms.max_moonlight = 1.0
  request.terms.hours = hours(working)
  request.terms.shortest = 30
  svg = draw(request, "Inari")
  expect placed_marks(night_groups(svg)[1]) == [mark]

  key = svg.lines().filter(line => line.contains("left half is the first pass"))
  expect key.size == if mark.1 == 5.0 { 1 } else { 0 }
  for line in key {
    expect line.starts_with("<text ") and line.contains("right half is the second pass")
    expect number(line, "y") < number(svg, "height")
  }
}
