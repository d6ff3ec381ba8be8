import time { TimeOfDay }
import tzdata
import zone { LocalTime }
import ./clocks { WallClock }
import ./contours { Point }
import ./readback { outlines_of, winding, y_at }
import ./samples { Minutes, clock_through, inari }
import ./season { Request }
import ./sky { Sky }
import ./times { Offset }

fn drawn_outlines(svg: Str, class: Str) -> List<List<Point>> {
  outlines_of(svg.cut_text("<path class=\"{class}\"").1 else panic("no such band"))
}

// Each band's level, and its outlines.
data Bands { suns: List<(F64, List<List<Point>>)>, moons: List<(F64, List<List<Point>>)> }

fn read_bands(svg: Str) -> Bands {
  suns = [("day", -0.833), ("civil", -6.0), ("nautical", -12.0), ("astronomical", -18.0)].map(
    ((class, height)) => (height, drawn_outlines(svg, class))
  )
  moons =
    [1, 5, 10, 25, 50].map(percent => (F64(percent) / 100.0, drawn_outlines(svg, "moon-{percent}")))
  Bands { suns, moons }
}

fn Bands.expect_sky(self, point: Point, seen: Sky) {
  // Within a hair of a band's edge, a point may be drawn on either side.
  for (height, outlines) in @suns {
    if seen.sun_height.is_near(height, 0.05) { continue }
    expect (winding(outlines, point) == 1) == (seen.sun_height > height)
  }

  for (level, outlines) in @moons {
    if seen.moonlight().is_near(level, 0.005) { continue }
    expect (winding(outlines, point) == 1) == (seen.moonlight() > level)
  }
}

// This reads the bands back from the SVG, and finds each point's moment by the zone's own rules.
test "the bands show the sky at each night's times on the clock" {
  (first, last, latitude) = each(
    ("2026-10-18", "2026-11-01", 68.91),
    ("2027-03-20", "2027-04-03", 68.91),
    ("2026-12-16", "2026-12-30", 89.0),
    ("2026-12-16", "2026-12-30", -89.0),
    ("2027-01-14", "2027-01-28", 0.0),
  )
  var request = inari(first, last)
  request.place.latitude = latitude
  nights = season.plan(request)
  page = Layout { nights: nights.size, column_width: 6 }
  svg = draw(page, request.place, nights).into_text()
  rules = tzdata.load("Europe/Helsinki") else panic("no such zone")
  bands = read_bands(svg)

  for position, night in nights {
    noon = LocalTime { date: night.date, time: TimeOfDay { hour: 12, minute: 0, second: 0, ms: 0 } }
    for reading in 7..1440 by 20 {
      moment = match rules.to_moment(noon.plus(1m * reading) else panic("no such time")) {
        :unique(only) => only
        :ambiguous(earlier, _) => earlier
        :skipped(_, _) => continue
      }

      seen = request.place.sky_at(moment)
      point = Point { x: 75.0 + 6.0 * F64(position), y: y_at(reading) }
      bands.expect_sky(point, seen)
    }
  }
}

test "a column's edge has the same sky as its neighbor's, so that the bands curve" {
  request = inari("2026-09-20", "2026-09-21")
  grids = sample(Layout { nights: 2, column_width: 6 }, request.place, season.plan(request))
  for grid in [grids.sun_height, grids.moonlight] {
    expect grid.xs == [72.0, 75.0, 78.0, 78.0, 81.0, 84.0]
    rows = grid.ys.size
    for row in 0..rows {
      expect grid.values[2 * rows + row].is_near(grid.values[3 * rows + row], 1e-6)
    }
  }
}

// At 03:00 this clock goes back to 01:00, and the sun rises during the second pass.
test "the last minutes before the clock goes back aren't shaded with the sky of hours later" {
  request = Request {
    ..inari("2026-10-24", "2026-10-24"),
    place: Place { latitude: -72.0, longitude: 2.5 },
    clock: WallClock("Antarctica/Troll"),
  }

  svg = draw(Layout { nights: 1, column_width: 6 }, request.place, season.plan(request)).into_text()
  (before_three, after_three) = (Point { x: 75.0, y: 585.5 }, Point { x: 75.0, y: 586.5 })
  expect winding(drawn_outlines(svg, "day"), before_three) == 0
  expect winding(drawn_outlines(svg, "day"), after_three) == 1
}

test "however the clock jumps, each minute is shaded with the sky of its first pass" (
  before: Offset,
  after: Offset,
  minutes: Minutes,
) {
  var request = inari("2026-10-23", "2026-10-24")
  request.clock = clock_through(before, request.last, minutes, after)
  nights = season.plan(request)
  svg = draw(Layout { nights: 2, column_width: 6 }, request.place, nights).into_text()
  bands = read_bands(svg)

  for position, night in nights {
    var latest = SinceNoon(-1)
    for at, reading in night.timeline.readings {
      if reading <= latest { continue }
      latest = reading
      bands.expect_sky(
        Point { x: 75.0 + 6.0 * F64(position), y: y_at(Int(reading)) + 0.25 },
        request.place.sky_at(times.moment(night.timeline.start + at) + 30s),
      )
    }
  }
}
