// The parts of the chart fit together. marks.tests and columns.tests have each night's own parts.
import ./contours { Point }
import ./readback { attribute, number, outlines_of, rectangles, winding, y_at }
import ./samples { inari, nights_off }

data Band { color: Text, opacity: F64, outlines: List<List<Point>> }

// What a reader sees at a point: the last solid color, and the see-through layers on top of it.
data Shade { color: Text, layers: Int }

fn shade_at(bands: [Band], point: Point) -> Shade {
  var shade = Shade { color: shading.night_color, layers: 0 }
  for band in bands {
    if band.opacity == 0.0 or winding(band.outlines, point) == 0 { continue }
    if band.opacity == 1.0 {
      shade = Shade { color: band.color, layers: 0 }
    } else {
      shade.layers += 1
    }
  }

  shade
}

// Returns the color of the swatch that comes just before a caption.
fn legend_color(svg: Str, caption: Str) -> Text {
  lines = svg.lines()
  at = lines.find_where(line => line.ends_with(">{caption}</text>")) else panic("no such caption")
  attribute(lines[at - 1], "fill") else panic("no swatch")
}

test "the finished chart shows the legend's shade for the sky at each time" {
  request = inari("2027-01-13", "2027-01-29")
  svg = draw(request, "Inari")
  bands = svg.split('<').filter(tag => tag.starts_with("path")).filter_map(tag => Band {
    color: try attribute(tag, "fill"),
    opacity: attribute(tag, "fill-opacity")?.to_float() else 1.0,
    outlines: outlines_of(tag),
  })

  colors =
    ["Night", "Astronomical", "Nautical", "Civil", "Day"].map(name => legend_color(svg, name))
  heights = [-18.0, -12.0, -6.0, -0.833]
  levels = [0.01, 0.05, 0.1, 0.25, 0.5]

  var colors_seen = Set<Text>(), layers_seen = Set<Int>()
  for position, column in rectangles(svg, "column") {
    noon = request.first.start_of_day() + 24h * position + 10h
    for reading in 7..1440 by 60 {
      sky = request.place.sky_at(noon + 1m * reading)

      // Within a hair of a band's edge, a point may be drawn on either side.
      if heights.any(height => sky.sun_height.is_near(height, 0.05)) { continue }
      if levels.any(level => sky.moonlight().is_near(level, 0.005)) { continue }

      shade = shade_at(bands, Point { x: column.middle(), y: y_at(reading) })

      expect shade.color == colors[heights.count(height => sky.sun_height > height)]
      expect shade.layers
        == if sky.sun_height > -6.0 { 0 } else { levels.count(level => sky.moonlight() > level) }
      colors_seen.add(shade.color)
      layers_seen.add(shade.layers)
    }
  }

  expect colors_seen.size == 5 and layers_seen.size == 6
}

test "a night's date and phase are over its own column, and the working hours are ruled" {
  svg = draw(inari("2024-04-06", "2024-04-10"), "Inari")
  middles = rectangles(svg, "column").map(column => column.middle())
  labels = svg.split('<').filter(tag => tag.starts_with(`text class="date"`))
  expect labels.size == 10
  for position, middle in middles {
    expect labels.filter(tag => tag.ends_with(">{position + 6}")).map(tag => number(tag, "x"))
      == [middle, middle]
  }

  new_moon = svg.cut_text("<title>new moon</title>").1 else panic("no new moon")
  expect number(new_moon, "cx") == middles[2]
  expect [316, 556].all(y => svg.contains("<path class=\"working\" d=\"M72,{y}H1172\"/>"))
}

test "nights off leave the shading as it is, and change nothing if they're outside the chart" {
  request = inari("2026-11-01", "2026-11-04")
  plain = draw(request, "Inari")
  expect not plain.contains("off")
  expect draw(Request { ..request, off: nights_off("Fri 2026-10-31") }, "Inari") == plain

  all_off = draw(Request { ..request, off: nights_off("2026-11-01..2026-11-04") }, "Inari")
  expect all_off.cut_text(`<g class="night">`).0 == plain.cut_text(`<g class="night">`).0
  expect all_off.contains("a tour fits on 0 of 4 nights · 4 off<")
}
