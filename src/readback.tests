// Reads a chart back from its SVG, for the tests of several modules.
import ./contours { Point }

// The tests know these measures for themselves, so that they catch a slip in layout.stet.
const noon_y = 136.0
const minute_height = 0.5

// Returns how far down the page a time is, in pixels.
pub fn y_at(after_noon: Int) -> F64 { noon_y + F64(after_noon) * minute_height }

fn minutes_after_noon(y: F64) -> Int {
  minutes = ((y - noon_y) / minute_height).to_int() else panic("not a number")
  expect y_at(minutes) == y
  minutes
}

pub fn attribute(tag: Str, name: Str) -> Text? { "{(try tag.cut_text(" {name}=\"").1).cut('"').0}" }

pub fn number(tag: Str, name: Str) -> F64 {
  attribute(tag, name)?.to_float() else panic("no such number")
}

// Returns the source of each night's group.
pub fn night_groups(svg: Str) -> List<Text> {
  svg.lines().filter(line => line.starts_with(`<g class="night">`)).map(line => "{line}")
}

// `source` has just one night.
pub fn tooltip_of(source: Str) -> Text {
  [group] = night_groups(source) else panic("not one night")
  (group.cut_text("<title>").1 else panic("no tooltip")).cut('<').0
}

// `x` and `width` are in pixels, and `from` and `to` are in minutes after noon.
pub data Rectangle { x: F64, width: F64, from: Int, to: Int }

pub fn Rectangle.middle(self) -> F64 { @x + @width / 2.0 }

// Returns the times on the clock at the top and the bottom, as in 02:00-04:30.
pub fn Rectangle.times(self) -> Text {
  expect 0 <= @from < @to <= 1440
  [@from, @to].map(at => "{((12 + at / 60) % 24).zero_pad(2)}:{(at % 60).zero_pad(2)}").join("-")
}

pub fn rectangles(source: Str, class: Str) -> List<Rectangle> {
  source.split('<').filter(tag => tag.starts_with("rect class=\"{class}\"")).map(tag => Rectangle {
    x: number(tag, "x"),
    width: number(tag, "width"),
    from: minutes_after_noon(number(tag, "y")),
    to: minutes_after_noon(number(tag, "y") + number(tag, "height")),
  })
}

pub fn marks_of(source: Str) -> List<Rectangle> { rectangles(source, "window") }

// `source` has just one night.
pub fn column_of(source: Str) -> Rectangle {
  [column] = rectangles(source, "column") else panic("not one column")
  column
}

fn parse_point(text: Str) -> Point {
  [x, y] = text.split(',').filter_map(part => part.to_float()) else panic("not a point")
  Point { x, y }
}

// Reads the outlines of a band from its tag.
pub fn outlines_of(tag: Str) -> List<List<Point>> {
  path = attribute(tag, "d") else panic("no path")
  path.split('Z')
    .filter(part => not part.is_empty())
    .map(part => { part.trim_prefix("M").words().map(word => parse_point(word)) })
}

// Counts the outlines that go clockwise around a point, less those that go the other way.
pub fn winding(outlines: [List<Point>], point: Point) -> Int {
  var turns = 0
  for outline in outlines {
    for at, a in outline {
      b = outline[(at + 1) % outline.size]
      if (a.y > point.y) == (b.y > point.y) { continue }
      if a.x + (point.y - a.y) / (b.y - a.y) * (b.x - a.x) > point.x {
        turns += if b.y > a.y { 1 } else { -1 }
      }
    }
  }

  turns
}
