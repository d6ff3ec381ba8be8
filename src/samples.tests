// What the tests of several modules share.
import time { Date }
import ./clocks { Change, Offset, WallClock }
import ./contours { Point }
import ./season { Request }
import ./sky { Place }
import ./time_off { TimeOff }
import ./windows { Hours, Step, Terms, UsualStart }

pub fn day(text: Str) -> Date { Date.parse(text) else panic("not a date") }
pub fn hours(text: Str) -> Hours { Hours.read(text) else panic("not hours") }
pub fn usual_start(text: Str) -> UsualStart { UsualStart.read(text) else panic("not a time") }

pub fn nights_off(typed: Str) -> List<TimeOff> {
  typed.words().map(word => TimeOff.read(word) else panic("not time off"))
}

// Returns a clock that goes from `before` to the offset of `change`, even if they're the same.
pub fn clock_through(before: Offset, change: Change) -> WallClock {
  WallClock(clocks.offset_text(before), if change.offset == before { [] } else { [change] })
}

pub fn inari(first: Str, last: Str) -> Request {
  Request {
    place: Place { latitude: 68.91, longitude: 27.03 },
    clock: WallClock("Europe/Helsinki") catch _ { panic("no such zone") },
    first: day(first),
    last: day(last),
    terms: Terms {
      hours: hours("18:00-02:00"),
      max_sun_height: -12.0,
      max_moonlight: 0.1,
      shortest: 60,
      longest: 180,
      step: Step { minutes: 1 },
    },
  }
}

pub fn attribute(tag: Str, name: Str) -> Text? { "{(try tag.cut_text(" {name}=\"").1).cut('"').0}" }

pub fn number(tag: Str, name: Str) -> F64 {
  attribute(tag, name)?.to_float() else panic("no such number")
}

fn parse_point(text: Str) -> Point {
  [x, y] = text.split(',').filter_map(part => part.to_float()) else panic("not a point")
  Point { x, y }
}

// Reads the outlines of a band from its tag.
pub fn outlines_of(tag: Str) -> List<List<Point>> {
  path = attribute(tag, "d") else panic("no path")
  path.split('Z')
    .filter(part => not part.is_empty())
    .map(part => { part.trim_prefix("M").words().map(word => parse_point(word)) })
}

// Counts the outlines that go clockwise around a point, less those that go the other way.
pub fn winding(outlines: [List<Point>], point: Point) -> Int {
  var turns = 0
  for outline in outlines {
    for at, a in outline {
      b = outline[(at + 1) % outline.size]
      if (a.y > point.y) == (b.y > point.y) { continue }
      if a.x + (point.y - a.y) / (b.y - a.y) * (b.x - a.x) > point.x {
        turns += if b.y > a.y { 1 } else { -1 }
      }
    }
  }

  turns
}
