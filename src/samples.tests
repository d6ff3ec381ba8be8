// What the tests of several modules share.
import time { Date }
import ./clocks { WallClock }
import ./contours { Point }
import ./season { Request }
import ./sky { Place }
import ./windows { Hours, Terms }

pub fn day(text: Str) -> Date { Date.parse(text) else panic("not a date") }
pub fn hours(text: Str) -> Hours { Hours.read(text) else panic("not hours") }

pub fn inari(first: Str, last: Str) -> Request {
  Request {
    place: Place { latitude: 68.91, longitude: 27.03 },
    clock: WallClock("Europe/Helsinki") catch _ { panic("no such zone") },
    first: day(first),
    last: day(last),
    terms: Terms {
      hours: hours("18:00-02:00"),
      max_sun_height: -12.0,
      max_moonlight: 0.1,
      shortest: 60,
      longest: 180,
    },
  }
}

// Counts the outlines that go clockwise around a point, less those that go the other way.
pub fn winding(outlines: [List<Point>], point: Point) -> Int {
  var turns = 0
  for outline in outlines {
    for at, a in outline {
      b = outline[(at + 1) % outline.size]
      if (a.y > point.y) == (b.y > point.y) { continue }
      if a.x + (point.y - a.y) / (b.y - a.y) * (b.x - a.x) > point.x {
        turns += if b.y > a.y { 1 } else { -1 }
      }
    }
  }

  turns
}
