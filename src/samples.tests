// Requests that the tests of several modules share.
import time { Date }
import ./clocks { WallClock }
import ./season { Request }
import ./sky { Place }
import ./windows { Hours, Terms }

pub fn day(text: Str) -> Date { Date.parse(text) else panic("not a date") }
pub fn hours(text: Str) -> Hours { Hours.read(text) else panic("not hours") }

pub fn inari(first: Str, last: Str) -> Request {
  Request {
    place: Place { latitude: 68.91, longitude: 27.03 },
    clock: WallClock("Europe/Helsinki") catch _ { panic("no such zone") },
    first: day(first),
    last: day(last),
    terms: Terms {
      hours: hours("18:00-02:00"),
      max_sun_height: -12.0,
      max_moonlight: 0.1,
      shortest: 60,
      longest: 180,
    },
  }
}
