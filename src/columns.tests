import ./clocks { Change, Offset }
import ./readback { marks_of }
import ./samples { Minutes, change, clock_through, day }

// Returns the minutes after noon that are marked `x` pixels across the page, once for each mark.
fn marked_at(group: Str, x: F64) -> List<Int> {
  marks_of(group)
    .filter(mark => mark.x < x < mark.x + mark.width)
    .flat_map(mark => List.filled_by(mark.to - mark.from, at => mark.from + at))
    .sorted()
}

// Draws a tour on each night around 8 December. The left half of its mark has to have just those of
// its minutes whose time the clock hasn't shown before, and the right those that it won't show
// again.
fn expect_marks(clock: WallClock, wait: Int, length: Int) {
  var showings = Map<Int, List<Int>>()
  for minute in day("2026-12-05").day_number() * 1440..day("2026-12-12").day_number() * 1440 {
    showings.get_or_insert(minute + clock.offset_at(minute), []).push(minute)
  }

  for date in day("2026-12-06").through(day("2026-12-09")) {
    timeline = clock.night_of(date)

    // No tour has a time from before its night's noon.
    var start = wait
    while timeline.readings.get(start) is some(reading) and reading < 0 { start += 1 }
    var end = start, left = List<Int>(), right = List<Int>()
    while end < start + length and timeline.readings.get(end) is some(reading) and reading >= 0 {
      minute = timeline.start + end
      same_time = showings.get(minute + clock.offset_at(minute)) else panic("never shown")
      if same_time.first() == minute { left.push(reading) }
      if same_time.last() == minute { right.push(reading) }
      end += 1
    }

    if end == start { continue }
    night = Night { date, timeline, outcome: :tour(Window { start, end }) }
    group = draw(Layout(1), 0, night, clock).text()

    // The mark is from 617 to 627 pixels across.
    expect [616.9, 617.1, 621.9, 622.1, 626.9, 627.1].map(x => marked_at(group, x))
      == [[], left.sorted(), left.sorted(), right.sorted(), right.sorted(), []]
  }
}

test "however the clock changes, a mark has each minute of its tour on its own pass, and no other" (
  before: Offset,
  after: Offset,
  minutes: Minutes,
  wait: Minutes,
  length: Minutes,
) {
  clock = clock_through(before, Change { date: day("2026-12-08"), minutes, offset: after })
  expect_marks(clock, wait, 2 * length + 1)
}

test "a mark is on its own pass across noon, and through several changes in a night" {
  typed = each(
    // Back across noon, from noon, and to noon
    "08T12:30=+01:00",
    "08T12:00=+01:00",
    "08T13:00=+01:00",
    // Back twice, back and then forward, and back into time that was skipped
    "08T14:00=+01:00 08T15:01=+00:00",
    "08T14:00=+01:00 08T14:01=+02:00",
    "08T13:00=+03:00 08T14:30=+02:00",
  )
  changes = typed.words().map(word => change("2026-12-{word}"))
  (wait, length) = each((0, 9999), (10, 15), (80, 60), (130, 20))
  expect_marks(WallClock("+02:00", changes), wait, length)
}
