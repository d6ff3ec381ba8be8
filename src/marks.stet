// Works out the parts of a tour's mark, and draws each in the half for its pass of the clock.
import markup
import ./clocks { WallClock }
import ./layout { Stretch }
import ./passes { Pass, is_on_pass }
import ./timelines { Timeline }
import ./windows { Window }

const max_width = 10.0

pub data Part { stretch: Stretch, pass: Pass }

pub fn Part.is_half(self) -> Bool { @pass is not :only }

// A mark is one part, unless the clock changes during the tour, or repeats some of its times.
pub fn parts_of(tour: Window, timeline: Timeline, clock: WallClock) -> List<Part> {
  // The parts cover every minute of the tour, on its own pass of the clock, and no other.
  claim every at in tour.start..tour.end {
    any part in result {
      part.stretch.from <= timeline.readings[at] < part.stretch.to
        and is_on_pass(part.pass, clock, timeline.start + at)
    }
  }

  claim every part in result {
    part.stretch.from < part.stretch.to and is_within(part, tour, timeline, clock)
  }

  tour_passes = passes.between(clock, timeline.start + tour.start, timeline.start + tour.end)
  var parts = List<Part>()
  for at, reading in timeline.readings[tour.start..tour.end] {
    pass = tour_passes[at]
    if edit parts.last() is some(last) and last.stretch.to == reading and last.pass == pass {
      last.stretch.to += 1
    } else {
      parts.push(Part { stretch: Stretch { from: reading, to: reading + 1 }, pass })
    }
  }

  parts
}

pub fn draw(column_left: F64, column_width: F64, part: Part) -> Html {
  full = min((column_width * 0.6).round(), max_width)
  left = column_left + (column_width - full) / 2.0
  half = full / 2.0
  (x, width) = match part.pass {
    :only => (left, full)
    :first => (left, half)
    :second => (left + half, half)
  }

  """
    <rect class="window" x="{x}" y="{part.stretch.top()}" width="{width}" height="{part.stretch.height()}"/>
    """
}

// This states the rule for the claims. The tour has each of the part's times, on that pass.
pub spec fn is_within(part: Part, tour: Window, timeline: Timeline, clock: WallClock) -> Bool {
  every shown in part.stretch.from..part.stretch.to {
    any at in tour.start..tour.end {
      timeline.readings.get(at) == shown and is_on_pass(part.pass, clock, timeline.start + at)
    }
  }
}
