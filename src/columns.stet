// Draws each night's column, with the mark for its window and a tooltip that has the exact times.
import markup
import ./clocks { WallClock }
import ./layout { Layout }
import ./passes { Pass }
import ./season { Night }
import ./time_text { length_text, offset_text, reading_text }
import ./timelines { Timeline }
import ./times { SinceNoon, next_noon }
import ./windows { Window }

const max_mark_width = 10.0
const off_color: Str = "#a67fe0"

// A part of a column.
data Stretch { from: SinceNoon, to: SinceNoon, pass: Pass = :only }

// A tour is one stretch, unless the clock changes during it, or repeats some of its times.
fn stretches(timeline: Timeline, tour: Window, clock: WallClock) -> List<Stretch> {
  // The marks cover every minute of the tour, on its own pass of the clock, and no other.
  claim every at in tour.start..tour.end {
    any stretch in result {
      stretch.from <= timeline.readings[at] < stretch.to
        and passes.is_on_pass(stretch.pass, clock, timeline.start + at)
    }
  }

  claim every stretch in result {
    stretch.from < stretch.to and is_within(stretch, timeline, tour, clock)
  }

  tour_passes = passes.between(clock, timeline.start + tour.start, timeline.start + tour.end)
  var found = List<Stretch>()
  for at, reading in timeline.readings[tour.start..tour.end] {
    if edit found.last() is some(last) and last.to == reading and last.pass == tour_passes[at] {
      last.to += 1
    } else {
      found.push(Stretch { from: reading, to: reading + 1, pass: tour_passes[at] })
    }
  }

  found
}

pub fn has_half_mark(night: Night, clock: WallClock) -> Bool {
  night.outcome is :tour(window)
    and stretches(night.timeline, window, clock).any(stretch => stretch.pass is not :only)
}

fn box(class: Str, x: F64, width: F64, stretch: Stretch) -> Html {
  top = layout.y(stretch.from)
  height = layout.y(stretch.to) - top
  """
    <rect class="{class}" x="{x}" y="{top}" width="{width}" height="{height}"/>
    """
}

// `x` and `width` are those of a full mark.
fn mark(x: F64, width: F64, stretch: Stretch) -> Html {
  half = width / 2.0
  match stretch.pass {
    :only => box("window", x, width, stretch)
    :first => box("window", x, half, stretch)
    :second => box("window", x + half, half, stretch)
  }
}

// The sign of a night off is a faint dashed line down its column, which leaves the marks and the
// shading to stand out. A pointer beyond each end keeps it clear whatever the sky. Its look isn't
// in style.html, since a chart with no night off carries nothing of it.
pub fn off_sign(x: F64, top: Int, bottom: Int) -> Html {
  """
    <line class="off" x1="{x}" y1="{top}" x2="{x}" y2="{bottom}" stroke="{off_color}" stroke-opacity=".75" stroke-dasharray="3 3" shape-rendering="crispEdges"/><path class="off-ends" d="M{x},{top}l-3,-6h6zM{x},{bottom}l-3,6h6z" fill="{off_color}"/>
    """
}

fn tour_text(night: Night, window: Window, clock: WallClock) -> Text {
  (from, to) = night.times_of(window, clock)
  var start = reading_text(from.reading)
  var end = reading_text(to.reading)
  if not night.timeline.jumps().is_empty() {
    // On such a night a time alone could mean either of two moments.
    start += " UTC{offset_text(from.offset)}"
    end += " UTC{offset_text(to.offset)}"
  }

  "tour from {start} to {end} ({length_text(window.end - window.start)})"
}

fn tooltip(night: Night, clock: WallClock) -> Text {
  tour = match night.outcome {
    :tour(window) => tour_text(night, window, clock)
    :no_tour(reason) => "no tour ({reason.name})"
  }

  var text = "{night.weekday_text()} {night.date}: {tour}"
  for jump in night.timeline.jumps() {
    text += "; the clock goes from {reading_text(jump.from)} to {reading_text(jump.to)}"
  }

  text
}

pub fn draw(page: Layout, position: Int, night: Night, clock: WallClock) -> Html {
  // A mark is only drawn over the times of the night's window, so a night without one has none.
  claim before box(class, _, _, marked) {
    if class == "window" {
      night.outcome is :tour(tour) and every shown in marked.from..marked.to {
        night.timeline.readings[tour.start..tour.end].has(shown)
      }
    }
  }

  // A mark is never drawn for a pass of the clock on which the guide isn't out.
  claim before mark(_, _, marked) {
    night.outcome is :tour(tour) and is_within(marked, night.timeline, tour, clock)
  }

  // Every night off has the sign, and no other night does.
  claim off_sign.calls.size == if night.outcome is :no_tour(:off) { 1 } else { 0 }

  left = F64(page.column_left(position))
  width = F64(page.column_width)
  var parts: List<Html> = [box("column", left, width, Stretch { from: 0, to: next_noon })]
  for jump in night.timeline.jumps() {
    // A clock can be set back to before noon, which is above the chart.
    changed = Stretch { from: max(min(jump.from, jump.to), 0), to: max(jump.from, jump.to) }
    parts.push(box("change", left, width, changed))
  }

  if night.outcome is :tour(window) {
    mark_width = min((width * 0.6).round(), max_mark_width)
    for stretch in stretches(night.timeline, window, clock) {
      parts.push(mark(left + (width - mark_width) / 2.0, mark_width, stretch))
    }
  }

  if night.outcome is :no_tour(:off) {
    parts.push(off_sign(left + width / 2.0, layout.top, layout.bottom))
  }

  "<g class=\"night\"><title>{tooltip(night, clock)}</title>{parts}</g>\n"
}

// This states the rule for the claims. The tour has each of the stretch's times, on that pass.
spec fn is_within(stretch: Stretch, timeline: Timeline, tour: Window, clock: WallClock) -> Bool {
  every shown in stretch.from..stretch.to {
    any at in tour.start..tour.end {
      timeline.readings.get(at) == shown
        and passes.is_on_pass(stretch.pass, clock, timeline.start + at)
    }
  }
}
