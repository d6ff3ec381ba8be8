// Draws each night's column, with the mark for its tour and a tooltip that has the exact times.
import markup
import ./clocks { WallClock }
import ./layout { Layout, Stretch }
import ./marks
import ./season { Night }
import ./time_text { length_text, offset_text, reading_text }
import ./times { next_noon }
import ./windows { Window }

const off_color: Str = "#a67fe0"

// A box is a whole column, or a clock change in it. It can't be a mark, so that `draw`'s claim on
// marks.draw covers them all.
type BoxClass = column | change

fn box(class: BoxClass, x: F64, width: F64, stretch: Stretch) -> Html {
  """
    <rect class="{class.name}" x="{x}" y="{stretch.top()}" width="{width}" height="{stretch.height()}"/>
    """
}

// The sign of a night off is a faint dashed line down its column, which leaves the marks and the
// shading to stand out. A pointer beyond each end keeps it clear whatever the sky. Its look isn't
// in style.html, since a chart with no night off carries nothing of it.
pub fn off_sign(x: F64, top: Int, bottom: Int) -> Html {
  """
    <line class="off" x1="{x}" y1="{top}" x2="{x}" y2="{bottom}" stroke="{off_color}" stroke-opacity=".75" stroke-dasharray="3 3" shape-rendering="crispEdges"/><path class="off-ends" d="M{x},{top}l-3,-6h6zM{x},{bottom}l-3,6h6z" fill="{off_color}"/>
    """
}

fn tour_text(night: Night, tour: Window, clock: WallClock) -> Text {
  (from, to) = night.times_of(tour, clock)
  var start = reading_text(from.reading)
  var end = reading_text(to.reading)
  if not night.timeline.jumps().is_empty() {
    // On such a night a time alone could mean either of two moments.
    start += " UTC{offset_text(from.offset)}"
    end += " UTC{offset_text(to.offset)}"
  }

  "tour from {start} to {end} ({length_text(tour.end - tour.start)})"
}

fn tooltip(night: Night, clock: WallClock) -> Text {
  outcome = match night.outcome {
    :tour(tour) => tour_text(night, tour, clock)
    :no_tour(reason) => "no tour ({reason.name})"
  }

  var text = "{night.weekday_text()} {night.date}: {outcome}"
  for jump in night.timeline.jumps() {
    text += "; the clock goes from {reading_text(jump.from)} to {reading_text(jump.to)}"
  }

  text
}

// The legend only explains half marks if some column has one.
pub data Column { svg: Html, has_half_mark: Bool }

pub fn draw(page: Layout, position: Int, night: Night, clock: WallClock) -> Column {
  // A mark is only drawn over the times of the night's tour, on the pass of the clock on which the
  // guide is out. So a night without a tour has none.
  claim before marks.draw(_, _, marked) {
    night.outcome is :tour(tour) and marks.is_within(marked, tour, night.timeline, clock)
  }

  // Every night off has the sign, and no other night does.
  claim off_sign.calls.size == if night.outcome is :no_tour(:off) { 1 } else { 0 }

  left = F64(page.column_left(position))
  width = F64(page.column_width)
  var shapes: List<Html> = [box(:column, left, width, Stretch { from: 0, to: next_noon })]
  for jump in night.timeline.jumps() {
    // A clock can be set back to before noon, which is above the chart.
    changed = Stretch { from: max(min(jump.from, jump.to), 0), to: max(jump.from, jump.to) }
    shapes.push(box(:change, left, width, changed))
  }

  var has_half_mark = false
  if night.outcome is :tour(tour) {
    mark = marks.parts_of(tour, night.timeline, clock)
    for part in mark { shapes.push(marks.draw(left, width, part)) }
    has_half_mark = mark.any(part => part.is_half())
  }

  if night.outcome is :no_tour(:off) {
    shapes.push(off_sign(left + width / 2.0, layout.top, layout.bottom))
  }

  svg: Html = "<g class=\"night\"><title>{tooltip(night, clock)}</title>{shapes}</g>\n"
  Column { svg, has_half_mark }
}
