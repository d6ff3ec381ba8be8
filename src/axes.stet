// Draws the dates, the hours and the edges of the working hours.
import markup
import time
import ./labels { label }
import ./layout { Layout }
import ./season { Night }
import ./time_text { reading_text }
import ./times { SinceNoon, next_noon }
import ./tour_terms { Hours }

// Columns this wide have room for a number each.
const numbered_column_width = 16

fn level_line(class: Str, page: Layout, reading: SinceNoon) -> Html {
  """
    <path class="{class}" d="M{layout.left},{layout.y(reading)}H{page.right()}"/>

    """
}

fn upright_line(class: Str, x: F64, overhang: Int) -> Html {
  """
    <path class="{class}" d="M{x},{layout.top - overhang}V{layout.bottom + overhang}"/>

    """
}

pub fn hours(page: Layout) -> Html {
  var parts = List<Html>()
  for reading in 0..=next_noon by 60 {
    is_major = reading % 360 == 0
    weight = if is_major { " major" } else { "" }
    baseline = layout.y(reading) + 4.0
    text = reading_text(reading)
    parts.push(level_line("grid{weight}", page, reading))
    parts.push(label("end{weight}", F64(layout.left - 10), baseline, text))
    parts.push(label("start{weight}", F64(page.right() + 10), baseline, text))
  }

  "{parts}"
}

pub fn working_hours(page: Layout, working: Hours) -> Html {
  // A line has working time on just one side of it. There's none above or below the chart.
  claim before level_line(_, _, ruled) {
    tour_terms.is_at_work(working, ruled - 1) != tour_terms.is_at_work(working, ruled)
  }

  if working.start == working.end { return "" }

  // Noon is at both ends of a column. Work starts at the top one, and ends at the bottom one.
  start = working.start.since_noon()
  end = if working.end.since_noon() == 0 { next_noon } else { working.end.since_noon() }
  "{level_line("working", page, start)}{level_line("working", page, end)}"
}

// Returns as much of a month's name as fits in `room` pixels.
fn month_text(date: time.Date, room: Int) -> Text? {
  name = time.month_names[date.month - 1]
  if room >= 120 {
    "{name} {date.year}"
  } else if room >= 70 {
    "{name[..3]} {date.year}"
  } else if room >= 32 {
    "{name[..3]}"
  } else {
    none
  }
}

pub fn dates(page: Layout, nights: [Night]) -> Html {
  var parts = List<Html>()
  for position, night in nights {
    date = night.date
    left = F64(page.column_left(position))
    if date.day == 1 { parts.push(upright_line("grid major", left, 0)) }

    // The last month's name may run on into the margin.
    room = (time.days_in_month(date.year, date.month) - date.day + 1) * page.column_width
    room_on_page = min(room, page.page_width() - page.column_left(position))
    if (date.day == 1 or position == 0) and month_text(date, room_on_page) is some(month) {
      parts.push(label("month", left, F64(layout.top - 44), month))
      parts.push(label("month", left, F64(layout.bottom + 38), month))
    }

    if page.column_width >= numbered_column_width or date.day is 1 | 5 | 10 | 15 | 20 | 25 {
      middle = page.x(F64(position))
      parts.push(upright_line("grid", middle, 4))
      parts.push(label("date", middle, F64(layout.top - 26), "{date.day}"))
      parts.push(label("date", middle, F64(layout.bottom + 18), "{date.day}"))
    }
  }

  "{parts}"
}
