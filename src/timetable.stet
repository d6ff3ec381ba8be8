// Writes the plan as CSV. No field can hold a comma, a quote or a line break, so none is quoted.
import time { Date }
import ./clocks { ShownTime, WallClock }
import ./season { Night, Request }
import ./time_text { offset_text, reading_text }

// A Date stops at the year 9999, and that year's last night still has a morning.
fn next_date_text(date: Date) -> Text {
  if date.plus_days(1) is some(next) { "{next}" } else { "10000-01-01" }
}

fn timestamp(evening: Date, shown: ShownTime) -> Text {
  date = if shown.reading.is_next_day() { next_date_text(evening) } else { "{evening}" }
  "{date}T{reading_text(shown.reading)}{offset_text(shown.offset)}"
}

fn row(night: Night, clock: WallClock) -> Text {
  outcome = match night.outcome {
    :tour(tour) => {
      (start, end) = night.times_of(tour, clock)
      "{timestamp(night.date, start)},{timestamp(night.date, end)},{tour.end - tour.start},"
    }
    :no_tour(reason) => ",,,{reason.name}"
  }

  "{night.date},{night.weekday_text()},{outcome}\n"
}

pub fn write(request: Request) -> Text {
  // Each night of the plan that the chart draws is written once, in order.
  claim row.calls.size == request.last.day_number() - request.first.day_number() + 1
  claim before row(listed, _) { season.plan(request).get(row.calls.size) == listed }

  var csv = "night,day,start,end,minutes,reason\n"
  for night in season.plan(request) { csv += row(night, request.clock) }
  csv
}
