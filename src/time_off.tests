import zone
import ./samples { day, nights_off }

// Returns the days of the month that are off, from Monday 28 December to Tuesday 5 January.
fn days_off(typed: Str) -> List<Int> {
  dates = day("2026-12-28").through(day("2027-01-05"))
  dates.filter(date => is_off(date, nights_off(typed))).map(date => Int(date.day))
}

test "a weekday, a date and a range with both its ends are off, and may overlap" {
  expect days_off("Mon") == [28, 4]
  expect days_off(each("2026-12-30", "2026-12-30..2026-12-30")) == [30]
  expect days_off("2026-12-31..2027-01-02") == [31, 1, 2]
  expect days_off("Sun 2027-01-02..2027-01-04 Sun 2026-12-29") == [29, 2, 3, 4]
  expect days_off("0000-01-01..9999-12-31").size == 9
  expect days_off(each("", "2025-12-30", "2027-01-06..2027-02-01")).is_empty()
}

test "a weekday is spelled as in the tooltips, in any year" (date: Date) {
  named = weekday_names.filter(name => is_off(date, nights_off(name)))
  expect named.join(" ") == zone.format("%a", date.start_of_day())
}

test "anything else is refused, and so is a range that runs backwards" {
  expect TimeOff.read(
    each(
      "",
      "mon",
      "Monday",
      "Mon..Tue",
      "Mon,Tue",
      "2027-02-29",
      "2026-12-24..",
      "..2026-12-24",
      "2026-12-24...2026-12-26",
      "2026-12-24..2026-12-25..2026-12-26",
      "2027-01-01..2026-12-31",
    )
  ) is none
}

test "time off reads back as it's written" (given: TimeOff) {
  expect TimeOff.read("{given}") == given
}
