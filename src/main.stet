// dark-hours: charts a season's twilight and moonlight, and the best tour window of each night.
import cli
import io
import ./chart
import ./options { Options }
import ./season
import ./timetable

// A chart is only drawn for the request that the command line stands for.
claim before chart.draw(drawn, _) {
  any cli.read<Options>(_, _, _, _, _) returned typed { identical(drawn, typed.request()) }
}

// The same goes for a list.
claim before timetable.write(listed) {
  any cli.read<Options>(_, _, _, _, _) returned typed { identical(listed, typed.request()) }
}

// The computer is never set to work on a season of more than about ten years.
claim before season.plan(planned) {
  planned.last.day_number() - planned.first.day_number() + 1 <= 3660
}

fn main() -> u8 {
  given = cli.read<Options>("dark-hours", reject_repeats: true) catch e { return cli.report(e) }
  request = given.request() catch e { return cli.report(cli.invalid("dark-hours", e.message())) }
  text = if given.list { timetable.write(request) } else { chart.draw(request, given.title) }
  io.save_or_print(given.out?.path(), add => add(text)) catch e {
    return io.report(1, "dark-hours: {e}")
  }

  // These come last, so that a run that gives no chart or list has only its error.
  for stray in given.outside_the_chart() {
    io.print_error("dark-hours: warning: {stray} is outside the charted nights")
  }

  0
}
