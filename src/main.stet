// dark-hours: charts a season's twilight and moonlight, and the best tour window of each night.
import cli
import io
import ./chart
import ./options { Options }

fn main() -> u8 {
  given = cli.read<Options>("dark-hours") catch e { return cli.report(e) }
  request = given.request() catch e { return cli.report(cli.invalid("dark-hours", e.message)) }
  svg = chart.draw(request, given.title)
  io.save_or_print(given.out?.path(), add => add(svg)) catch e {
    return io.report(1, "dark-hours: {e}")
  }

  0
}
