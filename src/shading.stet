// Draws the curved bands of daylight, twilight and moonlight.
import markup
import ./contours { Grid }
import ./layout { Layout }
import ./season { Night }
import ./sky { Place }
import ./timelines { Timeline }
import ./times { SinceNoon, next_noon }

pub const night_color: Str = "#070b1a"
pub const moon_color: Str = "#ffe9a8"

// Each band covers the times when the sun is above its height.
pub table SunBand | height: F64       | color: Str | label: Str {
  astronomical    | -18.0             | "#101c3f"  | "Astronomical"
  nautical        | -12.0             | "#203a70"  | "Nautical"
  civil           | -6.0              | "#5079b3"  | "Civil"
  day             | sky.rising_height | "#a9c8e8"  | "Day"
}

// Each band covers the times with more moonlight than this percentage. They're see-through, and
// add up.
pub const moon_levels = [1, 5, 10, 25, 50]
pub const moon_opacity = 0.19

const row_minutes = 5
const max_slice_pixels = 4

data Row { reading: SinceNoon, is_before_jump: Bool = false }

// The sky is blended from row to row, so each end of a clock's jump has a row on either side of it.
fn rows_for(nights: [Night]) -> List<Row> {
  var jump_ends = Set<SinceNoon>(), rows = List<Row>()
  for night in nights {
    for jump in night.timeline.jumps() { jump_ends.extend([jump.from, jump.to]) }
  }

  for reading in 0..=next_noon {
    if jump_ends.has(reading) { rows.push(Row { reading, is_before_jump: true }) }
    if jump_ends.has(reading) or reading % row_minutes == 0 { rows.push(Row { reading }) }
  }

  rows
}

fn Row.minute_in(self, timeline: Timeline) -> Int {
  reached = timeline.minute_reaching(@reading)
  if not @is_before_jump { return reached }

  // A clock that's set back comes right up to this reading, long before it shows it.
  min(timeline.minute_reaching(@reading - 1) + 1, reached)
}

data Grids { sun_height: Grid, moonlight: Grid }

// Each column is sampled from edge to edge, and its middle is exactly its own night. Its edges
// match its neighbors', except that a clock change leaves a sharp step.
fn sample(page: Layout, place: Place, nights: [Night]) -> Grids {
  rows = rows_for(nights)
  slices = 2 * page.column_width.ceil_div(2 * max_slice_pixels)
  var xs = List<F64>(), sun_heights = List<F64>(), moonlights = List<F64>()
  for position, night in nights {
    moments = rows.map(row => times.moment(row.minute_in(night.timeline)))
    for slice in 0..=slices {
      drift = F64(slice) / F64(slices) - 0.5
      xs.push(page.x(F64(position) + drift))
      for moment in moments {
        seen = place.sky_at(moment, drift)
        sun_heights.push(seen.sun_height)
        moonlights.push(seen.moonlight())
      }
    }
  }

  ys = rows.map(row => layout.y(row.reading))
  Grids {
    sun_height: Grid { xs, ys, values: sun_heights },
    moonlight: Grid { xs, ys, values: moonlights },
  }
}

fn sun_band(sun_height: Grid, band: SunBand) -> Html {
  path = contours.path_data(sun_height.outlines(band.height))
  """
    <path class="{band.name}" fill="{band.color}" d="{path}"/>

    """
}

fn moon_band(moonlight: Grid, percent: Int) -> Html {
  path = contours.path_data(moonlight.outlines(F64(percent) / 100.0))
  """
    <path class="moon-{percent}" fill="{moon_color}" fill-opacity="{moon_opacity}" d="{path}"/>

    """
}

pub fn draw(page: Layout, place: Place, nights: [Night]) -> Html {
  grids = sample(page, place, nights)

  // Moonlight shows through the deeper twilights, and is lost in the brighter ones.
  deep = [SunBand.astronomical, SunBand.nautical].map(band => sun_band(grids.sun_height, band))
  moon = moon_levels.map(percent => moon_band(grids.moonlight, percent))
  bright = [SunBand.civil, SunBand.day].map(band => sun_band(grids.sun_height, band))
  """
    <rect x="{layout.left}" y="{layout.top}" width="{page.width()}" height="{layout.height}" fill="{night_color}"/>
    {deep}{moon}{bright}
    """
}
