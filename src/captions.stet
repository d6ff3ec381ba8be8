// The heading above the chart, and the legend and the terms below it.
import markup
import ./columns
import ./labels { label }
import ./layout
import ./season { Night, Request }
import ./shading { SunBand }
import ./sky { Place }
import ./time_text { length_text }
import ./tour_terms { Terms, UsualStart }

fn place_text(place: Place) -> Text {
  "{place.latitude.abs().round_to(4)}°{if place.latitude < 0.0 { "S" } else { "N" }} "
    + "{place.longitude.abs().round_to(4)}°{if place.longitude < 0.0 { "W" } else { "E" }}"
}

fn count_off(nights: [Night]) -> Int { nights.count(night => night.outcome is :no_tour(:off)) }

// A tour counts if the clock shows the usual time at its start, whether or not it was moved there.
fn usual_text(usual: UsualStart, tours: Int, nights: [Night]) -> Text {
  on_time = nights.count(night => {
    night.outcome is :tour(tour) and night.timeline.readings[tour.start] == usual.reading
  })

  "usual start {usual} on {on_time} of {tours.with_noun("tour", "tours")}"
}

pub fn heading(title: Str, request: Request, nights: [Night]) -> Html {
  marked = nights.count(night => night.outcome is :tour(_))
  off = count_off(nights)
  facts = "{place_text(request.place)} · {request.first} to {request.last} · clock: "
    + "{request.clock.name} · a tour fits on {marked} of {nights.size.with_noun("night", "nights")}"
    + (if off > 0 { " · {off} off" } else { "" })
    + (if request.usual is some(usual) { " · {usual_text(usual, marked, nights)}" } else { "" })
  left = F64(layout.left)
  "{label("title", left, 38.0, title)}{label("facts", left, 61.0, facts)}"
}

fn terms_text(terms: Terms) -> Text {
  length = if terms.shortest == terms.longest {
    length_text(terms.longest)
  } else {
    "{length_text(terms.shortest)} to {length_text(terms.longest)}"
  }

  hours = if terms.hours.start == terms.hours.end { "at any hour" } else { "within {terms.hours}" }
  step = if terms.step.minutes > 1 { ", on a {length_text(terms.step.minutes)} step" } else { "" }
  "A tour lasts {length}, {hours}{step}, with the sun at least {terms.max_sun_height.abs()}° below "
    + "the horizon and moonlight at most {(terms.max_moonlight * 100.0).round_to(4)}%. "
    + "A column is the night that begins on its date."
}

const heading_y = layout.bottom + 72
const swatch_y = layout.bottom + 80
const swatch_height = 14
const caption_y = layout.bottom + 109

// Under the captions come a line on the terms and then, if it's needed, one on half marks.
const line_height = 16
const terms_y = layout.bottom + 137
const halves_y = terms_y + line_height

// The legend's groups stand in a row. The sun's has a swatch for each band, and one for night.
const group_gap = 40
const sun_swatch_width = 84
const moon_swatch_width = 56
const sun_x = layout.left
const moon_x = sun_x + (SunBand.all.size + 1) * sun_swatch_width + group_gap
const tours_x = moon_x + shading.moon_levels.size * moon_swatch_width + group_gap

// Each sign in the group for tours leaves room for its caption before the next.
const working_x = tours_x + 104
const change_x = working_x + 112
const off_x = change_x + 100

fn swatch(x: Int, width: Int, color: Str, opacity: F64 = 1.0) -> Html {
  """
    <rect x="{x}" y="{swatch_y}" width="{width}" height="{swatch_height}" fill="{color}" fill-opacity="{opacity}"/>

    """
}

fn caption(x: Int, text: Str) -> Html { label("caption", F64(x), F64(caption_y), text) }
fn group_heading(x: Int, text: Str) -> Html { label("major", F64(x), F64(heading_y), text) }

fn sun_legend() -> Html {
  shades =
    SunBand.all.reversed().map(band => (band.color, band.label)) + [(shading.night_color, "Night")]
  var parts: List<Html> = [group_heading(sun_x, "Daylight and twilight")]
  for at, (color, name) in shades {
    x = sun_x + at * sun_swatch_width
    parts.push(swatch(x, sun_swatch_width, color))
    parts.push(caption(x, name))
  }

  "{parts}"
}

// The swatches are stacked as the bands are, so that they come out in the same colors.
fn moon_legend() -> Html {
  right = moon_x + moon_swatch_width * shading.moon_levels.size
  var parts: List<Html> = [
    group_heading(moon_x, "Moonlight (the brightest full moon is 100%)"),
    swatch(moon_x, right - moon_x, shading.night_color),
  ]
  for at, percent in shading.moon_levels {
    x = moon_x + at * moon_swatch_width
    parts.push(swatch(x, right - x, shading.moon_color, shading.moon_opacity))
    parts.push(caption(x, "{percent}%+"))
  }

  "{parts}"
}

fn tours_legend() -> Html {
  """
    {group_heading(tours_x, "Tours")}<path class="window" d="M{tours_x},{swatch_y}h4v14h-4zm7,0h4v14h-4zm7,0h4v14h-4z"/>
    {caption(tours_x, "Best window")}<path class="working" d="M{working_x},{swatch_y + 7}h76"/>
    {caption(working_x, "Working hours")}<path class="change" d="M{change_x},{swatch_y}h6v14h-6z"/>
    {caption(change_x, "Clock change")}
    """
}

fn off_legend() -> Html {
  sign = columns.off_sign(F64(off_x + 3), swatch_y + 2, swatch_y + swatch_height - 3)
  "{sign}\n{caption(off_x, "Night off")}"
}

const halves_text: Str = "Where the clock repeats a time, a mark's left half is the first pass, before the clock goes back, and its right half is the second pass."

fn footnote(y: Int, text: Str) -> Html { label("facts", F64(layout.left), F64(y), text) }

pub fn legend(terms: Terms, nights: [Night], has_half_mark: Bool) -> Html {
  off: Html = if count_off(nights) > 0 { off_legend() } else { "" }
  rule = footnote(terms_y, terms_text(terms))
  halves: Html = if has_half_mark { footnote(halves_y, halves_text) } else { "" }
  "{sun_legend()}{moon_legend()}{tours_legend()}{off}{rule}{halves}"
}
