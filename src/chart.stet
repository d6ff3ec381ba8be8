// Puts the parts of the chart together as an SVG file.
import markup
import ./axes
import ./captions
import ./columns
import ./layout { Layout }
import ./phases
import ./season { Request }
import ./shading

const style: Html = embed "style.html"
const page_height = layout.bottom + 160

pub fn draw(request: Request, title: Str) -> Text {
  // Each night of the plan is drawn once, in its own place.
  claim columns.draw.calls.size == request.last.day_number() - request.first.day_number() + 1
  claim before columns.draw(on_page, place, drawn, _) {
    place == columns.draw.calls.size
      and season.plan(request).get(place) == drawn
      and on_page == Layout(season.plan(request).size)
  }

  nights = season.plan(request)
  page = Layout(nights.size)
  var night_columns = List<Html>(), has_half_mark = false
  for position, night in nights {
    column = columns.draw(page, position, night, request.clock)
    if column.has_half_mark { has_half_mark = true }
    night_columns.push(column.svg)
  }

  width = page.page_width()
  svg: Html = """
    <svg xmlns="http://www.w3.org/2000/svg" width="{width}" height="{page_height}" viewBox="0 0 {width} {page_height}">
    <title>{title}</title>
    {style}<rect class="page" width="{width}" height="{page_height}"/>
    {shading.draw(page, request.place, nights)}
    {axes.hours(page)}{axes.dates(page, nights)}{axes.working_hours(page, request.terms.hours)}
    {phases.draw(page, request.place, nights)}{night_columns}{captions.heading(title, request, nights)}{captions.legend(request.terms, nights, has_half_mark)}</svg>

    """
  svg.xml()
}
