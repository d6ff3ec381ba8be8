// Draws a small moon above each night on which the moon is new, full or at a quarter.
import markup
import ./layout { Layout }
import ./season { Night }
import ./sky { Phase, Place }
import ./times

fn phase_during(night: Night) -> Phase? {
  timeline = night.timeline
  after = sky.latest_phase(times.moment(timeline.start + timeline.readings.size))
  if sky.latest_phase(times.moment(timeline.start)) == after { none } else { after }
}

// The lit part, as path data that starts from the top of a disk of radius 5.
const right_half: Str = "a5,5 0 0 1 0,10z"
const left_half: Str = "a5,5 0 0 0 0,10z"

// From the southern hemisphere the moon is seen the other way up.
table lit_part(phase: Phase, is_south: Bool) -> Str {
  :new_moon      | _     => ""
  :full_moon     | _     => "a5,5 0 0 1 0,10a5,5 0 0 1 0,-10z"
  :first_quarter | false => right_half
  :first_quarter | true  => left_half
  :last_quarter  | false => left_half
  :last_quarter  | true  => right_half
}

pub fn draw(page: Layout, place: Place, nights: [Night]) -> Html {
  var moons = List<Html>()
  for position, night in nights {
    phase = phase_during(night) else continue
    x = page.x(F64(position))
    y = layout.top - 13
    lit = lit_part(phase, place.latitude < 0.0)
    moons.push("""
      <g><title>{phase.name.replace("_", " ")}</title><circle class="disk" cx="{x}" cy="{y}" r="5"/><path class="lit" d="M{x},{y - 5}{lit}"/></g>

      """)
  }

  "{moons}"
}
