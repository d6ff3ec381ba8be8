// A line of text on the page. Its class in style.html gives its look.
import markup

pub fn label(class: Str, x: F64, y: F64, text: Str) -> Html {
  """
    <text class="{class}" x="{x}" y="{y}">{text}</text>

    """
}
