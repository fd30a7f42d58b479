// Draws an episode's number in an outlined badge, so that nobody takes it for part of a reference.
import markup
import ./drawing { ink }
import ./lettering { Face }

const height = 16
const padding = 5  // on each side of the digits

pub fn width(number: Int) -> Int { Face.number.width("{number}") + 2 * padding }

// It's dark on white, whatever the card's color, so that it survives a photocopier.
pub fn draw(number: Int, left: Int, top: Int) -> Html {
  size = Face.number.size
  """
    <g class="badge">
    <rect x="{left}" y="{top}" width="{width(number)}" height="{height}" rx="{height / 2}" fill="#fff" stroke="{ink}" stroke-width="1"/>
    <text x="{left + width(number) / 2}" y="{top + size + 1}" font-size="{size}" font-weight="700" text-anchor="middle">{number}</text>
    </g>

    """
}
