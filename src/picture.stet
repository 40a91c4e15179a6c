// Draws a design as an SVG, for the customer to judge its look. One unit is a tenth of a
// millimeter.
import markup
import ./catalog { Millimeters }
import ./design { Design, Move }
import ./measure

const margin = 30

// The picture is the size of the real thing. A dark edge around each thread keeps a pale one
// visible.
pub fn svg(drawn: Design) -> Text {
  holes = measure.holes(drawn.moves)
  size = measure.size(holes)
  (width, height) = (size.width + 2 * margin, size.height + 2 * margin)
  left = (holes.map(hole => hole.x).min() else 0) - margin
  top = -(holes.map(hole => hole.y).max() else 0) - margin

  var layers = List<Html>()
  for at, outline in outlines(drawn.moves) {
    layers.push("""
      <path d="{outline}" stroke="#000000" stroke-opacity="0.35" stroke-width="5"/>
      <path d="{outline}" stroke="{drawn.colors[at]}" stroke-width="3.5"/>
      """)
  }

  (width_mm, height_mm) = ("{Millimeters.units(width)}mm", "{Millimeters.units(height)}mm")
  image: Html = """
    <svg xmlns="http://www.w3.org/2000/svg" width="{width_mm}" height="{height_mm}" viewBox="{left} {top} {width} {height}">
    <rect x="{left}" y="{top}" width="{width}" height="{height}" fill="#e9e6df"/>
    <g fill="none" stroke-linecap="round" stroke-linejoin="round">{layers}</g>
    </svg>
    """

  image.xml()
}

// An SVG path for each thread. Its y goes down, where a design's goes up.
fn outlines(moves: [Move]) -> List<Text> {
  var paths = List<Text>(), is_cut = true
  for move in moves {
    match move {
      :change_thread => {
        paths.push("")
        is_cut = true
      }
      :trim => is_cut = true
      :jump(_) => {}
      :stitch(to) => {
        edit path = paths.last() else panic("a design begins with a thread")

        // `h0` makes a lone stitch show as a dot.
        path.add(if is_cut { "M{to.x} {-to.y}h0" } else { "L{to.x} {-to.y}" })
        is_cut = false
      }
    }
  }

  paths
}
