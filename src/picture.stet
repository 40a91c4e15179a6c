// Draws a design as an SVG, for the customer to judge its look. One unit is a tenth of a
// millimeter.
import markup
import ./catalog { Millimeters }
import ./design { Design, Layout, Move, Placed }
import ./measure

const margin = 30
const font_size = 50
const letter_width = 32  // A monospaced letter takes about 0.6 of its font's size.

// The picture is the size of the real thing.
pub fn svg(layout: Layout) -> Text {
  match layout {
    :plain(drawn) => image(frame_of(drawn), threads(drawn))
    :placed(designs) => side_by_side(designs)
  }
}

// Each design has a column, which is wide enough for the name at its top.
fn side_by_side(designs: [Placed]) -> Text {
  var columns = List<Html>(), width = 0, height = 0
  heading = margin + font_size
  for placed in designs {
    frame = frame_of(placed.design)
    column_width = max(frame.width, placed.name.size * letter_width + 2 * margin)
    middle = width + column_width / 2
    (across, down) = (middle - frame.width / 2 - frame.left, heading - frame.top)
    columns.push("""
      <text x="{middle}" y="{heading}" font-family="monospace" font-size="{font_size}" text-anchor="middle" fill="#000000">{placed.name}</text>
      <g transform="translate({across} {down})">{threads(placed.design)}</g>
      """)

    width += column_width
    height = max(height, heading + frame.height)
  }

  image(Frame { left: 0, top: 0, width, height }, columns)
}

data Frame { left: Int, top: Int, width: Int, height: Int }

fn frame_of(drawn: Design) -> Frame {
  holes = measure.holes(drawn.moves)
  size = measure.size(holes)
  Frame {
    left: (holes.map(hole => hole.x).min() else 0) - margin,
    top: -(holes.map(hole => hole.y).max() else 0) - margin,
    width: size.width + 2 * margin,
    height: size.height + 2 * margin,
  }
}

fn image(frame: Frame, layers: List<Html>) -> Text {
  Frame { left, top, width, height } = frame
  (width_mm, height_mm) = ("{Millimeters.units(width)}mm", "{Millimeters.units(height)}mm")
  whole: Html = """
    <svg xmlns="http://www.w3.org/2000/svg" width="{width_mm}" height="{height_mm}" viewBox="{left} {top} {width} {height}">
    <rect x="{left}" y="{top}" width="{width}" height="{height}" fill="#e9e6df"/>
    <g fill="none" stroke-linecap="round" stroke-linejoin="round">{layers}</g>
    </svg>
    """

  whole.xml()
}

// A dark edge around each thread keeps a pale one visible.
fn threads(drawn: Design) -> List<Html> {
  var layers = List<Html>()
  for at, outline in outlines(drawn.moves) {
    layers.push("""
      <path d="{outline}" stroke="#000000" stroke-opacity="0.35" stroke-width="5"/>
      <path d="{outline}" stroke="{drawn.colors[at]}" stroke-width="3.5"/>
      """)
  }

  layers
}

// An SVG path for each thread. Its y goes down, where a design's goes up.
fn outlines(moves: [Move]) -> List<Text> {
  var paths = List<Text>(), is_cut = true
  for move in moves {
    match move {
      :change_thread => {
        paths.push("")
        is_cut = true
      }
      :trim => is_cut = true
      :jump(_) => {}
      :stitch(to) => {
        edit path = paths.last() else panic("a design begins with a thread")

        // `h0` makes a lone stitch show as a dot.
        path.add(if is_cut { "M{to.x} {-to.y}h0" } else { "L{to.x} {-to.y}" })
        is_cut = false
      }
    }
  }

  paths
}
