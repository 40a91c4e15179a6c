// A design, and the plain text that it's written in:
//
//     thread #1f3a93
//     jump -10 0
//     stitch -10 0
//     stitch -7.5 0.4
//     trim
import ./catalog { Millimeters }

// Several times what the back of a jacket takes.
pub const max_moves = 500_000
pub const max_threads = 500
pub const max_placements = 8

// Tenths of a millimeter from the hoop's center. x goes right, and y goes up.
pub type Coordinate = Int where -max_coordinate <= it <= max_coordinate
pub const max_coordinate = 10_000
pub data Point { x: Coordinate, y: Coordinate }

// A stitch goes to a point and makes a hole there. A jump goes there without one, and pulls the
// thread along. A trim and a change of thread both cut the thread.
pub type Move = stitch(Point) | jump(Point) | trim | change_thread

pub type Color = Text where is_color(it)

fn is_color(text: Str) -> Bool {
  digits = text.strip_prefix("#") else return false
  digits.size == 6 and digits.bytes.all(digit => digit is '0'..='9' | 'a'..='f')
}

// The colors are kept apart from the moves, one for each change of thread, so that two designs that
// differ only in color have equal moves.
pub data Design { moves: List<Move>, colors: List<Color> }
  where moves.size <= max_moves and colors.size == moves.count(move => move is :change_thread)

pub type PlacementName = Text where is_placement_name(it)

fn is_placement_name(text: Str) -> Bool {
  1 <= text.size <= 30 and text.bytes.all(byte => byte is 'a'..='z' | '0'..='9' | '-')
}

// What a design is called if it has no `place` line.
pub const main_name: PlacementName = "main"

// The design for one place on the garment, such as the chest.
pub data Placed { name: PlacementName, hoop_name: Text, design: Design }

// What one text or one picture holds.
pub type Layout = plain(Design) | placed(List<Placed>)

// ## Reading

pub table Mistake | words: Literal {
  unknown_command | "write `thread #RRGGBB`, `stitch X Y`, `jump X Y` or `trim`"
  bad_color       | "a color is # and six hex digits"
  bad_position    | "a position is from -1000 to 1000 mm, with at most one decimal place"
  no_thread       | "a design begins with `thread`"
  no_stitches     | "the design ends without a stitch"
  too_many_moves  | "a design has at most 500,000 commands"
  too_many_colors | "a design has at most 500 threads"
}

pub data Unreadable { line: Int, mistake: Mistake }

pub fn parse(text: Str) -> Design {
  var moves = List<Move>(), colors = List<Color>(), line = 0
  with_line_feeds = text.replace("\r\n", "\n").replace("\r", "\n")
  for words in with_line_feeds.trim_prefix("\u{feff}").trim_end().split('\n') {
    line += 1
    if words.is_blank() or words.trim_start().starts_with("//") { continue }
    move = parse_command(words, edit colors) catch mistake { fail Unreadable { line, mistake } }
    if colors.is_empty() { fail Unreadable { line, mistake: :no_thread } }
    if colors.size > max_threads { fail Unreadable { line, mistake: :too_many_colors } }
    if moves.size == max_moves { fail Unreadable { line, mistake: :too_many_moves } }
    moves.push(move)
  }

  if not moves.any(move => move is :stitch(_)) { fail Unreadable { line, mistake: :no_stitches } }
  Design { moves, colors }
}

// A change of thread also adds its color to `colors`.
fn parse_command(line: Str, edit colors: List<Color>) -> Move {
  var words = line.words()
  match (words.next(), words.next(), words.next(), words.next()) {
    (some("stitch"), some(x), some(y), none) => :stitch(parse_point(x, y))
    (some("jump"), some(x), some(y), none) => :jump(parse_point(x, y))
    (some("trim"), none, _, _) => :trim
    (some("thread"), some(color), none, _) => {
      colors.push(Color.of(color.lower_ascii()) else fail Mistake.bad_color)
      :change_thread
    }
    else => fail Mistake.unknown_command
  }
}

fn parse_point(x: Str, y: Str) -> Point { Point { x: parse_coordinate(x), y: parse_coordinate(y) } }

fn parse_coordinate(word: Str) -> Coordinate {
  position = Millimeters.read(word) else fail Mistake.bad_position
  Coordinate.of(position.units) else fail Mistake.bad_position
}

// ## Writing

pub fn Layout.to_text(self) -> Text {
  match self {
    :plain(design) => design.to_text()
    :placed(designs) => designs.map(placed => placed.to_text()).join("")
  }
}

fn Placed.to_text(self) -> Text { "place {@name} {@hoop_name}\n{@design.to_text()}" }

pub fn Design.to_text(self) -> Text {
  var text = "", threads_used = 0
  for move in @moves {
    match move {
      :stitch(point) => text.add("stitch {point.to_text()}\n")
      :jump(point) => text.add("jump {point.to_text()}\n")
      :trim => text.add("trim\n")
      :change_thread => {
        text.add("thread {@colors[threads_used]}\n")
        threads_used += 1
      }
    }
  }

  text
}

fn Point.to_text(self) -> Text { "{Millimeters.units(@x)} {Millimeters.units(@y)}" }
