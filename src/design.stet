// A design, and the plain text that it's written in:
//
//     thread #1f3a93
//     jump -10 0
//     stitch -10 0
//     stitch -7.5 0.4
//     trim
//
// A text may hold several, each after a line such as `place chest small`.
import ./catalog { Millimeters }

// Several times what the back of a jacket takes. These cover all placements together.
pub const max_moves = 500_000
pub const max_threads = 500
pub const max_placements = 8

// Tenths of a millimeter from the hoop's center. x goes right, and y goes up.
pub type Coordinate = Int where -max_coordinate <= it <= max_coordinate
pub const max_coordinate = 10_000
pub data Point { x: Coordinate, y: Coordinate }

// A stitch goes to a point and makes a hole there. A jump goes there without one, and pulls the
// thread along. A trim and a change of thread both cut the thread.
pub type Move = stitch(Point) | jump(Point) | trim | change_thread

pub type Color = Text where is_color(it)

fn is_color(text: Str) -> Bool {
  digits = text.strip_prefix("#") else return false
  digits.size == 6 and digits.bytes.all(digit => digit is '0'..='9' | 'a'..='f')
}

// The colors are kept apart from the moves, one for each change of thread, so that two designs that
// differ only in color have equal moves.
pub data Design { moves: List<Move>, colors: List<Color> }
  where moves.size <= max_moves and colors.size == moves.count(move => move is :change_thread)

pub type PlacementName = Text where is_placement_name(it)

fn is_placement_name(text: Str) -> Bool {
  1 <= text.size <= 30 and text.bytes.all(byte => byte is 'a'..='z' | '0'..='9' | '-')
}

// What a design is called if it has no `place` line.
pub const main_name: PlacementName = "main"

// The design for one place on the garment, such as the chest.
pub data Placed { name: PlacementName, hoop_name: Text, design: Design }

// What one text or one picture holds.
pub type Layout = plain(Design) | placed(List<Placed>)

// ## Reading

pub table Mistake | words: Literal {
  unknown_command | "write `thread #RRGGBB`, `stitch X Y`, `jump X Y` or `trim`"
  bad_color       | "a color is # and six hex digits"
  bad_position    | "a position is from -1000 to 1000 mm, with at most one decimal place"
  no_thread       | "a design begins with `thread`"
  no_stitches     | "the design ends without a stitch"
  too_many_moves  | "a design has at most 500,000 commands"
  too_many_colors | "a design has at most 500 threads"
  bad_place       | "write `place NAME HOOP`, with 1 to 30 lowercase letters, digits or hyphens as NAME"
  late_place      | "a submission that has a `place` begins with one"
  same_name       | "each placement needs its own name"
  too_many_places | "a submission has at most 8 placements"
}

pub data Unreadable { line: Int, mistake: Mistake }

pub fn parse(text: Str) -> Layout {
  var reader = Reader {}, line = 0
  with_line_feeds = text.replace("\r\n", "\n").replace("\r", "\n")
  for words in with_line_feeds.trim_prefix("\u{feff}").trim_end().split('\n') {
    line += 1
    if words.is_blank() or words.trim_start().starts_with("//") { continue }
    reader.read(words) catch mistake { fail Unreadable { line, mistake } }
  }

  reader.finish() catch mistake { fail Unreadable { line, mistake } }
}

// What a `place` line says.
data Heading { name: PlacementName, hoop_name: Text }

data Reader {
  finished: List<Placed> = [],

  // The design that's being read.
  heading: Heading? = none,
  moves: List<Move> = [],
  colors: List<Color> = [],

  // What the finished designs have left of the limits.
  moves_allowed: Int = max_moves,
  threads_allowed: Int = max_threads,
}

fn Reader.read(edit self, line: Str) {
  if line.words().first() == "place" { return @begin_placement(parse_heading(line)) }
  move = parse_command(line, edit @colors)
  if @colors.is_empty() { fail Mistake.no_thread }
  if @colors.size > @threads_allowed { fail Mistake.too_many_colors }
  if @moves.size == @moves_allowed { fail Mistake.too_many_moves }
  @moves.push(move)
}

fn Reader.begin_placement(edit self, take next: Heading) {
  match replace(edit @heading, none) {
    some(heading) => @end_placement(heading)
    none => if not @moves.is_empty() { fail Mistake.late_place }
  }

  if @finished.size == max_placements { fail Mistake.too_many_places }
  if @finished.any(placed => placed.name == next.name) { fail Mistake.same_name }
  @heading = next
}

fn Reader.end_placement(edit self, heading: Heading) {
  design = @end_design()
  @finished.push(Placed { name: heading.name, hoop_name: heading.hoop_name, design })
}

fn Reader.end_design(edit self) -> Design {
  if not @moves.any(move => move is :stitch(_)) { fail Mistake.no_stitches }
  @moves_allowed -= @moves.size
  @threads_allowed -= @colors.size

  // allow(slow-guard): it's one quick pass over moves that took far longer to read.
  Design { moves: replace(edit @moves, []), colors: replace(edit @colors, []) }
}

fn Reader.finish(edit self) -> Layout {
  heading = replace(edit @heading, none) else return :plain(@end_design())
  @end_placement(heading)
  :placed(replace(edit @finished, []))
}

// A hoop's name may have spaces in it, so it's the whole rest of the line.
fn parse_heading(line: Str) -> Heading {
  rest = line.trim().trim_prefix("place").trim_start()
  name = rest.words().first() else fail Mistake.bad_place
  hoop_name = rest.trim_prefix(name).trim_start()
  if hoop_name.is_empty() { fail Mistake.bad_place }
  Heading { name: PlacementName.of(name) else fail Mistake.bad_place, hoop_name }
}

// A change of thread also adds its color to `colors`.
fn parse_command(line: Str, edit colors: List<Color>) -> Move {
  var words = line.words()
  match (words.next(), words.next(), words.next(), words.next()) {
    (some("stitch"), some(x), some(y), none) => :stitch(parse_point(x, y))
    (some("jump"), some(x), some(y), none) => :jump(parse_point(x, y))
    (some("trim"), none, _, _) => :trim
    (some("thread"), some(color), none, _) => {
      colors.push(Color.of(color.lower_ascii()) else fail Mistake.bad_color)
      :change_thread
    }
    else => fail Mistake.unknown_command
  }
}

fn parse_point(x: Str, y: Str) -> Point { Point { x: parse_coordinate(x), y: parse_coordinate(y) } }

fn parse_coordinate(word: Str) -> Coordinate {
  position = Millimeters.read(word) else fail Mistake.bad_position
  Coordinate.of(position.units) else fail Mistake.bad_position
}

// ## Writing

pub fn Layout.to_text(self) -> Text {
  match self {
    :plain(design) => design.to_text()
    :placed(designs) => designs.map(placed => placed.to_text()).join("")
  }
}

fn Placed.to_text(self) -> Text { "place {@name} {@hoop_name}\n{@design.to_text()}" }

pub fn Design.to_text(self) -> Text {
  var text = "", threads_used = 0
  for move in @moves {
    match move {
      :stitch(point) => text.add("stitch {point.to_text()}\n")
      :jump(point) => text.add("jump {point.to_text()}\n")
      :trim => text.add("trim\n")
      :change_thread => {
        text.add("thread {@colors[threads_used]}\n")
        threads_used += 1
      }
    }
  }

  text
}

fn Point.to_text(self) -> Text { "{Millimeters.units(@x)} {Millimeters.units(@y)}" }
