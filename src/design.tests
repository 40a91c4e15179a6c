import ./samples

test "each command is read, whatever the spacing, the comments and the line endings" {
  text = "\u{feff}// A leaf\r\nthread #00AA7f\r\n\r\n  jump\t-1000 1000\r\nstitch 2.5  -0.1\r\ntrim"
  expect samples.parse_design(text) == Design {
    moves: [
      :change_thread,
      :jump(Point { x: -10_000, y: 10_000 }),
      :stitch(Point { x: 25, y: -1 }),
      :trim,
    ],
    colors: ["#00aa7f"],
  }
}

test "a comment ends at a carriage return" {
  text = "thread #000000\nstitch 0 0\n// The stem\rstitch 1 1\rstitch 2 2\r"
  expect samples.parse_design(text).moves.count(move => move is :stitch(_)) == 3
}

fn mistake_in(text: Str) -> (Int, Mistake)? {
  _ = parse(text) catch e { return (e.line, e.mistake) }
  none
}

test "a mistake is reported with its line" {
  start = "thread #000000\n\n"
  for line in ["sew 1 1", "stitch 1", "stitch 1 2 3", "trim 1", "thread", "thread #000000 black"] {
    expect mistake_in(start + line) == (3, :unknown_command)
  }

  for x in ["1.25", "1000.1", "-1000.1", "1,5", "NaN", "99999999999999999999"] {
    expect mistake_in("{start}jump {x} 0") == (3, :bad_position)
  }

  for color in ["red", "#12345", "#1234567", "#12345g", "1234567"] {
    expect mistake_in("{start}thread {color}") == (3, :bad_color)
  }

  expect mistake_in("\nstitch 0 0") == (2, :no_thread)
  expect mistake_in("{start}jump 1 1\n") == (3, :no_stitches)
  expect mistake_in("") == (1, :no_stitches)
}

test "a design may reach each limit, but not pass it" {
  most_threads = "thread #000000\n".repeat(500) + "stitch 0 0\n"
  expect mistake_in(most_threads) is none
  expect mistake_in(most_threads + "thread #000000") == (502, :too_many_colors)

  most_moves = most_threads + "trim\n".repeat(499_499)
  expect mistake_in(most_moves) is none
  expect mistake_in(most_moves + "trim") == (500_001, :too_many_moves)
}

// Makes any moves a design, by starting with a thread and a stitch. Each thread has its own color.
fn design_ending_in(moves: [Move]) -> Design {
  var all_moves: List<Move> = [:change_thread, :stitch(Point { x: 0, y: 0 })]
  all_moves.extend(moves)
  threads = all_moves.count(move => move is :change_thread)
  Design { moves: all_moves, colors: List.filled_by(threads, i => Color("#{i.hex(6)}")) }
}

test "a design reads back as it was written, unless it has too many threads" (moves: List<Move>) {
  design = design_ending_in(moves)
  if design.colors.size <= 500 {
    expect parse(design.to_text()) == :plain(design)
  } else {
    expect parse(design.to_text()) fails Unreadable { mistake: :too_many_colors, .. }
  }
}

test "each placement is written after its own `place` line" {
  dot = samples.parse_in_black("stitch 1 2")
  designs = [
    Placed { name: "left", hoop_name: "5 by 7", design: dot },
    Placed { name: "right", hoop_name: "small", design: dot },
  ]
  expect Layout.placed(designs).to_text()
    == "place left 5 by 7\n{dot.to_text()}place right small\n{dot.to_text()}"
}

test "a `place` line has a name, and the rest of it is a hoop's" {
  text = "\u{feff}// A jacket\n\n  place\tleft-2  5 by  7 \r{samples.dot}place place place\n{samples.leaf}"
  expect parse(text) == :placed([
    Placed { name: "left-2", hoop_name: "5 by  7", design: samples.parse_design(samples.dot) },
    Placed { name: "place", hoop_name: "place", design: samples.parse_design(samples.leaf) },
  ])
}

test "a mistake in a placement is reported with its line" {
  first = "place a small\n{samples.dot}"
  for rest in ["", " b", " b ", " B small", " b_2 small", " é small", " {"b".repeat(31)} small"] {
    expect mistake_in("{first}place{rest}\n{samples.dot}") == (4, :bad_place)
  }

  expect mistake_in("{first}place {"b".repeat(30)} small\n{samples.dot}") is none
  expect mistake_in("{first}places b small") == (4, :unknown_command)
  expect mistake_in(first + first) == (4, :same_name)
  expect mistake_in(samples.dot + first) == (3, :late_place)
  expect mistake_in("{first}place b small\nstitch 0 0") == (5, :no_thread)
  expect mistake_in("{first}place b small\nthread #000000") == (5, :no_stitches)
  expect mistake_in("{first}place b small") == (4, :no_stitches)
  expect mistake_in("place b small\n{first}") == (2, :no_stitches)
}

test "the limits cover all placements together, and `place` is no command" {
  eight = List.filled_by(8, i => "place p{i} small\n{samples.dot}").join("")
  expect mistake_in(eight) is none
  expect mistake_in("{eight}place p8 small\n{samples.dot}") == (25, :too_many_places)

  most_threads = eight + "thread #000000\n".repeat(492)
  expect mistake_in(most_threads) is none
  expect mistake_in(most_threads + "thread #000000") == (517, :too_many_colors)

  most_moves = eight + "trim\n".repeat(499_984)
  expect mistake_in(most_moves) is none
  expect mistake_in(most_moves + "trim") == (500_009, :too_many_moves)
}

type FewMoves = List<Move> where it.size <= 60

test "placements read back as they were written" (first: FewMoves, second: FewMoves) {
  layout = Layout.placed([
    Placed { name: "7", hoop_name: "// größer  1", design: design_ending_in(first) },
    Placed { name: main_name, hoop_name: "small", design: design_ending_in(second) },
  ])

  expect parse(layout.to_text()) == layout
}

table Ending | bytes: Str {
  lf         | "\n"
  cr_lf      | "\r\n"
  cr         | "\r"
}

type Endings = List<Ending> where it.size <= 50

test "however each line ends, every stitch is read and a mistake has its own line" (
  endings: Endings,
) {
  var text = "thread #000000\nstitch 0 0\n"
  for ending in endings { text.add("// Next{ending.bytes}stitch 1 1{ending.bytes}") }
  expect samples.parse_design(text).moves.count(move => move is :stitch(_)) == 1 + endings.size
  expect mistake_in(text + "sew") == (3 + 2 * endings.size, :unknown_command)
}
