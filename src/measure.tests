import ./samples

fn moves_of(commands: Str) -> List<Move> { samples.parse_in_black(commands).moves }

test "only stitches are counted, even those in the same hole" {
  expect stitch_count(moves_of("jump 1 1; stitch 1 1; stitch 1 1; trim; thread #ffffff")) == 2
}

test "the size is of the stitches, and the hoop also has to hold the jumps" {
  moves = moves_of("jump 0 -40; stitch 10 2; stitch 12.5 3; stitch 11 -1")
  expect size(holes(moves)) == Extent { width: 25, height: 40 }
  expect hoop_needed(moves) == Extent { width: 250, height: 800 }
}

fn lengths(commands: Str) -> List<(Int, Int)> {
  strands(moves_of(commands)).map(strand => (strand.stitch, strand.length()))
}

test "a strand runs from hole to hole until the thread is cut" {
  expect lengths("stitch 9 9") == []
  expect lengths("stitch 0 0; stitch 3 4; stitch 3 4") == [(2, 50), (3, 0)]
  expect lengths("stitch 0 0; jump 4 0; jump 8 0; stitch 12 0") == [(2, 120)]
  expect lengths("stitch 0 0; trim; jump 8 0; stitch 12 0; stitch 13 0") == [(3, 10)]
  expect lengths("stitch 0 0; thread #ffffff; stitch 12 0") == []
}

test "a length is rounded up" {
  expect lengths("stitch 0 0; stitch 5 0.1") == [(2, 51)]
  expect lengths("stitch -1000 -1000; stitch 1000 1000") == [(2, 28_285)]
}

test "sewing time follows the fabric's speed, and adds each trim and thread" {
  moves = moves_of("jump 0 0; stitch 0 0; stitch 1 0; trim; thread #ffffff; stitch 2 0")
  expect sewing_seconds(moves, 60) == 4 + 5 + 2 * 20
  expect sewing_seconds(moves, 800) == 1 + 5 + 2 * 20
}
