import ./samples

test "thread is drawn across a jump, but not across a cut" {
  commands = "stitch 0 0; jump 1 1; stitch 2 1; trim; stitch 3 0; thread #ffffff; stitch 4 -1"
  expect outlines(samples.design_in_black(commands).moves) == ["M0 0h0L20 -10M30 0h0", "M40 10h0"]
}

test "the picture has each thread in its color, at its real size" {
  image = svg(design.parse(samples.leaf + "stitch 9 2"))
  expect image.contains(`width="15.0mm" height="8.0mm" viewBox="-30 -50 150 80"`)
  expect image.contains(`<path d="M0 0h0L30 0" stroke="#008000"`)
  expect image.contains(`<path d="M60 0h0L90 0L90 -20" stroke="#a52a2a"`)
}

test "the picture frames the stitches, wherever they begin" {
  image = svg(samples.design_in_black("jump 40 40; stitch 1 2; stitch -3 5; stitch 4 -6"))
  expect image.contains(`width="13.0mm" height="17.0mm" viewBox="-60 -80 130 170"`)
}
