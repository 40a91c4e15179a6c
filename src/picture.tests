import ./design { PlacementName }
import ./samples

test "thread is drawn across a jump, but not across a cut" {
  commands = "stitch 0 0; jump 1 1; stitch 2 1; trim; stitch 3 0; thread #ffffff; stitch 4 -1"
  expect outlines(samples.parse_in_black(commands).moves) == ["M0 0h0L20 -10M30 0h0", "M40 10h0"]
}

test "the picture has each thread in its color, at its real size" {
  image = svg(design.parse(samples.leaf + "stitch 9 2"))
  expect image.contains(`width="15.0mm" height="8.0mm" viewBox="-30 -50 150 80"`)
  expect image.contains(`<path d="M0 0h0L30 0" stroke="#008000"`)
  expect image.contains(`<path d="M60 0h0L90 0L90 -20" stroke="#a52a2a"`)
}

test "the picture frames the stitches, wherever they begin" {
  image = svg(:plain(samples.parse_in_black("jump 40 40; stitch 1 2; stitch -3 5; stitch 4 -6")))
  expect image.contains(`width="13.0mm" height="17.0mm" viewBox="-60 -80 130 170"`)
}

fn in_black(name: PlacementName, commands: Str) -> Placed {
  Placed { name, hoop_name: "small", design: samples.parse_in_black(commands) }
}

test "placements are drawn side by side at their real sizes, each under its name" {
  image = svg(:placed([
    in_black("chest", "stitch 0 0; stitch 6 4"),
    in_black("back", "stitch 60 -5; stitch 90 -25"),
  ]))
  expect image.contains(`width="58.0mm" height="34.0mm" viewBox="0 0 580 340"`)

  // The chest is narrower than its name, and lies from 80 to 140. The back lies from 250 to 550.
  expect image.contains(`<g transform="translate(80 150)"><path d="M0 0h0L60 -40"`)
  expect image.contains(`<g transform="translate(-350 60)"><path d="M600 50h0L900 250"`)
  [_, first, second] = image.split_text("<text ").list() else panic("there are two names")
  expect first.starts_with(`x="110" y="80"`) and first.contains(">chest</text>")
  expect second.starts_with(`x="400" y="80"`) and second.contains(">back</text>")
}
