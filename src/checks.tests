import ./samples { fabric, hoop }

fn report_on(commands: Str) -> Report { inspect(samples.parse_in_black(commands).moves, fabric) }

fn failed(commands: Str) -> List<Check> {
  report = report_on(commands)
  Check.all.filter(check => not report.passes(check, hoop, fabric))
}

test "the needle may touch each edge of the hoop, but not pass it, even in a jump" {
  verb = each("stitch", "jump")
  for edge in ["50 30", "-50 -30"] { expect failed("stitch 0 0; trim; {verb} {edge}") == [] }
  for outside in ["50.1 0", "-50.1 0", "0 30.1", "0 -30.1"] {
    expect failed("stitch 0 0; trim; {verb} {outside}") == [:hoop]
  }
}

test "each of the fabric's limits may be reached, but not passed" {
  expect failed("stitch -40 0; trim; stitch 40 0") == []
  expect failed("stitch -40 0; trim; stitch 40.1 0") == [:size]

  expect failed("stitch 0 0; stitch 3 4") == []
  expect failed("stitch 0 0; stitch 5 0.1") == [:long_stitches]

  expect failed("stitch 0 0;".repeat(4)) == []
  expect failed("stitch 0 0;".repeat(5)) == [:crowded_patches]

  // The thread takes 20 seconds, and each move takes one.
  expect failed("stitch 0 0;" + "jump 0 0;".repeat(99)) == []
  expect failed("stitch 0 0;" + "jump 0 0;".repeat(100)) == [:sewing_time]
}

test "the fabric limits a design's height as it does its width" {
  tall_hoop = Hoop { width_mm: 100, height_mm: 100 }
  expect report_on("stitch 0 -40; trim; stitch 0 40").passes(:size, tall_hoop, fabric)
  expect not report_on("stitch 0 -40; trim; stitch 0 40.1").passes(:size, tall_hoop, fabric)
  expect report_on("stitch -40 -40; trim; stitch 40 40").passes(:size, tall_hoop, fabric)
}

test "a stitch that's at its limit isn't listed as a fault" {
  report = report_on("stitch 0 0; stitch 3 4; stitch 3 9.1")
  expect report.long_stitches == 1 and report.worst_stitches.map(strand => strand.stitch) == [3]
}

test "a report counts every fault, and lists the worst" {
  var commands = ""
  for i in 0..30 { commands.add("stitch {i * 10} 0;".repeat(5)) }
  report = report_on(commands + "stitch 290 0; stitch 290 11")

  expect report.long_stitches == 30 and report.longest_stitch == 110
  expect report.worst_stitches.size == 20 and report.worst_stitches[0].stitch == 152
  expect report.crowded_patches == 30 and report.most_in_a_patch == 6
  expect report.worst_patches.size == 20 and report.worst_patches[0].stitches == 6
}
