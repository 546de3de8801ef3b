expect Rate.fps_25.timecode_text(0) == "00:00:00:00"
expect Rate.fps_25.timecode_text(901_512) == "10:01:00:12"

test "drop-frame timecode skips two numbers each minute, but not each tenth minute" {
  rate = Rate.fps_29_97
  expect rate.timecode_text(1799) == "00:00:59;29"
  expect rate.timecode_text(1800) == "00:01:00;02"
  expect rate.timecode_text(17_981) == "00:09:59;29"
  expect rate.timecode_text(17_982) == "00:10:00;00"
  expect rate.timecode_text(107_892) == "01:00:00;00"
  expect Rate.fps_59_94.timecode_text(3600) == "00:01:00;04"
}

test "timecode begins again at midnight, but a length doesn't" {
  expect Rate.fps_29_97.timecode_text(2_589_407) == "23:59:59;29"
  expect Rate.fps_29_97.timecode_text(2_589_408) == "00:00:00;00"
  expect Rate.fps_25.length_timecode(2_250_000) == "25:00:00:00"
}

test "an NTSC second is a little less than its nominal frames" {
  expect Rate.fps_29_97.frames_in(45_000, :down) == 1348
  expect Rate.fps_29_97.frames_in(45_000, :up) == 1349
  expect Rate.fps_23_976.length_text(2400) == "100.10 s"
  expect Rate.fps_25.length_text(87) == "3.48 s"
}
