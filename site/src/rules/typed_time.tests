fn at_25(text: Str) -> Int? { read(text, :fps_25, :down) }

test "each way to write a minute and a half gives the same frame" {
  for text in ["90", " 90 s", "90.", "1:30", "0:01:30,000", "00:01:30:00", "00:01:30;00", "2250f"] {
    expect at_25(text) == 2250
  }
}

test "a time between two frames goes the way that's asked" {
  expect read("1.5", :fps_25, :down) == 37
  expect read("1.5", :fps_25, :up) == 38
  expect read(".04", :fps_25, :up) == 1
}

test "what isn't a time is refused" {
  for text in ["", ".", "s", "f", "-3", "1:60", "1::2", "1.2.3", "1.2345", "soon", "1:2:3:4:5"] {
    expect at_25(text) is none
  }

  expect at_25("100:00:00") is none
  expect at_25("99999999999999999999") is none
}

test "a timecode that no frame has is refused" {
  expect at_25("00:00:01:25") is none
  expect read("00:01:00;01", :fps_29_97, :down) is none
}

test "a written timecode reads back" (rate: Rate, count: u32) {
  frame = Int(count) % 8_000_000
  expect read(rate.length_timecode(frame), rate, :up) == frame
  expect read(rate.timecode_text(frame), rate, :up) == frame % rate.day()
}

test "no text makes it panic" (text: Text, rate: Rate) {
  expect (read(text, rate, :up) else 0) >= 0
}
