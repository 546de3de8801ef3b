import ./project { Project }
import ./reading

// The first and last frames of a caption, or none if its times are a mistake.
fn frames_in(project: Project, start: Str, end: Str) -> (Int, Int)? {
  clock = reading.clock_of(project)
  comes = typed_time.parse(start, clock.rate) else panic("it's a time")
  timing = try clock.timing(comes, typed_time.parse(end, clock.rate) else panic("it's a time"))
  (timing.start, timing.end - 1)
}

fn from(start: Str, rate: Rate = :fps_25) -> Project { Project { blocks: [], start, rate } }

test "a caption that's twelve hours from the credits is taken on the later day" {
  expect frames_in(from("12:00:00:00"), "0", "1") == (1_080_000, 1_080_024)
  expect frames_in(from("12:00:00:00"), "1f", "1") == (-1_079_999, -1_079_976)
  expect frames_in(from("0"), "12:00:00", "12:00:01") == (1_080_000, 1_080_024)
}

test "an out time is only the next day's if it's over twelve hours before its in time" {
  expect frames_in(from("13:00:00:00"), "13:00:00:00", "01:00:00:00") is none
  expect frames_in(from("13:00:00:00"), "13:00:00:00", "00:59:59:24") == (0, 1_079_998)
}

test "a start or a caption that's days ahead is the same time of day" {
  expect frames_in(from("72:00:00:00"), "1", "2") == (25, 49)
  expect frames_in(from("0"), "96:00:01:00", "96:00:02:00") == (25, 49)
}

test "a caption that's been up all day isn't put off until the next" {
  expect frames_in(from("20:00:00:00"), "00:00:00:00", "20:00:01:00") == (-1_800_000, 24)
}

test "a drop-frame day has fewer frames" {
  expect frames_in(from("23:59:59;00", rate: :fps_29_97), "00:00:01;00", "00:00:02;00") == (60, 89)
}

test "at 23.976 fps, timecode passes midnight while the captions' clock runs on" {
  film = Project { ..from("00:28:30:00", rate: :fps_23_976), caption_timecode: "23:30:00:00" }
  expect frames_in(film, "00:58:35,000", "00:58:37,000") == (35, 83)
}

test "at 23.976 fps, the captions' clock passes its own midnight in real time" {
  film = Project {
    ..from("23:59:50:00", rate: :fps_23_976),
    caption_time: "23:59:50,000",
    caption_timecode: "23:59:50:00",
  }

  expect frames_in(film, "00:00:05,000", "00:00:08,000") == (359, 431)
  expect frames_in(film, "23:59:58,000", "00:00:02,000") == (191, 287)
}

test "a caption that's never up is judged by its times, and not by its frames" {
  for time in ["0", "9.99", "10", "250f", "23:59:00"] {
    expect frames_in(from("10"), time, time) is some((_, last)) and last < 0
  }

  for (start, end) in [("10.001", "10.001"), ("251f", "10.04"), ("1.03", "1"), ("1.03", "1.01")] {
    expect frames_in(from("10"), start, end) is none
  }

  expect frames_in(from("10"), "10.001", "10.002") == (0, 0)
}
