import ./subtitles { read }

test "a WebVTT caption goes to the edge that it's near" {
  for setting in ["line:0", "line:10%", "line:2,start"] {
    expect position_of([setting], "") == :top
  }

  for setting in ["line:-1", "line:85%", "line:14", "size:10%"] {
    expect position_of([setting], "") == :bottom
  }
}

test "a SubRip caption is at the top if it's placed anywhere along it" {
  for place in 1..=9 {
    expect (position_of([], "\{\\an{place}}Hello") == :top) == (place >= 7)
  }
}

test "a caption at the top isn't put at the bottom" {
  for file in ["WEBVTT\n\n1 --> 2 line:-15\nHello", "1 --> 2\n\{\\an8\\i1}Hello"] {
    expect read(file, 1)[0].position == :top
  }
}

fn position_at(percent: F64) -> Position {
  if percent <= 25.0 { :top } else if percent >= 75.0 { :bottom } else { :elsewhere }
}

test "a WebVTT caption only has an edge within a quarter of one, however its row is written" (
  row: u8,
) {
  // The picture has sixteen rows.
  from_top = Int(row) % 16
  for place in ["{from_top}", "{from_top - 16}", "{F64(from_top) * 6.25}%"] {
    for settings in ["line:{place}", "align:start line:{place},center size:50%"] {
      caption = read("WEBVTT\n\n1 --> 2 {settings}\nHello", 1)[0]
      expect caption.position == position_at(F64(from_top) * 6.25)
    }
  }
}

test "a percentage is exact at the quarters" {
  for tenths in 0..=1000 {
    caption = read("WEBVTT\n\n1 --> 2 line:{tenths / 10}.{tenths % 10}%\nHello", 1)[0]
    expect caption.position == position_at(F64(tenths) / 10.0)
  }
}

test "a region, coordinates or a middle line leaves no edge, whatever else places the caption" {
  place = each("region:up", "X1:100 X2:600 Y1:50 Y2:100", "x1:1 x2:2 y1:3 y2:4", "line:50%")
  (other, code) = each(("", ""), ("line:0", ""), ("line:-1", ""), ("align:end", `{\an8}`))
  for settings in ["{place} {other}", "{other} {place}"] {
    expect read("1 --> 2 {settings}\n{code}Hello", 1)[0].position is :elsewhere
  }
}

test "words and settings that don't say how far down a caption is leave it at the bottom" {
  file = "WEBVTT\n\n1 --> 2 position:40% size:50% line:auto\nregion:up \{move} pos(1,2)"
  expect read(file, 1)[0].position == :bottom
}

table Style | code: Str {
  italic    | `\i1`
  font      | `\fnArial`
  alpha     | `\alpha&H80&`
  size      | `\fs8`
}

// The places are numbered as on a keypad, and in an older way too. Coordinates overrule them.
table Place     | code: Str             | position: Position {
  bottom        | `\an2`                | :bottom
  middle_left   | `\an4`                | :elsewhere
  middle        | `\an5`                | :elsewhere
  middle_right  | `\an6`                | :elsewhere
  top_left      | `\an7`                | :top
  top           | `\an8`                | :top
  top_right     | `\an9`                | :top
  old_bottom    | `\a2`                 | :bottom
  old_left      | `\a9`                 | :elsewhere
  old_middle    | `\a10`                | :elsewhere
  old_right     | `\a11`                | :elsewhere
  old_top_left  | `\a5`                 | :top
  old_top       | `\a6`                 | :top
  old_top_right | `\a7`                 | :top
  fixed         | `\pos(960,540)`       | :elsewhere
  fixed_by_top  | `\an8\pos (960, 540)` | :elsewhere
  moving        | `\move(0,0,960,540)`  | :elsewhere
}

test "a SubRip caption goes where it's placed, whatever styles it has" (
  before: List<Style>,
  place: Place,
  after: List<Style>,
) {
  codes = before.map(it => it.code) + [place.code] + after.map(it => it.code)
  for between in ["", "}\{"] {
    caption = read("1 --> 2\n\{{codes.join(between)}}Hello", 1)[0]
    expect caption.position == place.position and caption.text == "Hello"
  }
}
