// Where a caption's file puts it in the picture, and how narrow it makes it.
import ./project { Position }
import ./screen { LineLength, longest_caption_line }

const rows_in_picture = 16.0

// SubRip places a caption with codes, which may share their braces with others, and WebVTT with its
// settings. It's only at an edge if nothing puts it elsewhere.
pub fn position_of(settings: [Str], text: Str) -> Position {
  codes = text.split('{').list()[1..].flat_map(style => style.cut('}').0.split('\\').list())
  found = codes.filter_map(position_by_code) + settings.filter_map(position_by_setting)
  if found.has(:elsewhere) { :elsewhere } else if found.has(:top) { :top } else { :bottom }
}

fn position_by_code(code: Str) -> Position? {
  if code is "an7" | "an8" | "an9" | "a5" | "a6" | "a7" { return :top }
  (name, numbers) = code.cut('(')
  match name.trim() {
    "an4" | "an5" | "an6" | "a9" | "a10" | "a11" => :elsewhere
    "pos" | "move" if numbers is not none => :elsewhere
    else => none
  }
}

// A line counts rows down from the top or, if it's negative, up from the bottom, or is a
// percentage.
fn position_by_setting(setting: Str) -> Position? {
  if setting.cut(':').0.lower_ascii() is "region" | "x1" | "x2" | "y1" | "y2" { return :elsewhere }
  place = (try setting.strip_prefix("line:")).cut(',').0
  (number, height) = if place.strip_suffix("%") is some(percent) {
    (percent, 100.0)
  } else {
    (place, rows_in_picture)
  }

  line = try number.to_float()
  down = if line < 0.0 { height + line } else { line }
  if down <= height * 0.25 { :top } else if down < height * 0.75 { :elsewhere } else { :bottom }
}

// Players differ in where they break a narrow caption, so this is one rule for them all.
pub fn line_length_of(settings: [Str]) -> LineLength {
  percent = settings.filter_map(size_by_setting).last() else return longest_caption_line
  (percent * 7.0 / 10.0).floor().to_int_clamped(1, longest_caption_line)
}

fn size_by_setting(setting: Str) -> F64? {
  percent = try (try (try setting.strip_prefix("size:")).strip_suffix("%")).to_float()
  if 0.0 <= percent <= 100.0 { percent } else { none }
}
