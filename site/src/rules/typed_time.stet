// Reads a time in any of the ways that an operator might type it.
import ./timecode { Rate, Rounding, Timecode }

// Timecode has two digits for its hours.
const longest_ms = 100 * 60 * 60 * 1000

// Timecode counts frames, while seconds and a clock are real time.
pub type Written = frames(Int) | ms(Int)

pub fn Written.in_frames(self, rate: Rate, rounding: Rounding) -> Int {
  match self {
    :frames(count) => count
    :ms(ms) => rate.frames_in(ms, rounding)
  }
}

// Reads a time, and returns a number of frames.
pub fn read(typed: Str, rate: Rate, rounding: Rounding) -> Int? {
  (try parse(typed, rate)).in_frames(rate, rounding)
}

// This is none for a time that falls between two frames.
pub fn read_whole_frames(typed: Str, rate: Rate) -> Int? {
  frames = try read(typed, rate, :down)
  if read(typed, rate, :up) == frames { frames } else { none }
}

// Reads seconds ("45.5"), a clock ("1:30" or "00:01:30,250"), a timecode ("00:01:30:06") or a
// count of frames ("1125f").
pub fn parse(typed: Str, rate: Rate) -> Written? {
  text = typed.trim().replace(";", ":")
  time: Written = if text.strip_suffix("f") is some(count) {
    :frames(try whole_number(count.trim()))
  } else if text.split(':').list() is [hours, minutes, seconds, frame] {
    :frames(try rate.frame_at(Timecode {
      hours: try whole_number(hours),
      minutes: try whole_number(minutes),
      seconds: try whole_number(seconds),
      frames: try whole_number(frame),
    }))
  } else {
    :ms(try read_ms(text))
  }

  if time.in_frames(rate, :down) < rate.frames_in(longest_ms, :down) { time } else { none }
}

// Reads seconds or a clock, and returns milliseconds.
pub fn read_ms(text: Str) -> Int? {
  plain = (text.strip_suffix("s") else text).trim().replace(",", ".")
  (clock, fraction) = plain.cut('.')
  parts = clock.split(':').list()
  if parts.size > 3 { return none }

  var seconds = 0
  for i, part in parts {
    number = if clock.is_empty() and fraction is not none { 0 } else { try whole_number(part) }
    if i > 0 and number >= 60 { return none }
    seconds = seconds * 60 + number
  }

  // Nothing after the point is fine, since that's how "4.5" looks while it's being typed.
  digits = fraction else ""
  if digits.size > 3 or plain == "." { return none }
  seconds * 1000 + (try whole_number(digits.pad_end(3, fill: '0')))
}

// Whether this is written as a caption file writes a time, such as "00:01.500" or "00:00:01,500".
pub fn is_exact_time(text: Str) -> Bool {
  (clock, fraction) = if text.has(',') { text.cut(',') } else { text.cut('.') }
  clock.has(':') and clock.split(':').list().all(is_number) and is_number(fraction else "")
}

fn is_number(text: Str) -> Bool { text.trim().parse_digits(10) is not none }

fn whole_number(text: Str) -> Int? {
  if text.size > 9 { return none }
  Int(try text.parse_digits(10))
}
