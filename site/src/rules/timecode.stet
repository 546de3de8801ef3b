// Frame rates, and SMPTE timecode.
import json { Json }

// `nominal` is the number of frames in a second of timecode. An NTSC rate runs one part in 1,001
// slower than that, and drop-frame timecode makes up for it by skipping `dropped` frame numbers at
// the start of each minute, apart from every tenth.
pub table Rate | label: Str   | nominal: Int | is_ntsc: Bool | dropped: Int {
  fps_23_976   | "23.976"     | 24           | true          | 0
  fps_24       | "24"         | 24           | false         | 0
  fps_25       | "25"         | 25           | false         | 0
  fps_29_97    | "29.97 drop" | 30           | true          | 2
  fps_30       | "30"         | 30           | false         | 0
  fps_50       | "50"         | 50           | false         | 0
  fps_59_94    | "59.94 drop" | 60           | true          | 4
}

pub Rate is Json

pub type Rounding = down | up

// How many milliseconds a second of timecode really lasts.
pub fn Rate.second_ms(self) -> Int {
  if @is_ntsc { 1001 } else { 1000 }
}

// Converts real time to whole frames.
pub fn Rate.frames_in(self, ms: Int, rounding: Rounding) -> Int {
  // Rounding up never gives less time than was asked for, and rounding down never gives more.
  claim if rounding is :up { result * @second_ms() >= ms * @nominal }
  claim if rounding is :down { result * @second_ms() <= ms * @nominal }
  claim (result * @second_ms() - ms * @nominal).abs() < @second_ms()

  match rounding {
    :down => (ms * @nominal).floor_div(@second_ms())
    :up => (ms * @nominal).ceil_div(@second_ms())
  }
}

pub fn Rate.seconds(self, frames: Int) -> F64 {
  F64(frames) * F64(@second_ms()) / F64(@nominal * 1000)
}

// A length for people to read, such as "3.48 s".
pub fn Rate.length_text(self, frames: Int) -> Text { "{@seconds(frames).to_fixed(2)} s" }

// The frames in 24 hours of timecode. 1,296 of a day's minutes aren't a tenth.
pub fn Rate.day(self) -> Int {
  claim @frame_at(Timecode { hours: 24, minutes: 0, seconds: 0, frames: 0 }) == result

  86_400 * @nominal - 1296 * @dropped
}

pub data Timecode { hours: Int, minutes: Int, seconds: Int, frames: Int }

// Whether any frame has this timecode.
fn Rate.has(self, code: Timecode) -> Bool {
  is_dropped = code.minutes % 10 != 0 and code.seconds == 0 and code.frames < @dropped
  code.hours >= 0
    and 0 <= code.minutes < 60
    and 0 <= code.seconds < 60
    and 0 <= code.frames < @nominal
    and not is_dropped
}

pub fn Rate.frame_at(self, code: Timecode) -> Int? {
  if not @has(code) { return none }
  minutes = code.hours * 60 + code.minutes
  (minutes * 60 + code.seconds) * @nominal + code.frames - (minutes - minutes / 10) * @dropped
}

pub fn Rate.timecode(self, frame: Int) -> Timecode {
  require frame >= 0

  short_minute = 60 * @nominal - @dropped
  ten_minutes = 10 * short_minute + @dropped
  (tens, rest) = (frame / ten_minutes, frame % ten_minutes)
  minute = max(rest - @dropped, 0) / short_minute
  number = rest - minute * short_minute
  Timecode {
    hours: tens / 6,
    minutes: tens % 6 * 10 + minute,
    seconds: number / @nominal,
    frames: number % @nominal,
  }
}

// Every frame has a real timecode, which names that frame and no other.
pub proof fn timecode_names_its_frame(rate: Rate, frame: Int) {
  require 0 <= frame <= 1 << 48

  claim rate.frame_at(rate.timecode(frame)) == some(frame)
}

// The timecode of a frame of the programme, which begins again at midnight.
pub fn Rate.time_of_day(self, frame: Int) -> Timecode {
  claim result.hours < 24 and @frame_at(result) == some(frame.floor_mod(@day()))

  @timecode(frame.floor_mod(@day()))
}

pub fn Rate.timecode_text(self, frame: Int) -> Text { @written(@time_of_day(frame)) }

// A length isn't a time of day, so its hours go on past 24.
pub fn Rate.length_timecode(self, frames: Int) -> Text { @written(@timecode(frames)) }

// It has a semicolon if it's drop-frame.
fn Rate.written(self, code: Timecode) -> Text {
  clock = "{code.hours.zero_pad(2)}:{code.minutes.zero_pad(2)}:{code.seconds.zero_pad(2)}"
  "{clock}{if @dropped > 0 { ";" } else { ":" }}{code.frames.zero_pad(2)}"
}
