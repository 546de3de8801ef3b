// What the builder is asked to fit. All times are whole frames from the start of the credits.
import json { Json }
import ./screen { Band, CaptionLines, Edge }
import ./timecode { Rate }

pub table Kind | label: Str {
  cast         | "Cast list"
  department   | "Department"
  solo         | "Single card"
}

pub Kind is Json

// One person's credit. `block` is the position of the block that it came from, and the role and
// the heading may be empty.
pub data Credit { block: Size, kind: Kind, heading: Text, role: Text, name: Text }

// A caption is up from the frame `start`, and has gone by the frame `end`.
pub data Caption { start: Int, end: Int, edge: Edge, lines: List<Text> = [] }

pub fn Caption.is_up_at(self, frame: Int) -> Bool { @start <= frame < @end }

pub fn Caption.overlaps(self, start: Int, end: Int) -> Bool { @start < end and start < @end }

pub type Frames = Int where it >= 1

// In characters a second.
pub type Speed = Int where it >= 1

pub data Job {
  credits: List<Credit>,
  rate: Rate,
  // The frame of the programme at which the credits start.
  origin: Int = 0,
  slot: Frames,
  // The least time for which any name is on screen.
  minimum: Frames,
  // The fastest that anyone is asked to read.
  speed: Speed,
  captions: List<Caption> = [],
  caption_lines: CaptionLines = 2,
  departments_share: Bool = true,
}

pub fn Job.timecode(self, frame: Int) -> Text { @rate.timecode_text(@origin + frame) }

pub fn Job.area_of(self, caption: Caption) -> Band {
  screen.caption_area(caption.edge, @caption_lines)
}

// How long it takes to read this many characters.
pub fn Job.frames_to_read(self, characters: Int) -> Int {
  // Nobody has to read faster than the speed that was set, and with a frame less they would.
  claim characters * 1000 * @rate.nominal <= result * @rate.second_ms() * @speed
  claim characters * 1000 * @rate.nominal > (result - 1) * @rate.second_ms() * @speed

  (characters * 1000 * @rate.nominal).ceil_div(@rate.second_ms() * @speed)
}
