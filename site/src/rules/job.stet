// What the builder is asked to fit. All times are whole frames from the start of the credits.
import json { Json }
import ./screen { Band, CaptionLines, Edge }
import ./timecode { Rate }

pub table Kind | label: Str {
  cast         | "Cast list"
  department   | "Department"
  solo         | "Single card"
}

pub Kind is Json

// One person's credit. `block` is the position of the block that it came from, and the role and
// the heading may be empty.
pub data Credit { block: Size, kind: Kind, heading: Text, role: Text, name: Text }

// A caption is up from the frame `start`, and has gone by the frame `end`. If it comes in partway
// through a frame, its area is kept clear for that frame, but its words wait for the next. So a
// caption that only meets another is never shown with it.
pub data Caption {
  start: Int,
  end: Int,
  edge: Edge,
  lines: List<Text> = [],
  waits_a_frame: Bool = false,
}

pub fn Caption.is_up_at(self, frame: Int) -> Bool { @start <= frame < @end }

pub fn Caption.overlaps(self, start: Int, end: Int) -> Bool { @start < end and start < @end }

pub fn Caption.first_shown(self) -> Int {
  if @waits_a_frame { @start + 1 } else { @start }
}

pub type Frames = Int where it >= 1

// In characters a second.
pub type Speed = Int where it >= 1

pub type Hold = at_least(Frames) | exactly(Frames)

// What a contract promises a block.
pub data Terms { hold: Hold? = none, has_equal_time: Bool = false, starts_at: Int? = none }

pub data Job {
  credits: List<Credit>,
  // These go by a block's position. A block that's past the end of the list has none.
  terms: List<Terms> = [],
  rate: Rate,
  // The frame of the programme at which the credits start.
  origin: Int = 0,
  slot: Frames,
  // The least time for which any name is at full strength, which leaves out its fades.
  minimum: Frames,
  // The fastest that anyone is asked to read.
  speed: Speed,
  // Every still card fades up for this many frames, and down for as many.
  card_fade: Size = 0,
  captions: List<Caption> = [],
  caption_lines: CaptionLines = 2,
  departments_share: Bool = true,
}

pub fn Job.timecode(self, frame: Int) -> Text { @rate.timecode_text(@origin + frame) }

pub fn Job.has_terms(self) -> Bool { @terms.any(terms => terms != Terms {}) }

// Whether a block begins at this credit, or all of them have ended.
pub fn Job.is_between_blocks(self, credit: Int) -> Bool {
  credit == 0 or credit == @credits.size or @credits[credit - 1].block != @credits[credit].block
}

// A credit has its block's terms, but only the block's first has its start.
pub fn Job.terms_of(self, credit: Int) -> Terms {
  terms = @terms.get(@credits[credit].block) else return Terms {}
  Terms { ..terms, starts_at: if @is_between_blocks(credit) { terms.starts_at } else { none } }
}

pub fn Job.area_of(self, caption: Caption) -> Band {
  screen.caption_area(caption.edge, @caption_lines)
}

// How long it takes to read this many characters.
pub fn Job.frames_to_read(self, characters: Int) -> Int {
  // Nobody has to read faster than the speed that was set, and with a frame less they would.
  claim characters * 1000 * @rate.nominal <= result * @rate.second_ms() * @speed
  claim characters * 1000 * @rate.nominal > (result - 1) * @rate.second_ms() * @speed

  (characters * 1000 * @rate.nominal).ceil_div(@rate.second_ms() * @speed)
}
