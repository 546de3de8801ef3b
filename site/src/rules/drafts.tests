// Projects for generated tests. A draft is what an operator means, and `project` is how they type
// it. What a draft should come to is worked out here, with none of the code that reads a project.
import ./job { Credit, Kind }
import ./pieces { Format }
import ./project { Block, Project, TypedCaption }
import ./screen { CaptionLines, Edge }
import ./timecode { Rate }
import ./typeset { Columns }

// There are few of these, so two people often have the same name.
table Name | text: Str {
  plain    | "Ann Lee"
  accented | "Zoë Núñez"
  quoted   | `Al "Sparks" Roe, Jr`
  formula  | "=Bo"
  square   | "王芳"
  long     | "Anastasia Featherstonehaugh-Cholmondeley"
}

table Heading | typed: Str        | shown: Str {
  blank       | " "               | ""
  plain       | "Crew"            | "CREW"
  untidy      | " Café,  canteen" | "CAFÉ, CANTEEN"
}

// The ways to type a line of a block. The last two have nobody on them.
type Line = alone(Name) | padded(Name) | barred(Name) | tabbed(Name) | blank | unfilled

type Crowd = Int where 0 <= it <= 34
type Lines = List<Line> where it.size <= 6

// A crowd of numbered names follows the lines, to make some blocks too tall for a card.
data DraftBlock { kind: Kind, heading: Heading, lines: Lines, crowd: Crowd }

// Each line as it's typed, with the role and the name that it stands for.
fn DraftBlock.rows(self) -> List<(Text, Text, Text)> {
  var rows = List<(Text, Text, Text)>()
  for i, line in @lines {
    role = "Role {i}"
    rows.push(match line {
      :padded(name) => (" {name.text.replace(" ", "  ")}\t", "", name.text)
      :barred(name) if @kind != :solo => ("{role} | {name.text}", role, name.text)
      :tabbed(name) if @kind != :solo => ("{role}\t{name.text}\t", role, name.text)
      :alone(name) | :barred(name) | :tabbed(name) => (name.text, "", name.text)
      :unfilled if @kind != :solo => ("{role} |", role, "")
      :blank | :unfilled => (" ", "", "")
    })
  }

  for i in 0..if @kind is :solo { @crowd % 2 } else { @crowd } {
    rows.push(("Extra {i}", "", "Extra {i}"))
  }

  rows
}

type Notation = seconds | clock | timecode | frames

// Frames a second, as a fraction.
table exact_rate(rate: Rate) -> (Int, Int) {
  :fps_23_976 => (24_000, 1001)
  :fps_24     => (24, 1)
  :fps_25     => (25, 1)
  :fps_29_97  => (30_000, 1001)
  :fps_30     => (30, 1)
  :fps_50     => (50, 1)
  :fps_59_94  => (60_000, 1001)
}

// A time as it's typed, and the frames on each side of it, which are equal if it's on a frame.
data Time { typed: Text, down: Int, up: Int }

fn time_of(ms: Int, notation: Notation, rate: Rate) -> Time {
  (frames, seconds) = exact_rate(rate)
  (down, up) = (ms * frames / (seconds * 1000), (ms * frames).ceil_div(seconds * 1000))
  clock = "{ms / 3_600_000}:{(ms / 60_000 % 60).zero_pad(2)}:{(ms / 1000 % 60).zero_pad(2)}"
  match notation {
    :seconds => Time { typed: "{ms / 1000}.{(ms % 1000).zero_pad(3)}", down, up }
    :clock => Time { typed: "{clock},{(ms % 1000).zero_pad(3)}", down, up }
    :timecode => Time { typed: rate.timecode_text(down), down, up: down }
    :frames => Time { typed: "{down}f", down, up: down }
  }
}

// These are in twentieths of a second, which is over a frame at any rate.
type Gap = Int where -4 <= it <= 60
type Length = Int where 1 <= it <= 80
type Slot = Int where 1 <= it <= 1200

type LineCount = Int where 0 <= it <= 3

// A caption comes in `gap` after the one before it goes out, so many meet, and some overlap.
data DraftCaption { gap: Gap, length: Length, notation: Notation, edge: Edge, lines: LineCount }

// The second is just before a minute at which drop-frame timecode skips some numbers.
table Start   | ms: Int {
  zero        | 0
  near_minute | 58_310
  ten_hours   | 36_000_000
}

// The moment at which the captions' clock is set, and what that clock reads then.
type Mark = zero | earlier | later

table Reading | ms: Int {
  zero        | 0
  off_frame   | 17
  one_hour    | 3_600_000
}

type Blocks = List<DraftBlock> where 1 <= it.size <= 5
type Captions = List<DraftCaption> where it.size <= 6
type Speed = Int where 10 <= it <= 200

pub data Draft {
  blocks: Blocks,
  captions: Captions,
  lists_captions_backward: Bool,
  rate: Rate,
  start: (Start, Notation),
  clock: (Mark, Reading),
  slot: (Slot, Notation),
  minimum: (Length, Notation),
  speed: Speed,
  format: Format,
  columns: Columns?,
  caption_lines: CaptionLines,
  departments_share: Bool,
}

fn Draft.start_time(self) -> Time { time_of(@start.0.ms, @start.1, @rate) }

fn Draft.slot_time(self) -> Time { time_of(@slot.0 * 50, @slot.1, @rate) }

fn Draft.minimum_time(self) -> Time { time_of(@minimum.0 * 50, @minimum.1, @rate) }

fn Draft.mark_ms(self) -> Int {
  match @clock.0 {
    :zero => 0
    :earlier => max(@start.0.ms - 1_710_000, 0)
    :later => @start.0.ms + 5000
  }
}

// A clock that's set after the first captions has to have begun before them.
fn Draft.reading_ms(self) -> Int {
  @clock.1.ms + if @clock.0 is :later { 10_000 } else { 0 }
}

// A time in seconds or as a clock is real time since the mark, on the captions' own clock.
fn Draft.caption_time(self, ms: Int, notation: Notation) -> Time {
  if notation is :timecode | :frames { return time_of(ms, notation, @rate) }
  (frames, seconds) = exact_rate(@rate)
  (mark, since) = (time_of(@mark_ms(), :timecode, @rate).down, ms - @mark_ms())
  Time {
    typed: time_of(@reading_ms() + since, notation, @rate).typed,
    down: mark + (since * frames).floor_div(seconds * 1000),
    up: mark + (since * frames).ceil_div(seconds * 1000),
  }
}

// Each caption with its in and out times. The first may come in up to a second before the credits.
fn Draft.timed_captions(self) -> List<(DraftCaption, Time, Time)> {
  var timed = List<(DraftCaption, Time, Time)>(), ms = @start.0.ms - 1000
  for caption in @captions {
    start = max(ms + caption.gap * 50, 0)
    ms = start + caption.length * 50
    notation = caption.notation
    timed.push((caption, @caption_time(start, notation), @caption_time(ms, notation)))
  }

  if @lists_captions_backward { timed.reversed() } else { timed }
}

pub fn Draft.project(self) -> Project {
  var blocks = List<Block>(), captions = List<TypedCaption>()
  for id, block in @blocks {
    names = block.rows().map(row => row.0).join("\n")
    blocks.push(Block { id, kind: block.kind, heading: block.heading.typed, names })
  }

  for i, (caption, start, end) in @timed_captions() {
    captions.push(TypedCaption {
      id: 100 + i,
      start: start.typed,
      end: end.typed,
      text: "Some words\n".repeat(caption.lines),
      edge: caption.edge,
    })
  }

  Project {
    blocks,
    captions,
    caption_time: time_of(@reading_ms(), :clock, @rate).typed,
    caption_timecode: time_of(@mark_ms(), :timecode, @rate).typed,
    rate: @rate,
    start: @start_time().typed,
    slot: @slot_time().typed,
    minimum: @minimum_time().typed,
    speed: "{@speed}",
    format: @format,
    columns: @columns,
    caption_lines: @caption_lines,
    departments_share: @departments_share,
  }
}

// The project without the captions that come after its slot.
pub fn Draft.project_to_end_of_slot(self) -> Project {
  var project = @project()
  for i, (_, start, _) in reverse @timed_captions() {
    if start.down >= @origin() + @slot_frames() { project.captions.remove(i) }
  }

  project
}

pub fn Draft.credits(self) -> List<Credit> {
  var credits = List<Credit>()
  for at, block in @blocks {
    for (_, role, name) in block.rows() {
      if name.is_empty() { continue }
      credits.push(Credit { block: at, kind: block.kind, heading: block.heading.shown, role, name })
    }
  }

  credits
}

pub fn Draft.origin(self) -> Int { @start_time().down }

pub fn Draft.slot_frames(self) -> Int { @slot_time().down }

pub fn Draft.minimum_frames(self) -> Int { @minimum_time().up }

// A caption touches the frames from `start` up to `end`, counted from the start of the credits.
pub data MeantCaption { start: Int, first_shown: Int, end: Int, edge: Edge, lines: Int }

// The captions that reach the credits.
pub fn Draft.meant_captions(self) -> List<MeantCaption> {
  origin = @origin()
  @timed_captions()
    .map(((caption, start, end)) => MeantCaption {
      start: start.down - origin,
      first_shown: start.up - origin,
      end: end.up - origin,
      edge: caption.edge,
      lines: caption.lines,
    })
    .filter(caption => caption.end > 0)
}

// How many lines the captions have at this edge, as this frame begins.
pub fn lines_shown(captions: [MeantCaption], edge: Edge, frame: Int) -> Int {
  captions
    .filter(caption => caption.edge == edge and caption.first_shown <= frame < caption.end)
    .sum(caption => max(caption.lines, 1))
}

// The depth of area that the captions need if they touch a slot, found by looking at every frame.
// With no slot, that's all of them.
pub fn Draft.lines_needed(self, slot: Int? = none) -> Int {
  captions = @meant_captions().filter(caption => caption.start < (slot else caption.end))
  var most: Int = @caption_lines
  for frame in 0..(captions.map(caption => caption.end).max() else 0) {
    for edge in Edge.all { most = max(most, lines_shown(captions, edge, frame)) }
  }

  most
}
