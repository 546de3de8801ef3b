// Projects for generated tests. A draft is what an operator means, and `project` is how they type
// it. What a draft should come to is worked out here, with none of the code that reads a project.
import ./job { Credit, Kind }
import ./pieces { Format }
import ./project { Block, Project, TypedCaption }
import ./screen { CaptionLines, Edge }
import ./timecode { Rate }
import ./typeset { Columns }

// There are few of these, so two people often have the same name.
table Name | text: Str {
  plain    | "Ann Lee"
  accented | "Zoë Núñez"
  quoted   | `Al "Sparks" Roe, Jr`
  formula  | "=Bo"
  square   | "王芳"
  long     | "Anastasia Featherstonehaugh-Cholmondeley"
}

table Heading | typed: Str        | shown: Str {
  blank       | " "               | ""
  plain       | "Crew"            | "CREW"
  untidy      | " Café,  canteen" | "CAFÉ, CANTEEN"
}

// The ways to type a line of a block. The last two have nobody on them.
type Line = alone(Name) | padded(Name) | barred(Name) | tabbed(Name) | blank | unfilled

type Crowd = Int where 0 <= it <= 34
type Lines = List<Line> where it.size <= 6

// A crowd of numbered names follows the lines, to make some blocks too tall for a card.
data DraftBlock { kind: Kind, heading: Heading, lines: Lines, crowd: Crowd }

// Each line as it's typed, with the role and the name that it stands for.
fn DraftBlock.rows(self) -> List<(Text, Text, Text)> {
  var rows = List<(Text, Text, Text)>()

  // Among roles, a name with a tab after it could be a role, and would stop the fit.
  has_roles = @kind != :solo and @lines.any(line => line is :barred(_) | :tabbed(_))
  padding = if has_roles { " " } else { "\t" }
  for i, line in @lines {
    role = "Role {i}"
    rows.push(match line {
      :padded(name) => (" {name.text.replace(" ", "  ")}{padding}", "", name.text)
      :barred(name) if @kind != :solo => ("{role} | {name.text}", role, name.text)
      :tabbed(name) if @kind != :solo => ("{role}\t{name.text}\t", role, name.text)
      :alone(name) | :barred(name) | :tabbed(name) => (name.text, "", name.text)
      :unfilled if @kind != :solo => ("{role} |", role, "")
      :blank | :unfilled => (" ", "", "")
    })
  }

  for i in 0..if @kind is :solo { @crowd % 2 } else { @crowd } {
    rows.push(("Extra {i}", "", "Extra {i}"))
  }

  rows
}

type Notation = seconds | clock | timecode | frames

// Frames a second, as a fraction.
table exact_rate(rate: Rate) -> (Int, Int) {
  :fps_23_976 => (24_000, 1001)
  :fps_24     => (24, 1)
  :fps_25     => (25, 1)
  :fps_29_97  => (30_000, 1001)
  :fps_30     => (30, 1)
  :fps_50     => (50, 1)
  :fps_59_94  => (60_000, 1001)
}

// A time as it's typed, and the frames on each side of it, which are equal if it's on a frame.
data Time { typed: Text, down: Int, up: Int }

fn time_of(ms: Int, notation: Notation, rate: Rate) -> Time {
  (frames, seconds) = exact_rate(rate)
  (down, up) = (ms * frames / (seconds * 1000), (ms * frames).ceil_div(seconds * 1000))
  clock = "{ms / 3_600_000}:{(ms / 60_000 % 60).zero_pad(2)}:{(ms / 1000 % 60).zero_pad(2)}"
  match notation {
    :seconds => Time { typed: "{ms / 1000}.{(ms % 1000).zero_pad(3)}", down, up }
    :clock => Time { typed: "{clock},{(ms % 1000).zero_pad(3)}", down, up }
    :timecode => Time { typed: rate.length_timecode(down), down, up: down }
    :frames => Time { typed: "{down}f", down, up: down }
  }
}

// These are in twentieths of a second, which is over a frame at any rate.
type Gap = Int where -4 <= it <= 60
type Length = Int where 1 <= it <= 80
type Fade = Int where 0 <= it <= 20
type Slot = Int where 1 <= it <= 1200

type LineCount = Int where 0 <= it <= 3

// A caption comes in `gap` after the one before it goes out, so many meet, and some overlap.
data DraftCaption { gap: Gap, length: Length, notation: Notation, edge: Edge, lines: LineCount }

// `near_minute` is just before a minute at which drop-frame timecode skips some numbers.
table Start       | days: Int | ms: Int {
  zero            | 0         | 0
  near_minute     | 0         | 58_310
  ten_hours       | 0         | 36_000_000
  before_midnight | 1         | -1690
  after_midnight  | 1         | 310
}

const day_ms = 86_400_000

// The frames from one midnight's timecode to the next.
pub table frames_in_day(rate: Rate) -> Int {
  :fps_23_976 or :fps_24 => 2_073_600
  :fps_25                => 2_160_000
  :fps_29_97             => 2_589_408
  :fps_30                => 2_592_000
  :fps_50                => 4_320_000
  :fps_59_94             => 5_178_816
}

// The moment at which the captions' clock is set, and what that clock reads then.
type Mark = zero | earlier | later

table Reading | ms: Int {
  zero        | 0
  off_frame   | 17
  one_hour    | 3_600_000
  end_of_day  | 86_398_500
}

type Blocks = List<DraftBlock> where 1 <= it.size <= 5
type Captions = List<DraftCaption> where it.size <= 6
type Speed = Int where 10 <= it <= 200

pub data Draft {
  blocks: Blocks,
  captions: Captions,
  lists_captions_backward: Bool,
  rate: Rate,
  start: (Start, Notation),
  clock: (Mark, Reading),
  // Whether these begin again at midnight, or go on to hours of 24 and more.
  wraps_start: Bool,
  wraps_captions: Bool,
  slot: (Slot, Notation),
  minimum: (Length, Notation),
  speed: Speed,
  card_fade: (Fade, Notation)?,
  format: Format,
  columns: Columns?,
  caption_lines: CaptionLines,
  departments_share: Bool,
}

// A draft's own times run straight on through midnight.
fn Draft.start_ms(self) -> Int {
  (frames, seconds) = exact_rate(@rate)
  @start.0.days * frames_in_day(@rate) * seconds * 1000 / frames + @start.0.ms
}

fn Draft.start_time(self) -> Time { time_of(@start_ms(), @start.1, @rate) }

// A time as it's typed by someone whose timecode begins again at midnight.
fn Draft.wrapped(self, time: Time) -> Text {
  day = frames_in_day(@rate)
  if time.down < day { time.typed } else { @rate.length_timecode(time.down - day) }
}

fn Draft.slot_time(self) -> Time { time_of(@slot.0 * 50, @slot.1, @rate) }

fn Draft.minimum_time(self) -> Time { time_of(@minimum.0 * 50, @minimum.1, @rate) }

fn Draft.fade_time(self) -> Time {
  (length, notation) = @card_fade else return Time { typed: "", down: 0, up: 0 }
  time_of(length * 50, notation, @rate)
}

fn Draft.mark_ms(self) -> Int {
  match @clock.0 {
    :zero => 0
    :earlier => max(@start_ms() - 1_710_000, 0)
    :later => @start_ms() + 5000
  }
}

// A clock that's set after the first captions has to have begun before them, and on their day.
fn Draft.reading_ms(self) -> Int {
  if @clock.0 is :later { @clock.1.ms.clamp(10_000, day_ms - 1) } else { @clock.1.ms }
}

// A time in seconds or as a clock is real time since the mark, on the captions' own clock.
fn Draft.caption_time(self, ms: Int, notation: Notation) -> Time {
  if notation is :timecode | :frames {
    time = time_of(ms, notation, @rate)
    return if @wraps_captions { Time { ..time, typed: @wrapped(time) } } else { time }
  }

  (frames, seconds) = exact_rate(@rate)
  (mark, since) = (time_of(@mark_ms(), :timecode, @rate).down, ms - @mark_ms())
  var reading = @reading_ms() + since

  // At an NTSC rate the two clocks' days differ, and only a mark that's near says which has ended.
  if @wraps_captions and (seconds == 1 or since < day_ms / 2) { reading %= day_ms }
  Time {
    typed: time_of(reading, notation, @rate).typed,
    down: mark + (since * frames).floor_div(seconds * 1000),
    up: mark + (since * frames).ceil_div(seconds * 1000),
  }
}

// Each caption with its in and out times. The first may come in up to a second before the credits.
fn Draft.timed_captions(self) -> List<(DraftCaption, Time, Time)> {
  var timed = List<(DraftCaption, Time, Time)>(), ms = @start_ms() - 1000
  for caption in @captions {
    start = max(ms + caption.gap * 50, 0)
    ms = start + caption.length * 50
    notation = caption.notation
    timed.push((caption, @caption_time(start, notation), @caption_time(ms, notation)))
  }

  if @lists_captions_backward { timed.reversed() } else { timed }
}

pub fn Draft.project(self) -> Project {
  var blocks = List<Block>(), captions = List<TypedCaption>()
  for id, block in @blocks {
    names = block.rows().map(row => row.0).join("\n")
    blocks.push(Block { id, kind: block.kind, heading: block.heading.typed, names })
  }

  for i, (caption, start, end) in @timed_captions() {
    captions.push(TypedCaption {
      id: 100 + i,
      start: start.typed,
      end: end.typed,
      text: "Some words\n".repeat(caption.lines),
      position: if caption.edge is :top { :top } else { :bottom },
    })
  }

  Project {
    blocks,
    captions,
    caption_time: time_of(@reading_ms(), :clock, @rate).typed,
    caption_timecode: @wrapped(time_of(@mark_ms(), :timecode, @rate)),
    rate: @rate,
    start: if @wraps_start { @wrapped(@start_time()) } else { @start_time().typed },
    slot: @slot_time().typed,
    minimum: @minimum_time().typed,
    speed: "{@speed}",
    card_fade: @fade_time().typed,
    format: @format,
    columns: @columns,
    caption_lines: @caption_lines,
    departments_share: @departments_share,
  }
}

// The project without the captions that come after its slot.
pub fn Draft.project_to_end_of_slot(self) -> Project {
  var project = @project()
  for i, (_, start, _) in reverse @timed_captions() {
    if start.down >= @start_time().down + @slot_frames() { project.captions.remove(i) }
  }

  project
}

pub fn Draft.credits(self) -> List<Credit> {
  var credits = List<Credit>()
  for at, block in @blocks {
    for (_, role, name) in block.rows() {
      if name.is_empty() { continue }
      credits.push(Credit { block: at, kind: block.kind, heading: block.heading.shown, role, name })
    }
  }

  credits
}

// The frame that's typed as the start.
pub fn Draft.origin(self) -> Int {
  if @wraps_start { @start_time().down % frames_in_day(@rate) } else { @start_time().down }
}

pub fn Draft.slot_frames(self) -> Int { @slot_time().down }

pub fn Draft.minimum_frames(self) -> Int { @minimum_time().up }

pub fn Draft.fade_frames(self) -> Int { @fade_time().up }

// A caption touches the frames from `start` up to `end`, counted from the start of the credits.
pub data MeantCaption { start: Int, first_shown: Int, end: Int, edge: Edge, lines: Int }

pub fn Draft.is_over(self, caption: Size) -> Bool {
  @timed_captions()[caption].2.up <= @start_time().down
}

// The captions that reach the credits.
pub fn Draft.meant_captions(self) -> List<MeantCaption> {
  origin = @start_time().down
  @timed_captions()
    .map(((caption, start, end)) => MeantCaption {
      start: start.down - origin,
      first_shown: start.up - origin,
      end: end.up - origin,
      edge: caption.edge,
      lines: caption.lines,
    })
    .filter(caption => caption.end > 0)
}

// How many lines the captions have at this edge, as this frame begins.
pub fn lines_shown(captions: [MeantCaption], edge: Edge, frame: Int) -> Int {
  captions
    .filter(caption => caption.edge == edge and caption.first_shown <= frame < caption.end)
    .sum(caption => max(caption.lines, 1))
}

// The depth of area that the captions need if they touch a slot, found by looking at every frame.
// With no slot, that's all of them.
pub fn Draft.lines_needed(self, slot: Int? = none) -> Int {
  captions = @meant_captions().filter(caption => caption.start < (slot else caption.end))
  var most: Int = @caption_lines
  for frame in 0..(captions.map(caption => caption.end).max() else 0) {
    for edge in Edge.all { most = max(most, lines_shown(captions, edge, frame)) }
  }

  most
}
