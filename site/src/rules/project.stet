// A project holds just what the operator typed, mistakes included. So nothing that's half entered
// is ever lost, and a fit is never made from an old value that the screen no longer shows.
import json { Json }
import ./caption_clock { CaptionClock }
import ./characters { tidy }
import ./job { Kind }
import ./pieces { Format }
import ./screen { CaptionLines, Edge, LineLength }
import ./timecode { Rate }
import ./typed_time
import ./typeset { Columns }

pub table HoldKind | label: Str {
  at_least         | "At least"
  exactly          | "Exactly"
}

pub HoldKind is Json

// A time that's left blank is no term.
pub data TypedTerms is Json {
  hold_kind: HoldKind = :at_least,
  hold: Text = "",
  has_equal_time: Bool = false,
  starts_at: Text = "",
}

// `names` has a line for each person, who may have a role before a bar or a tab.
pub data Block is Json {
  key id: Int,
  kind: Kind,
  heading: Text = "",
  names: Text = "",
  terms: TypedTerms = TypedTerms {},
}

// Only a single card can have it, whatever a file says.
pub fn Block.has_equal_time(self) -> Bool { @kind is :solo and @terms.has_equal_time }

// What to call a block in a list.
pub fn Block.title(self) -> Text {
  heading = tidy(@heading)
  if heading.is_empty() { @kind.label } else { heading }
}

// A caption is `elsewhere` if its file didn't place it at an edge, until one is chosen.
pub table Position | label: Str | edge: Edge? {
  elsewhere        | "Choose…"  | none
  bottom           | "Bottom"   | :bottom
  top              | "Top"      | :top
}

pub Position is Json

// A timecode or a count of frames is the programme's, as the project's `start` is. Seconds or a
// clock are on the captions' own clock.
pub data TypedCaption {
  key id: Int,
  start: Text,
  end: Text,
  text: Text = "",
  position: Position = :bottom,
  // It's shorter if its file made it narrow.
  line_length: LineLength = screen.longest_caption_line,
}

pub TypedCaption is Json { position as "edge" }

// `blocks` has no default, so that some other JSON file can't be mistaken for an empty project.
pub data Project is Json {
  title: Text = "",
  blocks: List<Block>,
  captions: List<TypedCaption> = [],
  // The captions' clock reads `caption_time` at the programme's `caption_timecode`.
  caption_time: Text = "00:00:00,000",
  caption_timecode: Text = "00:00:00:00",
  rate: Rate = :fps_25,
  start: Text = "00:00:00:00",
  slot: Text = "30",
  minimum: Text = "3",
  speed: Text = "50",
  // Blank is a cut.
  card_fade: Text = "",
  format: Format = :cards,
  // With none, the builder chooses.
  columns: Columns? = none,
  caption_lines: CaptionLines = 2,
  departments_share: Bool = true,
}

pub fn Project.unused_id(self) -> Int {
  ((@blocks.map(block => block.id) + @captions.map(caption => caption.id)).max() else 0) + 1
}

// A file may have been edited by hand, and its ids repeated.
pub fn Project.renumbered(take self) -> Project {
  for i, edit block in @blocks { block.id = i }
  for i, edit caption in @captions { caption.id = @blocks.size + i }
  self
}

pub fn Project.add_block(edit self, kind: Kind) {
  @blocks.push(Block { id: @unused_id(), kind, heading: if kind is :cast { "Cast" } else { "" } })
}

// Another tab may have removed the block, and then nothing happens.
pub fn Project.change_block(edit self, id: Int, make_change: fn(edit Block)) {
  if edit @blocks.first_where(block => block.id == id) is some(block) { make_change(edit block) }
}

// The times are frames of the programme. The caption goes before the first that starts later, or
// last if there's no clock to go by.
pub fn Project.add_caption(edit self, start: Int, end: Int, clock: CaptionClock?) {
  at = @captions.find_where(it => clock is some(known) and it.starts_after(start, known))
  caption = TypedCaption {
    id: @unused_id(),
    start: @rate.timecode_text(start),
    end: @rate.timecode_text(end),
  }

  @captions.insert(at else @captions.size, caption)
}

fn TypedCaption.starts_after(self, frame: Int, clock: CaptionClock) -> Bool {
  start = typed_time.parse(@start, clock.rate) else return false
  clock.origin + clock.on_nearest_day(clock.frame_of(start, :down)) > frame
}

pub fn Project.change_caption(edit self, id: Int, make_change: fn(edit TypedCaption)) {
  if edit @captions.first_where(it => it.id == id) is some(caption) { make_change(edit caption) }
}
