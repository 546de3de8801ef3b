// A project holds just what the operator typed, mistakes included. So nothing that's half entered
// is ever lost, and a fit is never made from an old value that the screen no longer shows.
import json { Json }
import unicode
import ./caption_clock { CaptionClock }
import ./characters { is_visible, split_at_line_breaks }
import ./job { Credit, Kind }
import ./pieces { Format }
import ./screen { CaptionLines, Edge, LineLength }
import ./timecode { Rate }
import ./typed_time
import ./typeset { Columns }

pub table HoldKind | label: Str {
  at_least         | "At least"
  exactly          | "Exactly"
}

pub HoldKind is Json

// A time that's left blank is no term.
pub data TypedTerms is Json {
  hold_kind: HoldKind = :at_least,
  hold: Text = "",
  has_equal_time: Bool = false,
  starts_at: Text = "",
}

// `names` has a line for each person, who may have a role before a bar or a tab.
pub data Block is Json {
  key id: Int,
  kind: Kind,
  heading: Text = "",
  names: Text = "",
  terms: TypedTerms = TypedTerms {},
}

// Only a single card can have it, whatever a file says.
pub fn Block.has_equal_time(self) -> Bool { @kind is :solo and @terms.has_equal_time }

// A caption is `elsewhere` if its file didn't place it at an edge, until one is chosen.
pub table Position | label: Str | edge: Edge? {
  elsewhere        | "Choose…"  | none
  bottom           | "Bottom"   | :bottom
  top              | "Top"      | :top
}

pub Position is Json

// A timecode or a count of frames is the programme's, as the project's `start` is. Seconds or a
// clock are on the captions' own clock.
pub data TypedCaption {
  key id: Int,
  start: Text,
  end: Text,
  text: Text = "",
  position: Position = :bottom,
  // It's shorter if its file made it narrow.
  line_length: LineLength = screen.longest_caption_line,
}

pub TypedCaption is Json { position as "edge" }

// `blocks` has no default, so that some other JSON file can't be mistaken for an empty project.
pub data Project is Json {
  title: Text = "",
  blocks: List<Block>,
  captions: List<TypedCaption> = [],
  // The captions' clock reads `caption_time` at the programme's `caption_timecode`.
  caption_time: Text = "00:00:00,000",
  caption_timecode: Text = "00:00:00:00",
  rate: Rate = :fps_25,
  start: Text = "00:00:00:00",
  slot: Text = "30",
  minimum: Text = "3",
  speed: Text = "50",
  // Blank is a cut.
  card_fade: Text = "",
  format: Format = :cards,
  // With none, the builder chooses.
  columns: Columns? = none,
  caption_lines: CaptionLines = 2,
  departments_share: Bool = true,
}

pub fn Project.unused_id(self) -> Int {
  ((@blocks.map(block => block.id) + @captions.map(caption => caption.id)).max() else 0) + 1
}

// A file may have been edited by hand, and its ids repeated.
pub fn Project.renumbered(take self) -> Project {
  for i, edit block in @blocks { block.id = i }
  for i, edit caption in @captions { caption.id = @blocks.size + i }
  self
}

pub fn Project.add_block(edit self, kind: Kind) {
  @blocks.push(Block { id: @unused_id(), kind, heading: if kind is :cast { "Cast" } else { "" } })
}

// Another tab may have removed the block, and then nothing happens.
pub fn Project.change_block(edit self, id: Int, make_change: fn(edit Block)) {
  if edit @blocks.first_where(block => block.id == id) is some(block) { make_change(edit block) }
}

// The times are frames of the programme. The caption goes before the first that starts later, or
// last if there's no clock to go by.
pub fn Project.add_caption(edit self, start: Int, end: Int, clock: CaptionClock?) {
  at = @captions.find_where(it => clock is some(known) and it.starts_after(start, known))
  caption = TypedCaption {
    id: @unused_id(),
    start: @rate.timecode_text(start),
    end: @rate.timecode_text(end),
  }

  @captions.insert(at else @captions.size, caption)
}

fn TypedCaption.starts_after(self, frame: Int, clock: CaptionClock) -> Bool {
  start = typed_time.parse(@start, clock.rate) else return false
  clock.origin + clock.on_nearest_day(clock.frame_of(start, :down)) > frame
}

pub fn Project.change_caption(edit self, id: Int, make_change: fn(edit TypedCaption)) {
  if edit @captions.first_where(it => it.id == id) is some(caption) { make_change(edit caption) }
}

pub fn Project.credits(self) -> List<Credit> {
  claim result == typed_credits(@blocks)
  claim every credit in result { is_visible(credit.name) }

  var credits = List<Credit>()
  for at, block in @blocks { credits.append(block.credits(at)) }

  credits
}

fn Block.credits(self, at: Size) -> List<Credit> {
  claim result == typed_in(self, at)
  claim every credit in result { is_visible(credit.name) }

  heading = shown_heading(@heading)
  @people()
    .map(person => Credit { block: at, kind: @kind, heading, role: person.0, name: person.1 })
}

// There's a credit for each line that has a name, block by block and line by line.
pub spec fn typed_credits(blocks: [Block]) -> [Credit] {
  last = blocks.last() else return []
  typed_credits(blocks[..blocks.size - 1]) + typed_in(last, blocks.size - 1)
}

spec fn typed_in(block: Block, at: Size) -> [Credit] {
  heading = shown_heading(block.heading)
  split_at_line_breaks(block.names)
    .map(line => entry_on(line, block.kind))
    .filter(entry => not entry.1.is_empty())
    .map(entry => Credit { block: at, kind: block.kind, heading, role: entry.0, name: entry.1 })
}

// Each person's role and name.
pub fn Block.people(self) -> List<(Text, Text)> { @entries().filter(it => not it.1.is_empty()) }

// The roles that are left out, because they have no name yet.
pub fn Block.unfilled_roles(self) -> List<Text> {
  @entries().filter(it => it.1.is_empty() and not it.0.is_empty()).map(it => it.0)
}

fn Block.entries(self) -> List<(Text, Text)> {
  split_at_line_breaks(@names).map(line => entry_on(line, @kind))
}

// Why it would take a guess to read a line, and how to mend it.
pub table Doubt | advice: Str {
  second_name   | "has more than one cell, and a single card is one person's. Put each name on a line of its own, and a role in the heading."
  third_cell    | "has more than a role and a name. Put each person on a line of their own, as Role | Name."
  one_sided     | "has two cells on one side of its bar. Put each person on a line of their own, as Role | Name."
  role_or_name  | "could be a role or a name. If it's a role, type its name after the tab, or put | for the tab to leave it out. If it's a name, take the tab out."
}

// The first line that's in doubt.
pub fn Block.doubt(self) -> (Text, Doubt)? {
  claim (result is none) == is_beyond_doubt(self)

  lines = split_at_line_breaks(@names)
  has_roles = lines.any(has_role_and_name)
  for line in lines {
    cells = filled_cells(line)
    if @kind is :solo {
      if cells > 1 { return (line, :second_name) }
    } else if cells > 2 {
      return (line, :third_cell)
    } else if has_two_on_one_side(line) {
      return (line, :one_sided)
    } else if has_roles and ends_at_first_tab(line) {
      return (line, :role_or_name)
    }
  }

  none
}

// Whether each line can be read without a guess at who it stands for.
pub spec fn is_beyond_doubt(block: Block) -> Bool {
  lines = split_at_line_breaks(block.names)
  every line in lines {
    if block.kind is :solo {
      filled_cells(line) <= 1
    } else {
      filled_cells(line) <= 2
        and not has_two_on_one_side(line)
        and not (ends_at_first_tab(line) and lines.any(has_role_and_name))
    }
  }
}

fn filled_cells(line: Str) -> Int {
  unicode.split_where(line, c => c is '\t' | '|').count(is_visible)
}

fn has_two_on_one_side(line: Str) -> Bool {
  (before, some(after)) = line.cut('|') else return false
  filled_cells(before) > 1 or filled_cells(after) > 1
}

// Whether only the first cell is filled, and a tab follows it.
fn ends_at_first_tab(line: Str) -> Bool {
  (first, some(rest)) = line.cut('\t') else return false
  is_visible(first) and not first.has('|') and filled_cells(rest) == 0
}

fn has_role_and_name(line: Str) -> Bool {
  (role, name) = role_and_name(line)
  filled_cells(role) > 0 and filled_cells(name) > 0
}

fn entry_on(line: Str, kind: Kind) -> (Text, Text) {
  if kind is :solo { ("", tidy(emptied(line))) } else { role_and_name(line) }
}

// A row from a spreadsheet may have empty cells after its name, and a name alone in its first.
fn role_and_name(typed: Str) -> (Text, Text) {
  line = emptied(typed)
  (before, after) = if line.has('|') { line.cut('|') } else { line.trim().cut('\t') }
  if after is some(name) { (tidy(before), tidy(name)) } else { ("", tidy(before)) }
}

// The line with nothing left in the cells that have nothing visible.
fn emptied(line: Str) -> Text {
  sides = line.split('|').list().map(side => {
    side.split('\t').list().map(cell => if is_visible(cell) { cell } else { "" }).join("\t")
  })

  sides.join("|")
}

fn shown_heading(typed: Str) -> Text { unicode.upper(tidy(typed)) }

fn tidy(text: Str) -> Text {
  words = unicode.words(unicode.trim(text)).list().join(" ")
  if is_visible(words) { words } else { "" }
}

// What to call a block in a list.
pub fn Block.title(self) -> Text {
  if is_visible(@heading) { tidy(@heading) } else { @kind.label }
}
