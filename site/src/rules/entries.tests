import ./helpers { cast_of, job_from }
import ./outcome
import ./project { Project }

test "a line has a name, or a role and a name" {
  project = cast_of("Nurse |  Ann   Lee\r\n\n Bo \nCook\tCy\t\n\tDi\t\nGuard |\n | Ed")
  credits = job_from(project).credits
  expect credits.map(credit => "{credit.role}/{credit.name}")
    == ["Nurse/Ann Lee", "/Bo", "Cook/Cy", "/Di", "/Ed"]
  expect credits[0].heading == "THE CAST"
  expect unfilled_roles(project.blocks[0]) == ["Guard"]
}

table Cell | text: Str {
  empty    | ""
  space    | " "
  word     | "Ann"
  padded   | " Bo Wu "
}

table Divider | text: Str {
  tab         | "\t"
  bar         | "|"
}

type MoreCells = List<(Divider, Cell)> where it.size <= 3

data Line { first: Cell, more: MoreCells }

type Lines = List<Line> where it.size <= 3

fn Line.typed(self) -> Text {
  @first.text + @more.map(it => it.0.text + it.1.text).join("")
}

// The positions of the cells that are filled.
fn Line.filled(self) -> List<Int> {
  var found = List<Int>()
  for i, cell in [@first] + @more.map(it => it.1) {
    if cell is :word | :padded { found.push(i) }
  }

  found
}

// If there's a bar, the role is before it and the name after it.
fn Line.has_both(self) -> Bool {
  bar = @more.find_where(it => it.0 is :bar) else return @filled().size >= 2
  @filled().any(at => at <= bar) and @filled().any(at => at > bar)
}

test "a block stops the fit just when a line is in doubt, and quotes it" (
  kind: Kind,
  lines: Lines,
) {
  doubtful = lines.filter(line => {
    may_be_role = line.filled() == [0] and line.more.first()?.0 == :tab
    is_one_sided = line.filled().size == 2 and not line.has_both()
    match kind {
      :solo => line.filled().size > 1
      else =>
        line.filled().size > 2 or is_one_sided or (may_be_role and lines.any(it => it.has_both()))
    }
  })

  // Another block's roles have no bearing on this one.
  other = Block { id: 1, kind: :cast, names: "Nurse\tDi Ng" }
  block = Block { id: 2, kind, names: lines.map(line => line.typed()).join("\n") }
  found = outcome.of(Project { blocks: [other, block] })
  if doubtful.first() is some(line) {
    expect found is :mistaken(mistake)
      and mistake.place == :block(2)
      and mistake.message.contains("“{line.typed().replace("\t", "<tab>")}”")
  } else {
    expect found is :fitted(_, _)
  }
}

table Unseen   | text: Str {
  zero_width   | "\u{200b}"
  joiner       | "\u{200d}"
  word_joiner  | "\u{2060}"
  byte_order   | "\u{feff}"
  no_break     | "\u{a0}"
  wide_space   | "\u{3000}"
  direction    | "\u{200e}"
  isolate      | "\u{2066}\u{2069}"
  soft_hyphen  | "\u{ad}"
  emoji_style  | "\u{fe0f}"
  accent       | "\u{301}"
  hangul       | "\u{3164}"
  braille      | "\u{2800}"
  lost_picture | "\u{fffc}"
  tag          | "\u{e0041}"
  control      | "\u{1}"
  with_spaces  | " \u{200b} \u{200c}"
}

// What's credited, left out and in doubt.
fn reading_of(block: Block) -> (List<Credit>, List<Text>, Doubt?, Text) {
  (credits_in([block]), unfilled_roles(block), first_doubt(block)?.doubt, block.title())
}

test "a line, a cell or a heading with nothing visible in it is read as an empty one" (
  kind: Kind,
  lines: Lines,
  unseen: Unseen,
) {
  filled_in = lines.map(line => {
    var typed = line.first.or_else(unseen)
    for (divider, cell) in line.more { typed.add(divider.text + cell.or_else(unseen)) }
    typed
  })

  block = Block { id: 1, kind, names: lines.map(line => line.typed()).join("\n") }
  expect reading_of(Block { ..block, heading: unseen.text, names: filled_in.join("\n") })
    == reading_of(block)
}

fn Cell.or_else(self, unseen: Unseen) -> Text {
  if self is :empty { unseen.text } else { @text }
}

test "a real name keeps what can't be seen in it, apart from spaces" (kind: Kind, unseen: Unseen) {
  if unseen is :byte_order | :no_break | :wide_space | :with_spaces { return }
  letter = each("A", "王", "م", "?", "🎬", "\u{e000}")
  name = "{unseen.text}{letter}{unseen.text}{letter}{unseen.text}"
  expect job_from(Project { blocks: [Block { id: 1, kind, names: name }] }).credits[0].name == name
}

test "a role with nothing visible in it doesn't fail the fit's own check" (unseen: Unseen) {
  expect outcome.of(cast_of("{unseen.text} | Al")) is :fitted(_, _)
}
