import ./drafts { Draft, MeantCaption }
import ./entries { Doubt }
import ./helpers {
  cast_of, held_exactly, job_from, message_for, mistake_in, one_name, single_cards,
  with_typed_caption,
}
import ./job { Caption, Credit, Kind, Terms }
import ./project { TypedCaption, TypedTerms }

test "a line has a name, or a role and a name" {
  project = cast_of("Nurse |  Ann   Lee\r\n\n Bo \nCook\tCy\t\n\tDi\t\nGuard |\n | Ed")
  credits = job_from(project).credits
  expect credits.map(credit => "{credit.role}/{credit.name}")
    == ["Nurse/Ann Lee", "/Bo", "Cook/Cy", "/Di", "/Ed"]
  expect credits[0].heading == "THE CAST"
  expect entries.unfilled_roles(project.blocks[0]) == ["Guard"]
}

test "there's nothing to fit without a name" { expect of(cast_of(" \nGuard |")) == :no_names }

test "times between frames are rounded to the safe side" {
  job = job_from(Project {
    ..with_typed_caption(one_name(), "10.05", "11.05"),
    start: "10",
    slot: "9.99",
    minimum: "2.01",
  })

  expect (job.origin, job.slot, job.minimum) == (250, 249, 51)
  expect job.captions == [Caption { start: 1, end: 27, edge: :bottom, waits_a_frame: true }]
}

test "a caption is rounded once, after its clock is allowed for" {
  project = Project { ..with_typed_caption(one_name(), "1.03", "2.03"), caption_time: "0.03" }
  expect job_from(project).captions == [Caption { start: 25, end: 50, edge: :bottom }]
}

test "real time and timecode aren't taken for each other in setting the captions' clock" {
  film = Project { ..one_name(), rate: :fps_23_976 }
  expect mistake_in(Project { ..film, caption_time: "01:00:00:00" }) == :caption_time
  expect mistake_in(Project { ..film, caption_timecode: "01:00:00" }) == :caption_timecode
  expect mistake_in(Project { ..film, caption_time: "0", caption_timecode: "0" }) is none
}

test "a mistake is traced to its place" {
  good = one_name()
  expect mistake_in(good) is none
  expect mistake_in(Project { ..good, slot: "" }) == :slot
  expect mistake_in(Project { ..good, slot: "0.01" }) == :slot
  expect mistake_in(Project { ..good, start: "noon" }) == :start
  expect mistake_in(Project { ..good, minimum: "0" }) == :minimum
  expect mistake_in(Project { ..good, speed: "0" }) == :speed
  expect mistake_in(Project { ..good, card_fade: "-1" }) == :card_fade
  expect mistake_in(Project { ..good, caption_time: "" }) == :caption_time
  expect mistake_in(Project { ..good, caption_timecode: "ten" }) == :caption_timecode
  expect mistake_in(with_typed_caption(one_name(), "3", "3")) == :caption(8)
  expect mistake_in(with_typed_caption(one_name(), "3", "")) == :caption(8)
  expect mistake_in(with_typed_caption(one_name(), "3", "4", text: "1\n2\n3\n4\n5")) == :caption(8)
  expect mistake_in(cast_of("W".repeat(50))) == :block(7)
}

test "whatever is typed, a fit is never rejected by its own check" (
  blocks: List<Block>,
  like: Project,
  card_fade: u8?,
) {
  project = Project {
    ..like,
    blocks,
    captions: [],
    start: "0",
    slot: "20",
    minimum: "1",
    speed: "60",
    card_fade: "{card_fade else 0}f",
  }

  expect of(project) != :rejected and of(like) != :rejected
}

test "the job has every name, caption and setting that was typed" (draft: Draft) {
  outcome = of(draft.project())
  lines = draft.lines_needed()
  expect (outcome is :mistaken(_)) == (lines > 4)
  expect (outcome is :no_names) == (lines <= 4 and draft.credits().is_empty())
  job = outcome.attempt()?.job else return
  expect job.credits == draft.credits()
  expect (job.origin, job.slot) == (draft.origin(), draft.slot_frames())
  expect job.caption_lines == draft.lines_needed(slot: job.slot)
  expect (job.minimum, job.speed) == (draft.minimum_frames(), draft.speed)
  expect job.card_fade == draft.fade_frames()
  expect (job.rate, job.departments_share) == (draft.rate, draft.departments_share)
  expect draft.meant_captions() == job.captions.map(it => MeantCaption {
    start: it.start,
    first_shown: it.first_shown(),
    end: it.end,
    edge: it.edge,
    lines: it.lines.size,
  })
}

test "a caption with no edge stops the fit, unless it's over" (draft: Draft, which: u8) {
  var project = draft.project()
  if project.captions.is_empty() { return }
  (at, before) = (Int(which) % project.captions.size, of(project))
  project.captions[at].position = :elsewhere
  if draft.is_over(at) {
    expect of(project) == before
  } else {
    expect mistake_in(project) == :caption(project.captions[at].id)
  }
}

test "a project is fitted, or is told of a slot that fits where a frame less doesn't" (
  draft: Draft,
) {
  project = draft.project()
  outcome = of(project)
  expect outcome != :rejected
  if outcome is :fitted(attempt, plan) { expect plan.job == attempt.job }
  :refused(attempt) = outcome else return
  offered = attempt.job.slot + attempt.chosen.extra()
  expect of(Project { ..project, slot: "{offered}f" }).plan()?.job.slot == offered
  expect of(Project { ..project, slot: "{offered - 1}f" }) is :refused(_)
}

test "a line that fits isn't called too wide because of another" {
  role = "The second assistant to the lighthouse keeper's elder daughter"
  name = "Anastasia Featherstonehaugh-Cholmondeley"
  expect message_for(cast_of("{role} | Al\nCook | {name}"))
    == "“{role}” and “{name}” are too wide to line up in one block. Shorten one, or split the block."
}

type Letters = Int where 0 <= it <= 42

test "what's quoted as too wide is too wide with no other line" (sizes: List<(Letters, Letters)>) {
  lines = sizes.map(((role, name)) => ("M".repeat(role), "W".repeat(name + 1)))
  message = message_for(cast_of(lines.map(it => "{it.0} | {it.1}").join("\n"))) else return

  // Roles are all M and names all W, so the message shows which of each it blames.
  role = "M".repeat(message.bytes.count(c => c == 'M'))
  name = "W".repeat(message.bytes.count(c => c == 'W'))
  expect message_for(cast_of("{role} | {name}")) is not none
  expect message.contains("too wide for the picture")
    == lines.any(it => it.0 == role and it.1 == name)
}

table Cell | text: Str {
  empty    | ""
  space    | " "
  word     | "Ann"
  padded   | " Bo Wu "
}

table Divider | text: Str {
  tab         | "\t"
  bar         | "|"
}

type MoreCells = List<(Divider, Cell)> where it.size <= 3

data Row { first: Cell, more: MoreCells }

type Rows = List<Row> where it.size <= 3

fn Row.line(self) -> Text {
  @first.text + @more.map(it => it.0.text + it.1.text).join("")
}

// The positions of the cells that are filled.
fn Row.filled(self) -> List<Int> {
  var found = List<Int>()
  for i, cell in [@first] + @more.map(it => it.1) {
    if cell is :word | :padded { found.push(i) }
  }

  found
}

// If there's a bar, the role is before it and the name after it.
fn Row.has_both(self) -> Bool {
  bar = @more.find_where(it => it.0 is :bar) else return @filled().size >= 2
  @filled().any(at => at <= bar) and @filled().any(at => at > bar)
}

test "a block stops the fit just when a line is in doubt, and quotes it" (kind: Kind, rows: Rows) {
  doubtful = rows.filter(row => {
    may_be_role = row.filled() == [0] and row.more.first()?.0 == :tab
    is_one_sided = row.filled().size == 2 and not row.has_both()
    match kind {
      :solo => row.filled().size > 1
      else =>
        row.filled().size > 2 or is_one_sided or (may_be_role and rows.any(it => it.has_both()))
    }
  })

  // Another block's roles have no bearing on this one.
  other = Block { id: 1, kind: :cast, names: "Nurse\tDi Ng" }
  block = Block { id: 2, kind, names: rows.map(row => row.line()).join("\n") }
  outcome = of(Project { blocks: [other, block] })
  if doubtful.first() is some(row) {
    expect outcome is :mistaken(mistake)
      and mistake.place == :block(2)
      and mistake.message.contains("“{row.line().replace("\t", "<tab>")}”")
  } else {
    expect outcome is :fitted(_, _)
  }
}

table Unseen   | text: Str {
  zero_width   | "\u{200b}"
  joiner       | "\u{200d}"
  word_joiner  | "\u{2060}"
  byte_order   | "\u{feff}"
  no_break     | "\u{a0}"
  wide_space   | "\u{3000}"
  direction    | "\u{200e}"
  isolate      | "\u{2066}\u{2069}"
  soft_hyphen  | "\u{ad}"
  emoji_style  | "\u{fe0f}"
  accent       | "\u{301}"
  hangul       | "\u{3164}"
  braille      | "\u{2800}"
  lost_picture | "\u{fffc}"
  tag          | "\u{e0041}"
  control      | "\u{1}"
  with_spaces  | " \u{200b} \u{200c}"
}

// What's credited, left out and in doubt.
fn reading_of(block: Block) -> (List<Credit>, List<Text>, Doubt?, Text) {
  (
    entries.credits_in([block]),
    entries.unfilled_roles(block),
    entries.first_doubt(block)?.doubt,
    block.title(),
  )
}

test "a line, a cell or a heading with nothing visible in it is read as an empty one" (
  kind: Kind,
  rows: Rows,
  unseen: Unseen,
) {
  filled_in = rows.map(row => {
    var line = row.first.or_else(unseen)
    for (divider, cell) in row.more { line.add(divider.text + cell.or_else(unseen)) }
    line
  })

  block = Block { id: 1, kind, names: rows.map(row => row.line()).join("\n") }
  expect reading_of(Block { ..block, heading: unseen.text, names: filled_in.join("\n") })
    == reading_of(block)
}

fn Cell.or_else(self, unseen: Unseen) -> Text {
  if self is :empty { unseen.text } else { @text }
}

test "a real name keeps what can't be seen in it, apart from spaces" (kind: Kind, unseen: Unseen) {
  if unseen is :byte_order | :no_break | :wide_space | :with_spaces { return }
  letter = each("A", "王", "م", "?", "🎬", "\u{e000}")
  name = "{unseen.text}{letter}{unseen.text}{letter}{unseen.text}"
  expect job_from(Project { blocks: [Block { id: 1, kind, names: name }] }).credits[0].name == name
}

test "a role with nothing visible in it doesn't fail the fit's own check" (unseen: Unseen) {
  expect of(cast_of("{unseen.text} | Al")) is :fitted(_, _)
}

test "a hold is rounded up, and a start is taken on the nearest day" {
  typed = [
    held_exactly("3.01"),
    TypedTerms { hold: "9f", starts_at: "00:00:02:00" },
    held_exactly(" "),
  ]
  expect job_from(Project { ..single_cards(typed), start: "23:59:56:00" }).terms
    == [Terms { hold: :exactly(76) }, Terms { hold: :at_least(9), starts_at: 150 }, Terms {}]
}

test "a start is a timecode or frames, from the credits' own to twelve hours after" {
  for starts_at in ["10:00:00:00", "22:00:00:00", "34:00:00:00", "900150f"] {
    expect mistake_in(single_cards([TypedTerms { starts_at }])) is none
  }

  for starts_at in ["09:59:59:24", "22:00:00:01", "10:00:06:25", "10:00:06", "36006", "soon"] {
    expect mistake_in(single_cards([TypedTerms { starts_at }])) == :block_start(0)
  }
}

test "a block with no names is left out with its terms, and a list has no equal time" {
  var project = single_cards([held_exactly("soon"), TypedTerms { has_equal_time: true }])
  project.blocks[0].names = " "
  project.blocks[1].kind = :cast
  expect job_from(project).terms == [Terms {}, Terms {}]
}

test "an exact hold that can't be kept says what stands in its way" {
  equal = held_exactly("4", has_equal_time: true)
  expect message_for(single_cards([held_exactly("75f"), held_exactly("74f")]))
    == "“Card 1” is held for exactly 74 frames, but its card needs 75 frames."
  expect message_for(single_cards([equal, TypedTerms { hold: "101f", has_equal_time: true }]))
    == "“Card 0” is held for exactly 100 frames, but it has equal time with “Card 1”, which needs 101 frames."
  expect message_for(single_cards([
    equal,
    held_exactly("6"),
    equal,
    held_exactly("5", has_equal_time: true),
  ]))
    == "“Card 3” is held for exactly 125 frames, but it has equal time with “Card 0”, which is held for exactly 100."
}

test "an exact hold has to cover a list's whole reading load, or a single card's longest name" {
  // With its heading, the list has 18 characters, and each takes a frame.
  var project = Project { ..cast_of("Nurse | Ann\nBo"), minimum: "1f", speed: "25", slot: "18f" }
  project.blocks[0].terms = held_exactly("18f")
  expect of(project) is :fitted(_, _)
  project.blocks[0].terms = held_exactly("17f")
  expect message_for(project)?.ends_with("needs 18 frames.") == true
  project.blocks[0] = Block { ..project.blocks[0], kind: :solo, names: "Ann\nBartholomew" }
  expect message_for(project)?.ends_with("needs 19 frames.") == true
}
