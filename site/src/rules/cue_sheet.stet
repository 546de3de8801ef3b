// A plan as rows, for the page's tables and for export.
import csv
import fields { Fields }
import ./cue { Cue }
import ./job { Credit, Job }
import ./plan { Plan, is_on_air }
import ./sheet { Label }

// As in an edit list, `out_time` is the first frame after the cue. A roll has no `fade`.
pub data CueRow {
  number: Int,
  in_time: Text,
  out_time: Text,
  frames: Int,
  layout: Text,
  title: Text,
  names: Int,
  captions: Int,
  terms: Text,
  fade: Int?,
}

pub CueRow is Fields

pub fn cue_rows(plan: Plan) -> List<CueRow> {
  // The rows run from the start of the slot to its end with no gap, and their frames make the slot.
  claim result.size == plan.cues.size and result.sum(row => row.frames) == plan.job.slot
  claim result[0].in_time == plan.job.timecode(0)
  claim every i in 1..result.size { result[i].in_time == result[i - 1].out_time }
  claim result[result.size - 1].out_time == plan.job.timecode(plan.job.slot)

  // Every still card has the project's fade, and a roll has none.
  claim every i, row in result {
    if plan.cues[i].motion is :roll(_) { row.fade is none } else { row.fade == plan.job.card_fade }
  }

  List.filled_by(plan.cues.size, i => cue_row(plan, i))
}

fn cue_row(plan: Plan, i: Size) -> CueRow {
  claim result.in_time == plan.job.timecode(plan.cues[i].start)
  claim result.out_time == plan.job.timecode(plan.cues[i].end())
  claim result.frames == plan.cues[i].frames
  claim if plan.cues[i].motion is :roll(_) {
    result.fade is none
  } else {
    result.fade == plan.job.card_fade
  }

  cue = plan.cues[i]
  columns = cue.sheet.columns
  CueRow {
    number: i + 1,
    in_time: plan.job.timecode(cue.start),
    out_time: plan.job.timecode(cue.end()),
    frames: cue.frames,
    layout: if columns > 1 {
      "{type_of(plan, cue)}, {columns} columns"
    } else {
      type_of(plan, cue)
    },
    title: plan.title_of(cue),
    names: cue.sheet.names.size,
    captions: plan.job.captions.count(caption => caption.overlaps(cue.start, cue.end())),
    terms: terms_text(plan.job, cue.sheet.first),
    fade: if cue.motion is :card(_, frames) { frames } else { none },
  }
}

// All of a card's text rises in even steps over just the frames that its row gives, stays at full
// strength, and falls in the same steps to its Out.
pub proof fn cards_fade_as_listed(plan: Plan, at: Size, fade: Int, frame: Int, label: Label) {
  require at < plan.cues.size and cue_rows(plan)[at].fade == fade
  require plan.cues[at].start <= frame < plan.cues[at].end()

  spec (since, left) = (frame - plan.cues[at].start, plan.cues[at].end() - 1 - frame)
  spec strength = plan.cues[plan.cue_at(frame)].strength(label, frame)
  claim strength.whole == fade + 1
  claim if since < fade { strength.part == since + 1 }
  claim if left < fade { strength.part == left + 1 }
  claim strength.is_full() == (since >= fade and left >= fade)

  is_on_air(plan, at, frame)

  // The two fades don't overlap, since the time to read the card lies between them.
  spec card = plan.cues[at]
  prove plan.job.frames_to_read(card.sheet.load()) >= 0
}

// A block with terms always begins its cue, so the cue has just those of its first credit.
fn terms_text(job: Job, first: Size) -> Text {
  terms = job.terms_of(first)
  var parts = List<Text>()
  if terms.hold is some(:at_least(frames)) { parts.push("At least {frames}f") }
  if terms.hold is some(:exactly(frames)) { parts.push("Exactly {frames}f") }
  if terms.has_equal_time { parts.push("Equal time") }
  if terms.starts_at is some(start) { parts.push("Starts at {job.timecode(start)}") }
  parts.join("; ")
}

fn type_of(plan: Plan, cue: Cue) -> Text {
  if cue.motion is :roll(_) { return "Roll" }
  if plan.credits_in(cue).any(credit => credit.kind is :solo) { "Single card" } else { "Card" }
}

// When one person's name can be read.
pub data NameRow {
  number: Int,
  name: Text,
  credit: Text,
  cue: Int,
  start: Int,
  in_time: Text,
  frames: Int,
}

pub NameRow is Fields

pub fn name_rows(plan: Plan) -> List<NameRow> {
  claim result.size == plan.job.credits.size
  claim every i, row in result {
    row.name == plan.job.credits[i].name and row.frames >= plan.job.minimum
  }

  List.filled_by(plan.job.credits.size, i => {
    (credit, showing) = (plan.job.credits[i], plan.showing(i))
    NameRow {
      number: i + 1,
      name: credit.name,
      credit: [credit.heading, credit.role].filter(it => not it.is_empty()).join(" · "),
      cue: showing.cue + 1,
      start: showing.span.start,
      in_time: plan.job.timecode(showing.span.start),
      frames: showing.span.frames(),
    }
  })
}

const header: List<Text> = [
  "Cue", "In", "Out", "Frames", "Frame rate", "Type", "Columns", "Top (px)", "Bottom (px)",
  "Speed (px/frame)", "Captions", "Text", "Terms", "Fade (frames)",
]

// The cue sheet as a spreadsheet. Pixels are those of a picture that's 1,080 high.
pub fn to_csv(plan: Plan) -> Text {
  var out = csv.Writer.for_people(',')
  out.write_row(header)
  for i, row in cue_rows(plan) {
    cue = plan.cues[i]
    speed = F64(cue.travel()) / F64(cue.frames)
    out.write_row([
      "{row.number}",
      row.in_time,
      row.out_time,
      "{row.frames}",
      plan.job.rate.label,
      type_of(plan, cue),
      "{cue.sheet.columns}",
      "{cue.window().top}",
      "{cue.window().bottom}",
      if cue.motion is :roll(_) { speed.to_fixed(3) } else { "" },
      "{row.captions}",
      text_of(plan.credits_in(cue)),
      row.terms,
      if row.fade is some(frames) { "{frames}" } else { "" },
    ])
  }

  // Excel needs this mark to read accents.
  "\u{feff}{out.take_text()}"
}

fn text_of(credits: [Credit]) -> Text {
  var lines = List<Text>()
  for i, credit in credits {
    starts_block = credits.get(i - 1)?.block != credit.block
    if starts_block and i > 0 { lines.push("") }
    if starts_block and not credit.heading.is_empty() { lines.push(credit.heading) }
    lines.push(if credit.role.is_empty() { credit.name } else { "{credit.role} | {credit.name}" })
  }

  lines.join("\n")
}
