// Small jobs and projects for the tests of the rules.
import ./job { Caption, Credit, Job, Kind }
import ./outcome
import ./project { Block, Project, TypedCaption, TypedTerms }
import ./reading { Place }
import ./subtitles

// Each block is a kind and a number of names. Every name has ten characters, as in "Person 007",
// and there are no headings or roles, so a reading load is easy to work out by hand.
pub fn numbered_credits(blocks: [(Kind, Int)]) -> List<Credit> {
  var credits = List<Credit>()
  for block, (kind, count) in blocks {
    for _ in 0..count {
      name = "Person {credits.size.zero_pad(3)}"
      credits.push(Credit { block, kind, heading: "", role: "", name })
    }
  }

  credits
}

// The minimum is 50 frames, and each name takes 10 frames to read.
pub fn plain_job(blocks: [(Kind, Int)], slot: Int) -> Job {
  Job { credits: numbered_credits(blocks), rate: :fps_25, slot, minimum: 50, speed: 25 }
}

// The job with one caption, at the bottom, in place of any that it had.
pub fn with_caption(job: Job, start: Int, end: Int) -> Job {
  Job { ..job, captions: [Caption { start, end, edge: :bottom }] }
}

pub fn cast_of(names: Str) -> Project {
  Project { blocks: [Block { id: 7, kind: :cast, heading: " The  cast", names }] }
}

pub fn one_name() -> Project { cast_of("Ann") }

// The project with one caption, at the bottom, in place of any that it had.
pub fn with_typed_caption(project: Project, start: Str, end: Str, text: Str = "") -> Project {
  Project { ..project, captions: [TypedCaption { id: 8, start, end, text }] }
}

pub fn job_from(project: Project) -> Job {
  outcome.of(project).attempt()?.job else panic("it can be read")
}

pub fn mistake_in(project: Project) -> Place? {
  if outcome.of(project) is :mistaken(mistake) { mistake.place } else { none }
}

pub fn message_for(project: Project) -> Text? {
  if outcome.of(project) is :mistaken(mistake) { mistake.message } else { none }
}

// Each block is a single card, and needs 75 frames.
pub fn single_cards(terms: [TypedTerms]) -> Project {
  blocks = List.filled_by(terms.size, id => Block {
    id,
    kind: :solo,
    heading: "Card {id}",
    names: "Ann",
    terms: terms[id],
  })

  Project { blocks, start: "10:00:00:00" }
}

pub fn held_exactly(hold: Str, has_equal_time: Bool = false) -> TypedTerms {
  TypedTerms { hold_kind: :exactly, hold, has_equal_time }
}

// The words of each caption in a file.
pub fn words_in(file: Str) -> List<Text> { subtitles.read(file, 1).map(it => it.text) }
