// Projects with terms, from what's typed to the answer, held against the slow model. Their times
// are a few frames each, so that it can try every length for the equal cards.
import random { Rng }
import ./fit { Verdict }
import ./job { Kind, Terms }
import ./obstacle { Obstacle }
import ./outcome
import ./pieces { Format }
import ./project { Block, HoldKind, Project, TypedCaption, TypedTerms }
import ./reading
import ./slow_fit
import ./typeset { Columns }

// No slot, start or caption is later than this.
const latest_time = 48

fn pick(edit rng: Rng, choices: [Int]) -> Int { choices[rng.below(choices.size)] }

fn draw_block(edit rng: Rng, id: Int) -> Block {
  kind = Kind.all[pick(edit rng, [0, 1, 1, 2, 2, 2])]

  // A list's sizes are those at which it just fits, or just doesn't, beside some caption area.
  names = if kind is :solo {
    pick(edit rng, [0, 1, 1, 1, 2, 2])
  } else {
    pick(edit rng, [1, 2, 9, 11, 13, 15, 16, 26])
  }

  terms = TypedTerms {
    hold_kind: HoldKind.all[rng.below(2)],
    hold: if rng.below(5) < 2 { "{3 + rng.below(6)}f" } else { "" },
    has_equal_time: kind is :solo and rng.below(3) > 0,
    starts_at: if rng.below(5) == 0 { "{id * 2 + rng.below(id * 8 + 1)}f" } else { "" },
  }

  Block { id, kind, names: "Al\n".repeat(names), terms }
}

fn draw_project(seed: u32) -> Project {
  var rng = random.new(seed), blocks = List<Block>(), captions = List<TypedCaption>(), time = 0
  for id in 0..=rng.below(5) { blocks.push(draw_block(edit rng, id)) }
  for i in 0..rng.below(4) {
    start = time + rng.below(10)
    time = start + 1 + rng.below(7)
    captions.push(TypedCaption {
      id: 100 + i,
      start: "{start}f",
      end: "{time}f",
      text: "Line\n".repeat(pick(edit rng, [1, 2, 2, 3, 4])),
      position: if rng.below(4) == 0 { :top } else { :bottom },
    })
  }

  Project {
    blocks,
    captions,
    slot: "{1 + rng.below(latest_time)}f",
    minimum: "{1 + rng.below(3)}f",
    speed: "250",
    format: Format.all[rng.below(2)],
    columns: Columns.of(pick(edit rng, [1, 1, 1, 2, 3])),
  }
}

fn with_fade(project: Project, frames: Int) -> Project {
  Project { ..project, card_fade: "{frames}f" }
}

fn lines_for(job: Job, slot: Int) -> Int {
  max(job.captions.filter(it => it.start < slot).map(it => it.lines.size).max() else 0, 2)
}

fn possible_lines(job: Job) -> List<Int> {
  Set.of(List.filled_by(latest_time, i => lines_for(job, i + 1))).keys()
}

// The lengths that the equal cards' own holds allow. Their names take under a frame to read.
fn equal_lengths(job: Job) -> List<Int> {
  equal = job.terms.filter(terms => terms.has_equal_time)
  if equal.is_empty() { return [0] }
  List
    .filled_by(latest_time + 4, i => Int(i))
    .filter(frames => equal.all(terms => match terms.hold {
      none => true
      some(:at_least(least)) => frames >= least
      some(:exactly(exact)) => frames == exact
    }))
}

// The slots that the first `blocks` blocks could fill if the caption area had this many lines.
fn slots_at_depth(job: Job, project: Project, blocks: Int, lines: Int) -> List<Int> {
  credits = job.credits.filter(credit => credit.block < blocks)
  last = latest_time * (4 + credits.count(credit => job.terms[credit.block].has_equal_time))
  (is_roll, columns) = (project.format is :roll, project.columns else panic("they're chosen"))
  part = Job { ..job, credits, caption_lines: lines }
  var slots = Set<Int>()
  for equal in equal_lengths(job) {
    for slot, fills in slow_fit.fillable_slots(part, is_roll, columns, last, equal: equal) {
      if fills { slots.add(slot) }
    }
  }

  slots.keys().sorted()
}

fn slots_for(job: Job, project: Project, blocks: Int) -> List<Int> {
  possible_lines(job).flat_map(lines => {
    slots_at_depth(job, project, blocks, lines).filter(slot => lines_for(job, slot) == lines)
  })
}

// How many blocks there are up to the end of this one, or of the roll that it's in.
fn blocks_through(block: Int, job: Job, project: Project) -> Int {
  if project.format is :cards or is_still(block, job, project) { return block + 1 }
  job.credits
      .map(credit => Int(credit.block))
      .first_where(it => it > block and (is_still(it, job, project) or job.terms[it] != Terms {}))
    else project.blocks.size
}

fn is_still(block: Int, job: Job, project: Project) -> Bool {
  project.blocks[block].kind is :solo or job.terms[block].hold is not none
}

// This is none if it fits.
fn slow_verdict(job: Job, project: Project) -> Verdict? {
  slots = slots_for(job, project, project.blocks.size)
  if slots.has(job.slot) { return none }
  if slots.first_where(it => it > job.slot) is some(slot) { return :too_short(slot - job.slot) }
  if slots.last() is some(slot) { return :too_long(job.slot - slot) }

  var block = job.credits[0].block
  while project.blocks[block].names == ""
      or not slots_for(job, project, blocks_through(block, job, project)).is_empty() {
    block += 1
  }

  early_by =
    possible_lines(job).filter_map(lines => slow_earliness(job, project, block, lines)).min()
  :no_slot(Obstacle { block, early_by })
}

fn slow_earliness(job: Job, project: Project, block: Int, lines: Int) -> Int? {
  start = try job.terms[block].starts_at
  soonest = try slots_at_depth(job, project, block, lines).first()
  var moved = copy job
  moved.terms[block].starts_at = soonest
  end = try slots_at_depth(moved, project, blocks_through(block, job, project), lines).first()
  if soonest > start and lines_for(job, end) <= lines { soonest - start } else { none }
}

fn agrees_with_model(project: Project) -> Bool {
  match outcome.of(project) {
    :fitted(attempt, _) => slow_verdict(attempt.job, project) is none
    :refused(attempt) => slow_verdict(attempt.job, project) == attempt.chosen.verdict
    :no_names => true
    :rejected => false
    // Any mistake here is a clash of holds, which no slot could mend.
    :mistaken(_) => slow_verdict(reading.job_of(project), project) is some(:no_slot(_))
  }
}

test "a project is refused just when the slow model refuses it, and with its answer" (seed: u32) {
  set_time_limit(5m)
  expect agrees_with_model(draw_project(seed))
}

test "they agree when the cards fade too" (seed: u32, is_longer: Bool) {
  set_time_limit(5m)
  expect agrees_with_model(with_fade(draw_project(seed), if is_longer { 2 } else { 1 }))
}

// These are rare. In each, a later start or a roll runs on into a caption that deepens the area.
test "they agree on what's to blame when the caption area deepens" {
  expect agrees_with_model(draw_project(each(4734, 7002, 14_642, 26_503, 29_996)))
}

// The project as it is if it fits, and as it would be after each thing that's offered.
fn with_offers(project: Project) -> List<Project> {
  attempt = outcome.of(project).attempt() else return []
  var offers: List<Project> = match attempt.chosen.verdict {
    :fits(_) => return [project]
    :too_short(extra) => [Project { ..project, slot: "{attempt.job.slot + extra}f" }]
    :too_long(excess) => [Project { ..project, slot: "{attempt.job.slot - excess}f" }]
    :no_slot(_) => []
  }

  if attempt.alternative()?.arrangement is some(other) {
    offers.push(Project { ..project, format: other.format, columns: other.columns })
  }

  offers
}

test "whatever is offered fits, and its cues keep the terms as they were typed" (seed: u32) {
  fade = each(0, 2)
  for project in with_offers(with_fade(draw_project(seed), fade)) {
    plan = outcome.of(project).plan() else panic("what's offered fits")
    var equal = Set<Int>()
    for at, block in project.blocks {
      terms = block.terms
      cues = plan.cues.filter(cue => plan.credits_in(cue).any(credit => credit.block == at))
      if cues.first() is some(first) and terms.starts_at != "" {
        expect "{first.start}f" == terms.starts_at and plan.credits_in(first)[0].block == at
      }

      for cue in cues {
        if terms.has_equal_time { equal.add(cue.frames) }
        held = terms.hold.replace("f", "").to_int() else continue
        unfaded = cue.frames - 2 * fade
        expect unfaded == held or (unfaded > held and terms.hold_kind is :at_least)
        expect cue.motion is :card(_, _) and plan.credits_in(cue).all(credit => credit.block == at)
        expect block.kind is :solo or cues.size == 1
      }
    }

    expect equal.size <= 1
  }
}
