// Tries each arrangement of the credits, and builds a plan from one that fits.
import ./cue { Cue, Motion, Span }
import ./depth { Depth }
import ./job { Job }
import ./obstacle { Obstacle }
import ./pieces { Format, Piece }
import ./plan { Plan }
import ./route { Search }
import ./screen
import ./stage { Stage }
import ./timing
import ./typeset { Columns }

// `columns` is the most that any block may have.
pub data Arrangement { format: Format, columns: Columns }

// `spare` is how much longer the slot is than the shortest that could be filled. `extra` is the
// least that has to be added to it. If no longer one would do, `excess` is the least to take off.
pub type Verdict =
  | fits(spare: Int)
  | too_short(extra: Int)
  | too_long(excess: Int)
  | no_slot(Obstacle)

pub data Trial { arrangement: Arrangement, verdict: Verdict }

pub fn Trial.fits(self) -> Bool { @verdict is :fits(_) }

// The frames that it asks to have added to the slot.
pub fn Trial.extra(self) -> Int {
  if @verdict is :too_short(extra) { extra } else { 0 }
}

fn search_for(job: Job, arrangement: Arrangement, depth: Depth) -> Search {
  stages = stage.stages(job.captions, depth.lines)
  grids = typeset.grids(job.credits, arrangement.columns)
  found = pieces.pieces(job, stages, grids, arrangement.format)
  Search(found, stages, job.credits.size, depth.longest)
}

pub fn trial(job: Job, arrangement: Arrangement, depths: [Depth]) -> Trial {
  require not job.credits.is_empty()

  Trial { arrangement, verdict: verdict_on(job, arrangement, depths) }
}

fn verdict_on(job: Job, arrangement: Arrangement, depths: [Depth]) -> Verdict {
  own = depths.partition_point(depth => depth.longest < job.slot)
  var searches = List<Search>()
  for depth in depths[own..] {
    search = search_for(job, arrangement, depth)
    if search.first_slot_from(max(job.slot, depth.shortest)) is some(next) {
      if next > job.slot { return :too_short(next - job.slot) }
      return :fits(job.slot - (search.first_slot_from(0) else panic("this slot is one")))
    }

    searches.push(search)
  }

  for i, depth in reverse depths[..own + 1] {
    if i < own { searches.insert(0, search_for(job, arrangement, depth)) }
    last = searches[0].last_slot_until(job.slot) else continue
    if last >= depth.shortest { return :too_long(job.slot - last) }
  }

  :no_slot(obstacle.find(job, searches))
}

pub fn trials(job: Job, depths: [Depth]) -> List<Trial> {
  var tried = List<Trial>()
  for format in Format.all {
    for columns in 1..=3 {
      tried.push(trial(job, Arrangement { format, columns }, depths))
    }
  }

  tried
}

// The trial with the fewest columns that fits, or else the one that comes closest. If the operator
// has asked for a number of columns, only that is considered.
pub fn choose(tried: [Trial], format: Format, columns: Columns?) -> Trial? {
  tried
    .filter(it => it.arrangement.format == format)
    .filter(it => columns is none or columns == it.arrangement.columns)
    .min_by(it => (distance(it.verdict), it.arrangement.columns))
}

// Verdicts go by their kind, and then by the frames that they're off, or else by how far they get.
fn distance(verdict: Verdict) -> (Int, Int) {
  match verdict {
    :fits(_) => (0, 0)
    :too_short(extra) => (1, extra)
    :too_long(excess) => (2, excess)
    :no_slot(found) => if found.early_by is some(frames) {
      (3, frames)
    } else {
      (4, -Int(found.block))
    }
  }
}

// Returns none if the arrangement can't fill the slot.
pub fn build(job: Job, arrangement: Arrangement) -> Plan? {
  claim if succeeds and result is some(built) { built.job == job }

  search = search_for(job, arrangement, Depth { lines: job.caption_lines, longest: job.slot })
  steps = try search.best_route()
  equal =
    List.filled_by(steps.size, i => Size(i)).filter(i => steps[i].piece.need.sharing is :equal)
  turns = timing.equalize(steps.map(step => step.turn), equal, job.slot)
  var cues = List<Cue>()
  for i, turn in timing.even_out(turns, job.slot) {
    piece = steps[i].piece
    motion = motion_for(piece, turn.span, search.stages, job.card_fade)
    cues.push(Cue {
      start: turn.span.start,
      frames: turn.span.frames(),
      sheet: piece.sheet,
      motion,
    })
  }

  plan.approve(job, cues)
}

// Now that its time is known, a piece can have the largest stage that's clear for all of it. A card
// goes in the middle of the picture, or as near to that as the stage allows.
fn motion_for(piece: Piece, span: Span, stages: [Stage], card_fade: Size) -> Motion {
  roomiest = stages.last_where(it => it.clear_around(span) is not none) else stages[0]
  (band, height) = (roomiest.band, piece.sheet.height)
  match piece.format {
    :roll => :roll(band)
    :cards => :card(((screen.height - height) / 2).clamp(band.top, band.bottom - height), card_fade)
  }
}

// Such as "cards in 2 columns".
pub fn Arrangement.description(self) -> Text {
  "{if @format is :roll { "a roll" } else { "cards" }} in {@columns.with_noun("column", "columns")}"
}
