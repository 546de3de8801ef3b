// Lists the cards and rolls that a fit could be made from.
import json { Json }
import ./job { Hold, Job }
import ./needs { Need }
import ./sheet { Sheet }
import ./stage { Stage }
import ./typeset { Grid }

pub table Format | label: Str {
  cards          | "Cards"
  roll           | "Roll"
}

pub Format is Json

// A cue that hasn't been given its time yet. It has to last for at least its need, all of it
// while its stage is clear. `stage` is a position in the list of stages.
pub data Piece {
  sheet: Sheet,
  format: Format,
  stage: Size,
  need: Need,
  starts_at: Int?,
  // A card that has to step around captions, and leaves some of its list over, has a fallback: the
  // smaller cards that are always clear. This is what they need, from its first credit to the
  // list's end.
  fallback_need: Int? = none,
}

// The pieces are in order of their first credit. Only those that can follow another, or come first,
// are listed.
pub fn pieces(job: Job, stages: [Stage], grids: [Grid], format: Format) -> List<Piece> {
  equal = needs.equal_hold(job)
  var found = List<Piece>(), breaks = Set.of([0])
  for at, grid in grids {
    for first in grid.first..grid.end {
      if not breaks.has(first) { continue }
      is_roll = format is :roll and not is_still(job, first)
      starting_here = if is_roll {
        rolls_from(job, stages, grids[at..])
      } else {
        cards_from(job, stages, grids[at..], first, equal)
      }

      for piece in starting_here { breaks.add(piece.sheet.end()) }
      found.append(starting_here)
    }
  }

  add_fallbacks(edit found, job)
  found
}

fn add_fallbacks(edit found: List<Piece>, job: Job) {
  var to_block_end = Map<Int, Int>()
  for piece in reverse found {
    if piece.stage > 0 { continue }
    rest = if job.is_between_blocks(piece.sheet.end()) {
      0
    } else {
      to_block_end[piece.sheet.end()]
    }

    to_block_end[piece.sheet.first] = piece.need.frames + rest
  }

  for edit piece in found {
    if piece.stage > 0 and not job.is_between_blocks(piece.sheet.end()) {
      piece.fallback_need = to_block_end[piece.sheet.first]
    }
  }
}

// Whether a credit is on a card even in a roll.
fn is_still(job: Job, credit: Size) -> Bool {
  job.credits[credit].kind is :solo or job.terms_of(credit).hold is not none
}

// Whether a credit can't join the cue before it.
fn begins_cue(job: Job, credit: Size) -> Bool {
  is_still(job, credit) or job.terms_of(credit).starts_at is not none
}

// A roll runs up to the next still card or start, through the window of any one stage.
fn rolls_from(job: Job, stages: [Stage], grids: [Grid]) -> List<Piece> {
  last = grids[1..].find_where(grid => begins_cue(job, grid.first)) else (grids.size - 1)
  sheet = typeset.sheet_of(job.credits, grids, grids[0].first, grids[last].end)
  starts_at = job.terms_of(sheet.first).starts_at
  var rolls = List<Piece>()
  for at, stage in stages {
    need = needs.of_roll(job, sheet, stage.band)
    rolls.push(Piece { sheet, format: :roll, stage: at, need, starts_at })
  }

  rolls
}

fn cards_from(job: Job, stages: [Stage], grids: [Grid], first: Size, equal: Hold?) -> List<Piece> {
  starts_at = job.terms_of(first).starts_at
  var cards = List<Piece>()
  for at, stage in stages {
    for sheet in sheets_from(job, grids, first, stage.band.height()) {
      // The first stage is always clear, so a card that fits there needs no other.
      if cards.any(card => card.stage == 0 and card.sheet.end() == sheet.end()) { continue }
      need = needs.of_card(job, sheet, equal)
      cards.push(Piece { sheet, format: :cards, stage: at, need, starts_at })
    }
  }

  cards
}

// A card has the next part of one block, or else several whole departments. A block that's too
// tall is cut into even parts, so that its last card isn't left with a straggler. But one with a
// hold isn't cut, and then has no card.
fn sheets_from(job: Job, grids: [Grid], first: Size, height: Int) -> List<Sheet> {
  grid = grids[0]
  if job.terms_of(first).hold is not none {
    whole = typeset.sheet_of(job.credits, grids, first, grid.end)
    return if whole.height <= height { [whole] } else { [] }
  }

  rows = (grid.end - first).ceil_div(grid.columns)
  parts = rows.ceil_div(typeset.rows_in(height, job.credits[first]))
  end = min(first + rows.ceil_div(parts) * grid.columns, grid.end)
  var sheets: List<Sheet> = [typeset.sheet_of(job.credits, grids, first, end)]
  if first != grid.first or not may_share(job, grid) { return sheets }

  for next in grids[1..] {
    if not may_share(job, next) or begins_cue(job, next.first) { break }
    sheet = typeset.sheet_of(job.credits, grids, first, next.end)
    if sheet.height > height { break }
    sheets.push(sheet)
  }

  sheets
}

fn may_share(job: Job, grid: Grid) -> Bool {
  job.departments_share and job.credits[grid.first].kind is :department
}
