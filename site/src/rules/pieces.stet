// Lists the cards and rolls that a fit could be made from.
import json { Json }
import ./job { Job }
import ./roll
import ./sheet { Sheet }
import ./stage { Stage }
import ./typeset { Grid }

pub table Format | label: Str {
  cards          | "Cards"
  roll           | "Roll"
}

pub Format is Json

// A cue that hasn't been given its time yet. It has to last at least `need` frames, all of them
// while its stage is clear. `stage` is a position in the list of stages.
pub data Piece { sheet: Sheet, format: Format, stage: Size, need: Int }

// The pieces are in order of their first credit. Only those that can follow another, or come first,
// are listed.
pub fn pieces(job: Job, stages: [Stage], grids: [Grid], format: Format) -> List<Piece> {
  var found = List<Piece>(), breaks = Set.of([0])
  for at, grid in grids {
    for first in grid.first..grid.end {
      if not breaks.has(first) { continue }
      is_roll = format is :roll and job.credits[first].kind != :solo
      starting_here = if is_roll {
        rolls_from(job, stages, grids[at..])
      } else {
        cards_from(job, stages, grids[at..], first)
      }

      for piece in starting_here { breaks.add(piece.sheet.end()) }
      found.append(starting_here)
    }
  }

  found
}

// A roll runs up to the next promised card, through the window of any one stage.
fn rolls_from(job: Job, stages: [Stage], grids: [Grid]) -> List<Piece> {
  count = grids.find_where(grid => job.credits[grid.first].kind is :solo) else grids.size
  sheet = typeset.sheet_of(job.credits, grids, grids[0].first, grids[count - 1].end)
  var rolls = List<Piece>()
  for at, stage in stages {
    to_pass = roll.frames_needed(sheet, stage.band, job.minimum)
    need = max(to_pass, job.frames_to_read(sheet.load()))
    rolls.push(Piece { sheet, format: :roll, stage: at, need })
  }

  rolls
}

fn cards_from(job: Job, stages: [Stage], grids: [Grid], first: Size) -> List<Piece> {
  var cards = List<Piece>()
  for at, stage in stages {
    for sheet in sheets_from(job, grids, first, stage.band.height()) {
      // The first stage is always clear, so a card that fits there needs no other.
      if cards.any(card => card.stage == 0 and card.sheet.end() == sheet.end()) { continue }
      need = max(job.minimum, job.frames_to_read(sheet.load()))
      cards.push(Piece { sheet, format: :cards, stage: at, need })
    }
  }

  cards
}

// A card has the next part of one block, or else several whole departments. A block that's too
// tall is cut into even parts, so that its last card isn't left with a straggler.
fn sheets_from(job: Job, grids: [Grid], first: Size, height: Int) -> List<Sheet> {
  grid = grids[0]
  rows = (grid.end - first).ceil_div(grid.columns)
  parts = rows.ceil_div(typeset.rows_in(height, job.credits[first]))
  end = min(first + rows.ceil_div(parts) * grid.columns, grid.end)
  var sheets: List<Sheet> = [typeset.sheet_of(job.credits, grids, first, end)]
  if first != grid.first or not may_share(job, grid) { return sheets }

  for next in grids[1..] {
    if not may_share(job, next) { break }
    sheet = typeset.sheet_of(job.credits, grids, first, next.end)
    if sheet.height > height { break }
    sheets.push(sheet)
  }

  sheets
}

fn may_share(job: Job, grid: Grid) -> Bool {
  job.departments_share and job.credits[grid.first].kind is :department
}
