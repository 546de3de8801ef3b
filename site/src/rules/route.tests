import ./helpers { plain_job }
import ./job { Caption, Job, Kind }
import ./pieces
import ./screen { Edge }
import ./typeset

type Names = Int where 13 <= it <= 60
type Lists = List<Names> where 1 <= it.size <= 3
type Frames = Int where 1 <= it <= 30
type Captions = List<(Frames, Frames, Edge)> where it.size <= 30
type Pace = Int where 100 <= it <= 300

// Each list is too tall for one card beside a caption. Each caption has a gap and then a length.
fn search_among(lists: Lists, captions: Captions, minimum: Frames) -> Search {
  blocks = lists.map(names => (Kind.cast, Int(names)))
  var tall = Job { ..plain_job(blocks, 1), minimum, speed: 900 }, end = 0
  for (gap, length, edge) in captions {
    tall.captions.push(Caption { start: end + gap, end: end + gap + length, edge })
    end += gap + length
  }

  stages = stage.stages(tall.captions, 2)
  found = pieces.pieces(tall, stages, typeset.grids(tall.credits, 1), :cards)
  Search(found, stages, tall.credits.size, 2000)
}

test "skipping the ends that aren't worthwhile loses no time at the end of a block" (
  lists: Lists,
  captions: Captions,
  minimum: Frames,
  pace: Pace,
) {
  search = search_among(lists, captions, minimum)
  (quick, full) = (search.finishes(pace, none), search.finishes(pace, none, every_time: true))
  var block_end = 0
  for names in lists {
    block_end += names
    expect quick.get(block_end) == full.get(block_end)
  }
}

test "a card is worth ending for at least as long as its fallback takes" (
  lists: Lists,
  minimum: Frames,
  pace: Pace,
) {
  search = search_among(lists, [(1, 1, :top), (1, 1, :bottom)], minimum)
  for piece in search.pieces {
    var left = piece.fallback_need else continue
    var next: Int = piece.sheet.first, taken = 0
    while left > 0 {
      card = search.pieces.first_where(it => it.stage == 0 and it.sheet.first == next)
        else panic("the fallback goes on")
      (next, left) = (card.sheet.end(), left - card.need.frames)
      taken += at_pace(card.need.frames, pace)
    }

    expect taken <= worthwhile_frames(piece, pace)
  }
}
