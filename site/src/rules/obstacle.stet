// Finds the block to blame when no slot can be filled.
import ./job { Job }
import ./route { Search }

// `block` is the position of the first block whose terms can't be kept with those before it. It has
// `early_by` if it only starts too early for them.
pub data Obstacle { block: Size, early_by: Int? = none }

// There's a search for each depth that a slot could give the caption area.
pub fn find(job: Job, searches: [Search]) -> Obstacle {
  stuck_at = searches.map(search => search.furthest_break(job.credits.size - 1)).max()
    else panic("there's a depth")
  Obstacle {
    block: job.credits[stuck_at].block,
    early_by: searches.filter_map(search => frames_early(job, search, stuck_at)).min(),
  }
}

// How long after a block's start those before it can be over, if it could be kept from then.
fn frames_early(job: Job, search: Search, first: Int) -> Int? {
  start = try job.terms_of(first).starts_at
  soonest = try search.first_finish(first, 0)
  if soonest <= start { return none }

  moved = search.with_start(first, soonest)
  block_end = job.credits.partition_point(it => it.block <= job.credits[first].block)
  if moved.furthest_break(job.credits.size) >= block_end { soonest - start } else { none }
}
