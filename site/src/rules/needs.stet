// How many frames each card and roll needs, and whether it takes a share of the spare ones.
import ./job { Frames, Hold, Job }
import ./roll
import ./screen { Band }
import ./sheet { Sheet }

// Whether a cue takes a share of the spare frames, lasts for just its need, or has the same share
// as all the others that are `equal`. Those have the same need too.
pub type Sharing = flexible | exact | equal

// The frames are from a cue's In to its Out, so they include a card's fades.
pub data Need { frames: Int, sharing: Sharing }

// `equal` is the job's `equal_hold`.
pub fn of_card(job: Job, sheet: Sheet, equal: Hold?) -> Need {
  terms = job.terms_of(sheet.first)
  (unfaded, sharing): (Int, Sharing) = match if terms.has_equal_time { equal } else { terms.hold } {
    some(:exactly(frames)) => (frames, :exact)
    some(:at_least(frames)) if terms.has_equal_time => (frames, :equal)
    else => (least_time(job, sheet.first, sheet.end()), :flexible)
  }

  // A card can't be read while it fades up or down.
  Need { frames: unfaded + 2 * job.card_fade, sharing }
}

pub fn of_roll(job: Job, sheet: Sheet, window: Band) -> Need {
  to_pass = roll.frames_needed(sheet, window, job.minimum)
  Need { frames: max(to_pass, time_to_read(job, sheet.first, sheet.end())), sharing: :flexible }
}

// The least time at full strength for a card with the credits from `first` up to `end`. An exact
// hold is no part of this, and has to cover it.
fn least_time(job: Job, first: Int, end: Int) -> Frames {
  held = if job.terms_of(first).hold is some(:at_least(frames)) { frames } else { job.minimum }
  max(max(job.minimum, held), time_to_read(job, first, end))
}

// A cue's reading load is the characters in its names, its roles, and each of its blocks' headings.
fn time_to_read(job: Job, first: Int, end: Int) -> Int {
  var load = 0, block: Size? = none
  for credit in job.credits[first..end] {
    if block != credit.block { load += credit.heading.char_count() }
    load += credit.role.char_count() + credit.name.char_count()
    block = credit.block
  }

  job.frames_to_read(load)
}

// A card with a hold or equal time has one promised name or a whole list, in any arrangement. So
// its least time is known from its first credit.
fn least_time_from(job: Job, first: Int) -> Frames {
  credit = job.credits[first]
  if credit.kind is :solo { return least_time(job, first, first + 1) }
  least_time(job, first, job.credits.partition_point(it => it.block <= credit.block))
}

fn equal_cards(job: Job) -> List<Int> {
  List
    .filled_by(job.credits.size, i => Int(i))
    .filter(credit => job.terms_of(credit).has_equal_time)
}

// The hold that all the equal cards come to, if there are any.
pub fn equal_hold(job: Job) -> Hold? {
  cards = equal_cards(job)
  exact = cards.filter_map(card => job.terms_of(card).hold).first_where(it => it is :exactly(_))
  if exact is some(hold) { return hold }
  :at_least(try cards.map(card => least_time_from(job, card)).max())
}

// Why no slot could keep an exact hold. `other` is the credit of a card that it has to equal.
pub type Clash =
  | under_own_need(need: Int)
  | under_equal_need(other: Int, need: Int)
  | unequal_holds(other: Int, frames: Int)

// The first credit with such a hold, and how long that is.
pub fn first_clash(job: Job) -> (Int, Int, Clash)? {
  cards = equal_cards(job)
  neediest = cards.max_by(card => least_time_from(job, card))
  var first_equal: (Int, Int)? = none
  for i, credit in job.credits {
    if credit.kind != :solo and not job.is_between_blocks(i) { continue }
    terms = job.terms_of(i)
    some(:exactly(frames)) = terms.hold else continue
    hardest = if terms.has_equal_time { neediest else panic("this is one") } else { Int(i) }
    need = least_time_from(job, hardest)
    if frames < need {
      is_own = job.credits[hardest].block == credit.block or least_time_from(job, i) == need
      return (
        i,
        frames,
        if is_own { :under_own_need(need) } else { :under_equal_need(hardest, need) },
      )
    }

    if not terms.has_equal_time { continue }
    (other, theirs) = first_equal else (Int(i), Int(frames))
    if theirs != frames { return (i, frames, :unequal_holds(other, theirs)) }
    first_equal = (other, theirs)
  }

  none
}
