// What the cards with terms need, which is the same in any arrangement. Like a hold, each need here
// is time at full strength, and leaves out the card's fades.
import ./job { Frames, Hold, Job }

// The need of the card that begins at this credit, if it's a single card or a whole list.
fn card_need(job: Job, first: Int) -> Frames {
  (credit, rest) = (job.credits[first], job.credits[first..])
  count = if credit.kind is :solo {
    1
  } else {
    rest.partition_point(it => it.block == credit.block)
  }

  load = credit.heading.char_count()
    + rest[..count].sum(it => it.role.char_count() + it.name.char_count())
  held = if job.terms_of(first).hold is some(:at_least(frames)) { frames } else { job.minimum }
  max(max(job.minimum, held), job.frames_to_read(load))
}

fn equal_cards(job: Job) -> List<Int> {
  List
    .filled_by(job.credits.size, i => Int(i))
    .filter(credit => job.terms_of(credit).has_equal_time)
}

// The hold that all the equal cards come to, if there are any.
pub fn equal_hold(job: Job) -> Hold? {
  cards = equal_cards(job)
  exact = cards.filter_map(card => job.terms_of(card).hold).first_where(it => it is :exactly(_))
  if exact is some(hold) { return hold }
  :at_least(try cards.map(card => card_need(job, card)).max())
}

// Why no slot could keep an exact hold. `other` is the credit of a card that it has to equal.
pub type Clash =
  | under_own_need(need: Int)
  | under_equal_need(other: Int, need: Int)
  | unequal_holds(other: Int, frames: Int)

// The first credit with such a hold, and how long that is.
pub fn first_clash(job: Job) -> (Int, Int, Clash)? {
  cards = equal_cards(job)
  neediest = cards.max_by(card => card_need(job, card))
  var first_equal: (Int, Int)? = none
  for i, credit in job.credits {
    if credit.kind != :solo and not job.is_between_blocks(i) { continue }
    terms = job.terms_of(i)
    some(:exactly(frames)) = terms.hold else continue
    hardest = if terms.has_equal_time { neediest else panic("this is one") } else { Int(i) }
    need = card_need(job, hardest)
    if frames < need {
      is_own = job.credits[hardest].block == credit.block or card_need(job, i) == need
      return (
        i,
        frames,
        if is_own { :under_own_need(need) } else { :under_equal_need(hardest, need) },
      )
    }

    if not terms.has_equal_time { continue }
    (other, theirs) = first_equal else (Int(i), Int(frames))
    if theirs != frames { return (i, frames, :unequal_holds(other, theirs)) }
    first_equal = (other, theirs)
  }

  none
}
