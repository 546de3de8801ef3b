// What the cards with terms need, which is the same in any arrangement.
import ./job { Frames, Hold, Job }

// The need of the card that begins at this credit, if it's a single card or a whole list.
fn card_need(job: Job, first: Int) -> Frames {
  (credit, rest) = (job.credits[first], job.credits[first..])
  count = if credit.kind is :solo { 1 } else { rest.partition_point(it => it.block == credit.block) }
  load = credit.heading.char_count() + rest[..count].sum(it => it.role.char_count() + it.name.char_count())
  held = if job.terms_of(first).hold is some(:at_least(frames)) { frames } else { job.minimum }
  max(max(job.minimum, held), job.frames_to_read(load))
}

fn equal_cards(job: Job) -> List<Int> {
  List.filled_by(job.credits.size, i => Int(i)).filter(credit => job.terms_of(credit).has_equal_time)
}

// The hold that all the equal cards come to, if there are any.
pub fn equal_hold(job: Job) -> Hold? {
  cards = equal_cards(job)
  exact = cards.filter_map(card => job.terms_of(card).hold).first_where(it => it is :exactly(_))
  if exact is some(hold) { return hold }
  :at_least(try cards.map(card => card_need(job, card)).max())
}
