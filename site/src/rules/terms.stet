// Checks cues against their blocks' terms, for a plan.
import ./cue { Cue }
import ./job { Hold, Job }

// Whether the cue keeps the hold and the start of each of its credits.
pub fn are_kept(job: Job, cue: Cue) -> Bool {
  every credit in cue.sheet.first..cue.sheet.end() {
    keeps_hold(job, cue, credit) and keeps_start(job, cue, credit)
  }
}

fn keeps_hold(job: Job, cue: Cue, credit: Int) -> Bool {
  hold = job.terms_of(credit).hold else return true
  cue.motion is :card(_, _)
    and lasts_for(cue, hold)
    and (job.credits[credit].kind is :solo or has_whole_block(job, cue, credit))
}

// A hold is time to read, so a card's fades are no part of it.
fn lasts_for(cue: Cue, hold: Hold) -> Bool {
  match hold {
    :at_least(frames) => cue.between_fades().frames() >= frames
    :exactly(frames) => cue.between_fades().frames() == frames
  }
}

// Whether the cue has all of this credit's block, and nothing else.
fn has_whole_block(job: Job, cue: Cue, credit: Int) -> Bool {
  job.is_between_blocks(cue.sheet.first)
    and job.is_between_blocks(cue.sheet.end())
    and every other in cue.sheet.first..cue.sheet.end() {
      job.credits[other].block == job.credits[credit].block
    }
}

fn keeps_start(job: Job, cue: Cue, credit: Int) -> Bool {
  start = job.terms_of(credit).starts_at else return true
  cue.sheet.first == credit and cue.start == start
}

// Whether all the cards that were promised equal time have it.
pub fn have_equal_time(job: Job, cues: [Cue]) -> Bool {
  first = cues.first_where(cue => is_equal_card(job, cue)) else return true
  cues.all(cue => not is_equal_card(job, cue) or cue.frames == first.frames)
}

fn is_equal_card(job: Job, cue: Cue) -> Bool {
  any credit in cue.sheet.first..cue.sheet.end() { job.terms_of(credit).has_equal_time }
}
