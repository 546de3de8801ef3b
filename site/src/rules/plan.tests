import ./cue { Motion }
import ./helpers { job_of }
import ./job { Caption }
import ./typeset

fn cue_of(job: Job, first: Size, end: Size, start: Int, frames: Int, motion: Motion) -> Cue {
  sheet = typeset.sheet_of(job.credits, typeset.grids(job.credits, 1), first, end)
  Cue { start, frames: max(frames, 1), sheet, motion }
}

fn card(job: Job, first: Size, end: Size, start: Int, frames: Int) -> Cue {
  cue_of(job, first, end, start, frames, :card(400))
}

fn is_approved(job: Job, cues: [Cue]) -> Bool { approve(job, cues) is not none }

test "the cues have to fill the slot, with no gap or overlap" {
  job = job_of([(:department, 2)], 120)
  first = card(job, 0, 1, 0, 60)
  expect is_approved(job, [first, card(job, 1, 2, 60, 60)])
  expect not is_approved(job, [first, card(job, 1, 2, 60, 59)])
  expect not is_approved(job, [first, card(job, 1, 2, 60, 61)])
  expect not is_approved(job, [first, card(job, 1, 2, 61, 59)])
  expect not is_approved(job, [])
}

test "a name can't be dropped, repeated, moved or respelled" {
  job = job_of([(:department, 2)], 120)
  expect not is_approved(job, [card(job, 0, 1, 0, 120)])
  expect not is_approved(job, [card(job, 0, 2, 0, 60), card(job, 1, 2, 60, 60)])
  expect not is_approved(job, [card(job, 1, 2, 0, 60), card(job, 0, 1, 60, 60)])
  var both = card(job, 0, 2, 0, 120)
  expect is_approved(job, [both])
  both.sheet.names[1].text = "Someone else"
  expect not is_approved(job, [both])
}

test "a card needs the minimum time, and time for its reading load" {
  for (names, needed) in [(1, 50), (7, 70)] {
    job = job_of([(:department, names)], needed)
    expect is_approved(job, [card(job, 0, job.credits.size, 0, needed)])
    rushed = job_of([(:department, names)], needed - 1)
    expect not is_approved(rushed, [card(rushed, 0, job.credits.size, 0, needed - 1)])
  }
}

test "a promised card isn't shared or rolled" {
  job = job_of([(:solo, 1), (:department, 1)], 400)
  rest = card(job, 1, 2, 200, 200)
  expect is_approved(job, [card(job, 0, 1, 0, 200), rest])
  expect not is_approved(job, [card(job, 0, 2, 0, 400)])
  expect not is_approved(job, [cue_of(job, 0, 1, 0, 200, :roll(screen.safe_band)), rest])
}

test "text may be in the caption area only while no caption is up" {
  job = job_of([(:department, 1)], 100)
  with_caption = Job { ..job, captions: [Caption { start: 99, end: 150, edge: :bottom }] }
  just_after = Job { ..job, captions: [Caption { start: 100, end: 150, edge: :bottom }] }

  // The area starts at 858, and a row is 64 high.
  expect is_approved(with_caption, [cue_of(job, 0, 1, 0, 100, :card(794))])
  expect not is_approved(with_caption, [cue_of(job, 0, 1, 0, 100, :card(795))])
  expect is_approved(just_after, [cue_of(job, 0, 1, 0, 100, :card(795))])
}

test "a rolling name counts as shown only while all of it is bright" {
  // The sheet moves 128 + 972 = 1,100 pixels, at 10 a frame.
  job = job_of([(:department, 2)], 110)
  plan = approve(job, [cue_of(job, 0, 2, 0, 110, :roll(screen.safe_band))]) else panic("it's sound")
  expect plan.showing(0).span == Span { start: 11, end: 94 }
  expect plan.showing(1).span == Span { start: 17, end: 100 }
  expect plan.picture(0).is_empty()
  expect plan.picture(11).map(label => (label.text, label.top)) == [("Person 000", 916)]
}
