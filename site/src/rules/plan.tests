import ./cue { Motion }
import ./helpers { plain_job, with_caption }
import ./job { Terms }
import ./sheet { Sheet }
import ./typeset

fn cue_of(job: Job, first: Size, end: Size, start: Int, frames: Int, motion: Motion) -> Cue {
  sheet = typeset.sheet_of(job.credits, typeset.grids(job.credits, 1), first, end)
  Cue { start, frames: max(frames, 1), sheet, motion }
}

fn card(job: Job, first: Size, end: Size, start: Int, frames: Int) -> Cue {
  cue_of(job, first, end, start, frames, :card(400, job.card_fade))
}

fn with_notes(cue: Cue, notes: [Label]) -> Cue {
  Cue { ..cue, sheet: Sheet { ..cue.sheet, notes } }
}

fn is_approved(job: Job, cues: [Cue]) -> Bool { approve(job, cues) is not none }

test "the cues have to fill the slot, with no gap or overlap" {
  job = plain_job([(:department, 2)], 120)
  first = card(job, 0, 1, 0, 60)
  expect is_approved(job, [first, card(job, 1, 2, 60, 60)])
  expect not is_approved(job, [first, card(job, 1, 2, 60, 59)])
  expect not is_approved(job, [first, card(job, 1, 2, 60, 61)])
  expect not is_approved(job, [first, card(job, 1, 2, 61, 59)])
  expect not is_approved(job, [])
}

test "a name can't be dropped, repeated, moved or respelled" {
  job = plain_job([(:department, 2)], 120)
  expect not is_approved(job, [card(job, 0, 1, 0, 120)])
  expect not is_approved(job, [card(job, 0, 2, 0, 60), card(job, 1, 2, 60, 60)])
  expect not is_approved(job, [card(job, 1, 2, 0, 60), card(job, 0, 1, 60, 60)])
  var both = card(job, 0, 2, 0, 120)
  expect is_approved(job, [both])
  both.sheet.names[1].text = "Someone else"
  expect not is_approved(job, [both])
}

test "a card needs the minimum time, and time for its reading load" {
  for (names, needed) in [(1, 50), (7, 70)] {
    job = plain_job([(:department, names)], needed)
    expect is_approved(job, [card(job, 0, job.credits.size, 0, needed)])
    rushed = plain_job([(:department, names)], needed - 1)
    expect not is_approved(rushed, [card(rushed, 0, job.credits.size, 0, needed - 1)])
  }
}

test "a promised card isn't shared or rolled" {
  job = plain_job([(:solo, 1), (:department, 1)], 400)
  rest = card(job, 1, 2, 200, 200)
  expect is_approved(job, [card(job, 0, 1, 0, 200), rest])
  expect not is_approved(job, [card(job, 0, 2, 0, 400)])
  expect not is_approved(job, [cue_of(job, 0, 1, 0, 200, :roll(screen.safe_band)), rest])
}

// Ann has a card to herself. Bo and Cy are in the cast, and Di is in a department.
fn job_with_notes(first: Size, end: Size) -> Job {
  credits = [
    Credit { block: 0, kind: :solo, heading: "WRITER", role: "", name: "Ann" },
    Credit { block: 1, kind: :cast, heading: "CAST", role: "Nurse", name: "Bo" },
    Credit { block: 1, kind: :cast, heading: "CAST", role: "Cook", name: "Cy" },
    Credit { block: 2, kind: :department, heading: "CREW", role: "", name: "Di" },
  ]

  Job { ..plain_job([], 200), credits: credits[first..end] }
}

test "a promised card can't have anybody else's role or heading, or lose its own" {
  job = job_with_notes(0, 1)
  sound = card(job, 0, 1, 0, 200)
  heading = sound.sheet.notes[0]
  (cast, nurse) =
    (Label { ..heading, text: "CAST" }, Label { ..heading, text: "Nurse", style: :role })
  expect is_approved(job, [sound])
  wrong: List<List<Label>> = [[], [cast], [heading, cast], [heading, nurse], [heading, heading]]
  for notes in wrong { expect not is_approved(job, [with_notes(sound, notes)]) }
}

test "a role or a heading can't be dropped, reworded or put by another name" {
  job = job_with_notes(1, 4)
  sound = card(job, 0, 3, 0, 200)
  [cast, nurse, cook, crew] = sound.sheet.notes else panic("it has four")
  expect is_approved(job, [sound])
  wrong: List<List<Label>> = [
    [cast, nurse, crew],
    [cast, nurse, cook],
    [cast, nurse, Label { ..cook, text: "Nurse" }, crew],
    [cast, Label { ..nurse, top: cook.top }, Label { ..cook, top: nurse.top }, crew],
    [cast, Label { ..nurse, x: 1500 }, cook, crew],
    [cast, nurse, cook, Label { ..crew, top: cast.top }],
    [Label { ..cast, top: crew.top }, nurse, cook, crew],
    [Label { ..cast, top: -1 }, nurse, cook, crew],
  ]

  for notes in wrong { expect not is_approved(job, [with_notes(sound, notes)]) }
}

test "text may be in the caption area only while no caption is up" {
  job = plain_job([(:department, 1)], 100)
  (at_the_end, just_after) = (with_caption(job, 99, 150), with_caption(job, 100, 150))

  // The area starts at 858, and a row is 64 high.
  expect is_approved(at_the_end, [cue_of(job, 0, 1, 0, 100, :card(794, job.card_fade))])
  expect not is_approved(at_the_end, [cue_of(job, 0, 1, 0, 100, :card(795, job.card_fade))])
  expect is_approved(just_after, [cue_of(job, 0, 1, 0, 100, :card(795, job.card_fade))])
}

test "a rolling name counts as shown only while all of it is bright" {
  // The sheet moves 128 + 972 = 1,100 pixels, at 10 a frame.
  job = plain_job([(:department, 2)], 110)
  plan = approve(job, [cue_of(job, 0, 2, 0, 110, :roll(screen.safe_band))]) else panic("it's sound")
  expect plan.showing(0).span == Span { start: 11, end: 94 }
  expect plan.showing(1).span == Span { start: 17, end: 100 }
  expect plan.picture(0).is_empty()
  expect plan.picture(11).map(label => (label.text, label.top)) == [("Person 000", 916)]
}

test "a name or a heading can't be off the side of the safe area" {
  // "Bo" is 57 pixels wide, and starts at its x. The safe area runs from 96 to 1,824.
  job = job_with_notes(1, 2)
  var cue = card(job, 0, 1, 0, 200)
  cue.sheet.names[0].x = 1824 - 57
  expect is_approved(job, [cue])
  cue.sheet.names[0].x += 1
  expect not is_approved(job, [cue])

  cue = card(job, 0, 1, 0, 200)
  cue.sheet.notes[0].x = 96
  expect not is_approved(job, [cue])
}

test "a hold, a start or equal time can't be off by a frame" {
  job = plain_job([(:solo, 1), (:solo, 1)], 200)
  equal = Terms { has_equal_time: true }
  cut = each(99, 100, 101)
  cues = [card(job, 0, 1, 0, cut), card(job, 1, 2, cut, 200 - cut)]
  expect is_approved(Job { ..job, terms: [Terms { hold: :at_least(100) }] }, cues) == (cut >= 100)
  expect is_approved(Job { ..job, terms: [Terms { hold: :exactly(100) }] }, cues) == (cut == 100)
  expect is_approved(Job { ..job, terms: [equal, equal] }, cues) == (cut == 100)
  expect is_approved(Job { ..job, terms: [equal, Terms { starts_at: 100 }] }, cues) == (cut == 100)
}

test "a held list isn't cut, shared or rolled" {
  plain = plain_job([(:department, 2), (:department, 1)], 400)
  held = Job { ..plain, terms: [Terms { hold: :at_least(50) }] }
  rest = card(plain, 2, 3, 200, 200)
  expect is_approved(held, [card(plain, 0, 2, 0, 200), rest])
  wrong: List<List<Cue>> = [
    [card(plain, 0, 1, 0, 100), card(plain, 1, 2, 100, 100), rest],
    [card(plain, 0, 3, 0, 400)],
    [cue_of(plain, 0, 2, 0, 200, :roll(screen.safe_band)), rest],
  ]

  for cues in wrong {
    expect is_approved(plain, cues) and not is_approved(held, cues)
  }
}

test "a block with a start begins its cue, and later blocks may join it" {
  job = plain_job([(:department, 1), (:department, 1)], 100)
  (both, start) = (card(job, 0, 2, 0, 100), Terms { starts_at: 0 })
  expect is_approved(Job { ..job, terms: [start] }, [both])
  expect not is_approved(Job { ..job, terms: [Terms {}, start] }, [both])
}

test "a card has the job's fade and no other" {
  job = Job { ..plain_job([(:department, 1)], 100), card_fade: 4 }
  fade_frames: Size = each(0, 3, 4, 5)
  expect is_approved(job, [cue_of(job, 0, 1, 0, 100, :card(400, fade_frames))])
    == (fade_frames == 4)
}

test "a card's fades don't count toward the minimum, its reading load or a hold" {
  frames = each(57, 58, 59, 77, 78, 79)
  one = Job { ..plain_job([(:department, 1)], frames), card_fade: 4 }
  seven = Job { ..plain_job([(:department, 7)], frames), card_fade: 4 }
  cues = [card(one, 0, 1, 0, frames)]
  expect is_approved(one, cues) == (frames >= 58)
  expect is_approved(seven, [card(seven, 0, 7, 0, frames)]) == (frames >= 78)
  expect is_approved(Job { ..one, terms: [Terms { hold: :at_least(70) }] }, cues) == (frames >= 78)
  expect is_approved(Job { ..one, terms: [Terms { hold: :exactly(70) }] }, cues) == (frames == 78)
}

test "a card fades in even steps, and its name counts as shown only between its fades" {
  job = Job { ..plain_job([(:solo, 2)], 120), card_fade: 2 }
  second = card(job, 1, 2, 60, 60)
  plan = approve(job, [card(job, 0, 1, 0, 60), second]) else panic("it's sound")
  strengths = [60, 61, 62, 63, 117, 118, 119].map(at => second.strength(plan.picture(at)[0], at))
  expect strengths.map(it => "{it.part}/{it.whole}").join(" ") == "1/3 2/3 3/3 3/3 3/3 2/3 1/3"
  expect plan.showing(1).span == Span { start: 62, end: 118 }
}

test "a card keeps clear of a caption even while it fades" {
  job = Job { ..plain_job([(:department, 1)], 100), card_fade: 4 }
  cues = [cue_of(job, 0, 1, 0, 100, :card(795, 4))]
  start = each(0, 99, 100)
  expect is_approved(with_caption(job, start, start + 1), cues) == (start == 100)
}
