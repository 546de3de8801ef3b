import ./drafts { Draft }
import ./helpers { job_from, mistake_in, one_name, with_typed_caption }
import ./outcome
import ./project { Block, Project, TypedCaption }
import ./reading

test "each slot has just one depth, and it's the one that its captions need" (draft: Draft) {
  job = reading.job_of(draft.project()) catch _ { return }
  found = depths(job.captions, draft.caption_lines)
  for start in [0, job.slot] + job.captions.map(caption => max(caption.start, 0)) {
    for slot in max(start, 1)..=start + 1 {
      expect found.filter(it => it.shortest <= slot <= it.longest).map(it => Int(it.lines))
        == [draft.lines_needed(slot: slot)]
    }
  }
}

test "the caption area grows for a tall caption, unless that's over before the credits" {
  tall = with_typed_caption(one_name(), "1", "2", text: "One\nTwo\nThree")
  expect job_from(tall).caption_lines == 3
  expect job_from(Project { ..tall, start: "2" }).caption_lines == 2
  expect job_from(with_typed_caption(one_name(), "1", "2", text: "word ".repeat(20))).caption_lines
    == 3
}

test "captions that are up together are stacked, but not those that only meet" {
  first = TypedCaption { id: 1, start: "1", end: "2.5", text: "One\nTwo" }
  second = TypedCaption { id: 2, start: "2.5", end: "4", text: "Three\nFour" }
  early = TypedCaption { ..second, start: "2" }
  for (next, lines) in [(second, 2), (early, 4), (TypedCaption { ..early, position: :top }, 2)] {
    expect job_from(Project { ..one_name(), captions: [next, first] }).caption_lines == lines
  }

  expect mistake_in(Project { ..one_name(), captions: [first, early, early] }) == :caption(2)
}

test "captions that really share one frame are stacked" {
  first = TypedCaption { id: 1, start: "25f", end: "51f", text: "One\nTwo" }
  for (start, end) in [("50f", "100f"), ("2", "4"), ("30f", "31f"), ("1.21", "1.22")] {
    second = TypedCaption { id: 2, start, end, text: "Three\nFour" }
    expect job_from(Project { ..one_name(), captions: [first, second] }).caption_lines == 4
  }

  flash = TypedCaption { ..first, end: "26f" }
  expect job_from(Project { ..one_name(), captions: [flash, flash] }).caption_lines == 4
}

test "too many lines are blamed on their own caption, whatever is over before it" {
  over = TypedCaption { id: 1, start: "0", end: "1" }
  tall = TypedCaption { id: 2, start: "3", end: "4", text: "1\n2\n3\n4\n5" }
  expect mistake_in(Project { ..one_name(), start: "2", captions: [over, tall] }) == :caption(2)
}

test "a caption that starts as the slot ends isn't stacked on one from its last frame" {
  late = TypedCaption { id: 1, start: "9.98", end: "12", text: "One\nTwo" }
  after = TypedCaption { id: 2, start: "10", end: "12", text: "Three\nFour" }
  project = Project { ..one_name(), captions: [late, after], caption_lines: 1 }
  expect job_from(Project { ..project, slot: "250f" }).caption_lines == 2
  expect job_from(Project { ..project, slot: "251f" }).caption_lines == 4
}

// Twelve rows fit over two lines of captions, but not over four.
fn twelve_names(slot: Str, tall_caption_at: Int) -> Project {
  Project {
    blocks: [Block { id: 1, kind: :cast, names: "Ann\n".repeat(12) }],
    captions: [
      TypedCaption { id: 2, start: "0", end: "1", text: "Goodnight." },
      TypedCaption { id: 3, start: "{tall_caption_at}f", end: "10:00", text: "1\n2\n3\n4" },
    ],
    columns: 1,
    slot,
  }
}

test "a tall caption that comes after the slot doesn't cost the credits any time" {
  expect outcome.of(twelve_names("75f", 75)) is :fitted(_, _)
}

test "the extra time allows for a tall caption, if it would take that in" {
  expect outcome.of(twelve_names("60f", 75)).attempt()?.chosen.extra() == 15
  expect outcome.of(twelve_names("60f", 74)).attempt()?.chosen.extra() == 90
  expect outcome.of(twelve_names("150f", 74)) is :fitted(_, _)
}

test "no slot fits that's shorter than the one that's offered" (at: u8, slot: u8) {
  (tall_at, typed) = (Int(at) + 25, Int(slot) % 150 + 1)
  offered = typed + (outcome.of(twelve_names("{typed}f", tall_at)).attempt()?.chosen.extra() else 0)
  for frames in typed..=offered {
    expect (outcome.of(twelve_names("{frames}f", tall_at)) is :fitted(_, _)) == (frames == offered)
  }
}

test "captions that come after the slot don't deepen the area, or spoil a fit" (draft: Draft) {
  attempt = outcome.of(draft.project()).attempt() else return
  without = outcome.of(draft.project_to_end_of_slot()).attempt() else panic("it has no mistake")
  expect attempt.job.caption_lines == without.job.caption_lines
  for i, trial in without.trials { expect not trial.fits() or attempt.trials[i].fits() }
}
