import ./drafts { Draft, MeantCaption }
import ./helpers {
  cast_of, held_exactly, job_from, mistake_in, one_name, single_cards, with_typed_caption,
}
import ./outcome
import ./project { TypedTerms }

test "times between frames are rounded to the safe side" {
  job = job_from(Project {
    ..with_typed_caption(one_name(), "10.05", "11.05"),
    start: "10",
    slot: "9.99",
    minimum: "2.01",
  })

  expect (job.origin, job.slot, job.minimum) == (250, 249, 51)
  expect job.captions == [Caption { start: 1, end: 27, edge: :bottom, waits_a_frame: true }]
}

test "a caption is rounded once, after its clock is allowed for" {
  project = Project { ..with_typed_caption(one_name(), "1.03", "2.03"), caption_time: "0.03" }
  expect job_from(project).captions == [Caption { start: 25, end: 50, edge: :bottom }]
}

test "real time and timecode aren't taken for each other in setting the captions' clock" {
  film = Project { ..one_name(), rate: :fps_23_976 }
  expect mistake_in(Project { ..film, caption_time: "01:00:00:00" }) == :caption_time
  expect mistake_in(Project { ..film, caption_timecode: "01:00:00" }) == :caption_timecode
  expect mistake_in(Project { ..film, caption_time: "0", caption_timecode: "0" }) is none
}

test "a mistake is traced to its place" {
  good = one_name()
  expect mistake_in(good) is none
  expect mistake_in(Project { ..good, slot: "" }) == :slot
  expect mistake_in(Project { ..good, slot: "0.01" }) == :slot
  expect mistake_in(Project { ..good, start: "noon" }) == :start
  expect mistake_in(Project { ..good, minimum: "0" }) == :minimum
  expect mistake_in(Project { ..good, speed: "0" }) == :speed
  expect mistake_in(Project { ..good, card_fade: "-1" }) == :card_fade
  expect mistake_in(Project { ..good, caption_time: "" }) == :caption_time
  expect mistake_in(Project { ..good, caption_timecode: "ten" }) == :caption_timecode
  expect mistake_in(with_typed_caption(one_name(), "3", "3")) == :caption(8)
  expect mistake_in(with_typed_caption(one_name(), "3", "")) == :caption(8)
  expect mistake_in(with_typed_caption(one_name(), "3", "4", text: "1\n2\n3\n4\n5")) == :caption(8)
  expect mistake_in(cast_of("W".repeat(50))) == :block(7)
}

test "the job has every name, caption and setting that was typed" (draft: Draft) {
  found = outcome.of(draft.project())
  lines = draft.lines_needed()
  expect (found is :mistaken(_)) == (lines > 4)
  expect (found is :no_names) == (lines <= 4 and draft.credits().is_empty())
  job = found.attempt()?.job else return
  expect job.credits == draft.credits()
  expect (job.origin, job.slot) == (draft.origin(), draft.slot_frames())
  expect job.caption_lines == draft.lines_needed(slot: job.slot)
  expect (job.minimum, job.speed) == (draft.minimum_frames(), draft.speed)
  expect job.card_fade == draft.fade_frames()
  expect (job.rate, job.departments_share) == (draft.rate, draft.departments_share)
  expect draft.meant_captions() == job.captions.map(it => MeantCaption {
    start: it.start,
    first_shown: it.first_shown(),
    end: it.end,
    edge: it.edge,
    lines: it.lines.size,
  })
}

test "a caption with no edge stops the fit, unless it's over" (draft: Draft, which: u8) {
  var project = draft.project()
  if project.captions.is_empty() { return }
  (at, before) = (Int(which) % project.captions.size, outcome.of(project))
  project.captions[at].position = :elsewhere
  if draft.is_over(at) {
    expect outcome.of(project) == before
  } else {
    expect mistake_in(project) == :caption(project.captions[at].id)
  }
}

test "a hold is rounded up, and a start is taken on the nearest day" {
  typed = [
    held_exactly("3.01"),
    TypedTerms { hold: "9f", starts_at: "00:00:02:00" },
    held_exactly(" "),
  ]
  expect job_from(Project { ..single_cards(typed), start: "23:59:56:00" }).terms
    == [Terms { hold: :exactly(76) }, Terms { hold: :at_least(9), starts_at: 150 }, Terms {}]
}

test "a start is a timecode or frames, from the credits' own to twelve hours after" {
  for starts_at in ["10:00:00:00", "22:00:00:00", "34:00:00:00", "900150f"] {
    expect mistake_in(single_cards([TypedTerms { starts_at }])) is none
  }

  for starts_at in ["09:59:59:24", "22:00:00:01", "10:00:06:25", "10:00:06", "36006", "soon"] {
    expect mistake_in(single_cards([TypedTerms { starts_at }])) == :block_start(0)
  }
}

test "a block with no names is left out with its terms, and a list has no equal time" {
  var project = single_cards([held_exactly("soon"), TypedTerms { has_equal_time: true }])
  project.blocks[0].names = " "
  project.blocks[1].kind = :cast
  expect job_from(project).terms == [Terms {}, Terms {}]
}
