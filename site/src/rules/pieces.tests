import ./helpers { plain_job, with_caption }
import ./job

// Gives each piece's first credit, end, stage and need.
fn listed(job: Job, format: Format) -> List<(Int, Int, Int, Int)> {
  pieces(job, stage.stages(job.captions, job.caption_lines), typeset.grids(job.credits, 1), format)
    .map(piece => (Int(piece.sheet.first), piece.sheet.end(), Int(piece.stage), piece.need.frames))
}

test "a block that's one row too tall is cut in half" {
  expect listed(plain_job([(:cast, 15)], 1), :cards) == [(0, 15, 0, 150)]
  expect listed(plain_job([(:cast, 16)], 1), :cards) == [(0, 8, 0, 80), (8, 16, 0, 80)]
}

test "a tall card is offered for when there's no caption, and two short ones for any time" {
  expect listed(with_caption(plain_job([(:cast, 14)], 1), 0, 10), :cards)
    == [(0, 7, 0, 70), (0, 14, 1, 140), (7, 14, 0, 70)]
}

test "only departments share a card, and only if they're allowed to" {
  job = plain_job([(:department, 1), (:department, 1), (:solo, 1), (:department, 1), (:cast, 1)], 1)
  expect listed(job, :cards).filter(it => it.1 > it.0 + 1) == [(0, 2, 0, 50)]
  expect listed(Job { ..job, departments_share: false }, :cards).all(it => it.1 == it.0 + 1)
}

test "a promised card divides a roll in two" {
  // Ten rows move 640 + 972 pixels, and each is bright for 972 - 80 - 64 of those.
  job = plain_job([(:cast, 10), (:solo, 1), (:cast, 1)], 1)
  expect listed(job, :roll) == [(0, 10, 0, 100), (10, 11, 0, 50), (11, 12, 0, 63)]
}
