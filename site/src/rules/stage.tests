fn stages_with(captions: [Caption]) -> List<Stage> { stages(captions, 2) }

const always = Span { start: 0, end: forever }

test "with no captions, the whole safe area is always clear" {
  earlier = Caption { start: -50, end: 0, edge: :bottom }
  expect stages_with([earlier]) == [Stage { band: screen.safe_band, clear: [always] }]
}

test "captions may be out of order, overlap, or start before the credits" {
  found = stages_with([
    Caption { start: 60, end: 70, edge: :bottom },
    Caption { start: 40, end: 90, edge: :bottom },
    Caption { start: -5, end: 10, edge: :bottom },
    Caption { start: 90, end: 95, edge: :bottom },
  ])

  expect found[0] == Stage { band: Band { top: 54, bottom: 858 }, clear: [always] }
  expect found[1].clear == [Span { start: 10, end: 40 }, Span { start: 95, end: forever }]
}

test "captions at both edges give four stages" {
  found = stages_with([
    Caption { start: 0, end: 10, edge: :top },
    Caption { start: 0, end: 20, edge: :bottom },
  ])

  expect found.map(stage => (stage.band.top, stage.band.bottom, stage.clear[0].start))
    == [(222, 858, 0), (222, 1026, 20), (54, 858, 10), (54, 1026, 20)]
}
