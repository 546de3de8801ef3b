import ./helpers { plain_job, with_caption }
import ./job { Caption, Credit, Hold, Kind, Terms }
import ./screen { CaptionLines, Edge }
import ./slow_fit
import ./timecode { Rate }

const one_column = Arrangement { format: :cards, columns: 1 }

// Gives each cue's number of names and of frames.
fn fitted(job: Job, arrangement: Arrangement) -> List<(Int, Int)>? {
  (try build(job, arrangement)).cues.map(cue => (Int(cue.sheet.names.size), cue.frames))
}

// These jobs have the same caption area in any slot.
fn trial_of(job: Job, arrangement: Arrangement) -> Trial {
  trial(job, arrangement, [Depth { lines: job.caption_lines }])
}

fn shortest_slot(job: Job, arrangement: Arrangement) -> Int {
  1 + trial_of(Job { ..job, slot: 1 }, arrangement).extra()
}

test "cards share the slot by their reading loads" {
  job = plain_job([(:solo, 1), (:cast, 10), (:department, 15)], 600)
  expect fitted(job, one_column) == [(1, 100), (10, 200), (15, 300)]
}

test "a slot that's one frame short is refused, and says so" {
  job = plain_job([(:solo, 1), (:cast, 10)], 149)
  expect fitted(job, one_column) is none
  expect trial_of(job, one_column).verdict == :too_short(1)
    and shortest_slot(job, one_column) == 150
}

test "a tall card is split while a caption is up, and not otherwise" {
  job = plain_job([(:cast, 14)], 140)
  expect fitted(with_caption(job, 139, 200), one_column) == [(7, 70), (7, 70)]
  expect fitted(with_caption(job, 140, 200), one_column) == [(14, 140)]
}

test "a card is held until a caption goes, if that lets the next one fit" {
  // Whole, the cast takes 100 frames, and in halves it would take 200.
  job = Job { ..plain_job([(:solo, 1), (:cast, 14)], 230), minimum: 100, speed: 50 }
  expect fitted(with_caption(job, 0, 130), one_column) == [(1, 130), (14, 100)]
  expect trial_of(with_caption(job, 0, 145), one_column).extra() == 15
}

test "a tall card isn't rushed into a gap, if splitting it gives everyone more time" {
  job = plain_job([(:solo, 1), (:cast, 14)], 950)
  expect fitted(with_caption(job, 0, 800), one_column) == [(1, 250), (7, 350), (7, 350)]
}

test "the extra time allows for a caption that the longer slot would take in" {
  job = Job { ..plain_job([(:cast, 14)], 90), minimum: 100, speed: 50 }
  expect trial_of(job, one_column).extra() == 10
  expect trial_of(with_caption(job, 95, 400), one_column).extra() == 110
}

test "a roll's window gives way only to captions that are up during the roll" {
  job = plain_job([(:solo, 1), (:cast, 20)], 500)
  roll = Arrangement { format: :roll, columns: 1 }
  expect build(with_caption(job, 0, 40), roll)?.cues.last()?.motion == :roll(screen.safe_band)
  expect build(with_caption(job, 300, 310), roll).map(it => it.cues[1].window().bottom) == 858
}

test "the fewest columns that fit are chosen, or else the closest" {
  // The names need two cards in one column, and one card in two or three.
  columns_for = [(200, 1), (199, 2), (99, 2)]
  for (slot, columns) in columns_for {
    job = Job { ..plain_job([(:cast, 20)], slot), minimum: 100, speed: 99 }
    tried = trials(job, [Depth { lines: 2 }])
    expect choose(tried, :cards, none)?.arrangement.columns == columns
    expect choose(tried, :cards, 3)?.arrangement.columns == 3
  }
}

// Each card needs 50 frames.
fn four_card_job(slot: Int, terms: [Terms]) -> Job {
  Job { ..plain_job([(:solo, 1), (:cast, 4), (:solo, 1), (:solo, 1)], slot), terms }
}

fn frames_of(job: Job) -> List<Int>? { (try build(job, one_column)).cues.map(cue => cue.frames) }

const free = Terms {}

fn at_least(frames: Int) -> Terms { Terms { hold: :at_least(frames) } }

fn exactly(frames: Int) -> Terms { Terms { hold: :exactly(frames) } }

fn starting(frame: Int) -> Terms { Terms { starts_at: frame } }

test "a hold raises a card's share, or takes it out of the sharing" {
  expect frames_of(four_card_job(500, [free, free, free, at_least(100)])) == [100, 100, 100, 200]
  expect frames_of(four_card_job(500, [free, free, free, at_least(10)])) == [125, 125, 125, 125]
  expect frames_of(four_card_job(500, [free, free, free, exactly(80)])) == [140, 140, 140, 80]
}

test "the cards on each side of a start share what's there" {
  expect frames_of(four_card_job(500, [starting(0), free, starting(150)])) == [75, 75, 175, 175]
}

test "each name in a single card has its hold, and only the first has its start" {
  terms = [free, Terms { hold: :exactly(80), starts_at: 100 }]
  expect frames_of(Job { ..plain_job([(:cast, 1), (:solo, 2), (:cast, 1)], 500), terms })
    == [100, 80, 80, 240]
}

test "a held list has a card of its own, and a start begins a cue that others may join" {
  blocks = List.filled(5, (Kind.department, 1))
  job = Job { ..plain_job(blocks, 500), terms: [free, starting(100), free, exactly(60)] }
  for format in Format.all {
    expect fitted(job, Arrangement { format, columns: 1 })?.map(it => it.0) == [1, 2, 1, 1]
  }
}

test "a card that's hurried by a start doesn't rush a tall card after it into a gap" {
  job = Job {
    ..plain_job([(:solo, 1), (:solo, 1), (:cast, 14)], 1000),
    terms: [free, starting(50)],
  }

  expect frames_of(with_caption(job, 0, 850)) == [50, 250, 350, 350]
}

fn verdict_of(job: Job) -> Verdict { trial_of(job, one_column).verdict }

test "a shorter slot is offered only if no longer one would do" {
  terms = List.filled(4, exactly(100))
  expect verdict_of(four_card_job(399, terms)) == :too_short(1)
  expect verdict_of(four_card_job(400, terms)) == :fits(0)
  expect verdict_of(four_card_job(401, terms)) == :too_long(1)
}

test "a start is only called too early if that's all that's wrong with its block" {
  expect verdict_of(four_card_job(500, [free, free, starting(75), starting(1)]))
    == :no_slot(Obstacle { block: 2, early_by: 25 })
  expect verdict_of(four_card_job(500, [starting(1)])) == :no_slot(Obstacle { block: 0 })
  expect verdict_of(four_card_job(500, [exactly(50), starting(51)]))
    == :no_slot(Obstacle { block: 1 })
  too_tall = Job {
    ..plain_job([(:solo, 1), (:cast, 16)], 500),
    terms: [free, Terms { ..at_least(1), starts_at: 10 }],
  }

  expect verdict_of(too_tall) == :no_slot(Obstacle { block: 1 })
}

test "a shorter slot is offered if it leaves out the caption that makes a held list too tall" {
  job = Job { ..plain_job([(:cast, 12)], 500), terms: [at_least(1)], caption_lines: 4 }
  depths = [Depth { lines: 2, longest: 300 }, Depth { lines: 4, shortest: 301 }]
  expect trial(with_caption(job, 0, 10), one_column, depths).verdict == :too_long(200)
}

test "if nothing fits, the earliest kind of answer is chosen, and then the fewest frames off" {
  verdicts: List<Verdict> = [
    :fits(900),
    :too_short(80),
    :too_short(90),
    :too_long(8),
    :too_long(9),
    :no_slot(Obstacle { block: 1, early_by: 1 }),
    :no_slot(Obstacle { block: 2, early_by: 2 }),
    :no_slot(Obstacle { block: 4 }),
    :no_slot(Obstacle { block: 3 }),
  ]

  for i in 1..verdicts.size {
    better = Trial {
      arrangement: Arrangement { format: :cards, columns: 2 },
      verdict: verdicts[i - 1],
    }

    expect choose([Trial { arrangement: one_column, verdict: verdicts[i] }, better], :cards, none)
      == better
  }
}

const same = Terms { has_equal_time: true }

test "equal cards get their share rounded down, by the most that any of them needs" {
  expect frames_of(four_card_job(503, [same, free, same, same])) == [125, 128, 125, 125]
  longer = Terms { ..same, hold: :at_least(100) }
  expect frames_of(four_card_job(700, [same, free, same, longer])) == [200, 100, 200, 200]
}

test "an exact hold on one equal card sets them all" {
  exact = Terms { ..same, hold: :exactly(80) }
  expect frames_of(four_card_job(500, [same, free, same, exact])) == [80, 260, 80, 80]
}

test "equal cards on each side of a start get the smaller share, unless they have to fill more" {
  bo = Terms { ..same, starts_at: 150 }
  expect frames_of(four_card_job(500, [same, free, bo, free])) == [75, 75, 75, 275]
  expect frames_of(four_card_job(350, [same, free, bo, same])) == [100, 50, 100, 100]
  expect verdict_of(four_card_job(349, [same, free, bo, same])) == :too_short(1)
  expect verdict_of(four_card_job(500, [same, free, bo, same])) == :too_long(150)
}

test "a list isn't cut for a caption that's gone once the equal cards have had their share" {
  job = Job { ..plain_job([(:solo, 2), (:cast, 14)], 960), terms: [same] }
  expect frames_of(with_caption(job, 0, 400)) == [200, 200, 560]
}

test "a start is too early for an equal card before it, by what a later one needs" {
  terms = [same, free, starting(150), Terms { ..same, hold: :at_least(150) }]
  expect verdict_of(four_card_job(500, terms)) == :no_slot(Obstacle { block: 2, early_by: 50 })
}

test "equal cards are found a length that's hours over their need" {
  job = Job {
    ..plain_job([(:solo, 1), (:cast, 14), (:solo, 2)], 500),
    terms: [same, exactly(140), same],
  }

  expect verdict_of(with_caption(job, 0, 1_000_001)) == :too_short(3_000_003 + 140 - 500)
}

fn fading(job: Job) -> Job { Job { ..job, card_fade: 4 } }

test "a card needs its fades on top of its reading time, and a roll needs no more" {
  job = fading(plain_job([(:solo, 1), (:cast, 10)], 166))
  expect frames_of(job) == [58, 108] and verdict_of(Job { ..job, slot: 165 }) == :too_short(1)
  (cast, roll) = (plain_job([(:cast, 10)], 1), Arrangement { format: :roll, columns: 1 })
  expect shortest_slot(fading(cast), roll) == shortest_slot(cast, roll)
}

test "a hold is time between the fades, and a start is the In" {
  expect frames_of(fading(four_card_job(282, [free, free, free, at_least(100)])))
    == [58, 58, 58, 108]
  exact = Terms { ..same, hold: :exactly(80) }
  expect frames_of(fading(four_card_job(500, [same, free, free, exact]))) == [88, 162, 162, 88]
  expect frames_of(fading(four_card_job(500, [free, free, starting(150)]))) == [75, 75, 175, 175]
  expect verdict_of(fading(four_card_job(500, [free, free, starting(100)])))
    == :no_slot(Obstacle { block: 2, early_by: 16 })
}

type Count = Int where 1 <= it <= 40
type Time = Int where 1 <= it <= 400

data Sketch {
  first: (Kind, Count),
  blocks: List<(Kind, Count)>,
  captions: List<(Time, Count, Edge)>,
  lines: CaptionLines,
  rate: Rate,
  slot: Time,
  minimum: Count,
  speed: Count,
  card_fade: Count?,
  departments_share: Bool,
}

// Every other block has a heading, and some names have a role.
fn Sketch.job(self, most_blocks: Int) -> Job {
  blocks = [@first] + @blocks[..min(@blocks.size, most_blocks - 1)]
  var job = plain_job(blocks.map(((kind, n)) => (kind, if kind is :solo { 1 } else { n })), @slot)
  for i, edit credit in job.credits {
    if credit.block % 2 == 0 { credit.heading = "HEADING" }
    if credit.kind is :cast and i % 3 == 0 { credit.role = "Rôle" }
    if i % 5 == 0 { credit.name = "Zoë Núñez" }
  }

  Job {
    ..job,
    captions: @captions.map(((at, n, edge)) => Caption { start: at - 9, end: at - 9 + n, edge }),
    caption_lines: @lines,
    rate: @rate,
    minimum: @minimum,
    speed: @speed * 10,
    card_fade: @card_fade else 0,
    departments_share: @departments_share,
  }
}

test "the time that's asked for always gives an approved plan" (
  sketch: Sketch,
  arrangement: Arrangement,
) {
  job = sketch.job(6)
  extra = trial_of(job, arrangement).extra()
  expect (build(job, arrangement) is none) == (extra > 0)
  expect build(Job { ..job, slot: job.slot + extra }, arrangement) is not none
}

test "no less extra time would do" (sketch: Sketch, arrangement: Arrangement) {
  job = sketch.job(3)
  found = trial_of(job, arrangement)
  is_roll = arrangement.format is :roll
  slots = slow_fit.fillable_slots(job, is_roll, arrangement.columns, job.slot + found.extra())
  expect slots[job.slot..].find(true) == found.extra()
  expect slots.find(true) == shortest_slot(job, arrangement)
  if found.verdict is :fits(spare) { expect slots.find(true) == job.slot - spare }
}

type Spare = Int where 0 <= it <= 2000

// Builds cards in a slot that has at least `spare` frames more than they need.
fn with_spare(job: Job, columns: Columns, spare: Int) -> Plan {
  cards = Arrangement { format: :cards, columns }
  var longer = Job { ..job, slot: shortest_slot(job, cards) + spare }
  longer.slot += trial_of(longer, cards).extra()
  build(longer, cards) else panic("the time that's asked for is enough")
}

fn need_of(card: Cue, job: Job) -> Int {
  held = match job.terms_of(card.sheet.first).hold {
    some(:at_least(frames) | :exactly(frames)) => frames
    none => 1
  }

  slow_fit.frames_for_card(job, max(max(job.minimum, held), job.frames_to_read(card.sheet.load())))
}

test "with no captions, each card has its share of the slot, to within a frame" (
  sketch: Sketch,
  columns: Columns,
  spare: Spare,
) {
  plan = with_spare(Job { ..sketch.job(6), captions: [] }, columns, spare)
  total = plan.cues.sum(card => need_of(card, plan.job))
  for card in plan.cues {
    share = need_of(card, plan.job) * plan.job.slot
    expect (card.frames * total - share).abs() <= total
  }
}

test "with no captions, equal cards have their share rounded down, and the others share the rest" (
  sketch: Sketch,
  terms: List<(Time?, Bool)>,
  spare: Spare,
) {
  // A list goes last, to take what the rounding leaves.
  var job = Job { ..sketch.job(6), captions: [] }
  for block in 0..6 {
    (hold, is_equal) = terms.get(block) else (none, true)
    is_solo = job.credits.any(credit => credit.block == block and credit.kind is :solo)
    job.terms.push(Terms {
      hold: hold.map(it => Hold.at_least(it)),
      has_equal_time: is_equal and is_solo,
    })
  }

  job.credits.push(Credit { block: 6, kind: :cast, heading: "", role: "", name: "Al" })
  plan = with_spare(job, 3, spare)
  cards = plan.cues.map(card => {
    (card.frames, need_of(card, job), job.terms_of(card.sheet.first).has_equal_time)
  })

  (equal, others) = (cards.filter(it => it.2), cards.filter(it => not it.2))
  (need, other_needs) = (equal.map(it => it.1).max() else 0, others.sum(it => it.1))
  share = plan.job.slot * need / (need * equal.size + other_needs)
  rest = plan.job.slot - share * equal.size
  expect equal.all(it => it.0 == share)
  expect others.all(it => (it.0 * other_needs - it.1 * rest).abs() <= other_needs)
}

test "no other cards would give the most hurried one more time, but for rounding" (
  sketch: Sketch,
  columns: Columns,
  spare: Spare,
) {
  plan = with_spare(sketch.job(3), columns, spare)
  slot = plan.job.slot
  percent = plan.cues.map(card => (card.frames + 1) * 100 / need_of(card, plan.job)).min() else 0
  expect not slow_fit.fillable_slots(plan.job, false, columns, slot, percent: percent + 1)[slot]
}
