// A slow model of the slots that a job can fill, written from README.md's account of the layouts,
// the terms and the fades. It uses none of the builder's code or constants, so that a slip there
// can't also be here. It's for names that are short enough for three columns.
import ./job { Credit, Job, Terms }
import ./screen { Edge }

// The rows of the picture from `top` up to `bottom`, which keep clear of captions at some edges.
data Window { top: Int, bottom: Int, avoids: List<Edge> }

fn windows(job: Job) -> List<Window> {
  depth = job.caption_lines * 64 + 40
  choices: List<List<Edge>> = [[], [:top], [:bottom], [:top, :bottom]]
  choices
    .filter(edges => edges.all(edge => job.captions.any(it => it.edge == edge and it.end > 0)))
    .map(avoids => Window {
      top: if avoids.has(:top) { 54 + depth } else { 54 },
      bottom: if avoids.has(:bottom) { 1026 - depth } else { 1026 },
      avoids,
    })
}

// The fewest columns that give a credit's block as few rows as `most` would.
fn columns_of(job: Job, credit: Credit, most: Int) -> Int {
  names = job.credits.count(other => other.block == credit.block)
  names.ceil_div(names.ceil_div(most))
}

// Some credits in type. `rows` has the top of each row of names.
data Setting { height: Int = 0, rows: List<Int> = [], characters: Int = 0 }

fn set_in_type(job: Job, credits: [Credit], most: Int) -> Setting {
  var setting = Setting {}, in_block = 0
  for i, credit in credits {
    if i == 0 or credit.block != credits[i - 1].block {
      in_block = 0
      if i > 0 { setting.height += 56 }
      if credit.heading != "" {
        setting.height += if credit.kind is :solo { 90 } else { 76 }
      }

      setting.characters += credit.heading.char_count()
    }

    if in_block % columns_of(job, credit, most) == 0 {
      setting.rows.push(setting.height)
      setting.height += if credit.kind is :solo { 130 } else { 64 }
    }

    setting.characters += credit.role.char_count() + credit.name.char_count()
    in_block += 1
  }

  setting
}

fn frames_for_load(job: Job, setting: Setting) -> Int {
  var frames = 0
  ms = if job.rate.is_ntsc { 1001 } else { 1000 }
  while frames * ms * job.speed < setting.characters * 1000 * job.rate.nominal { frames += 1 }
  frames
}

// Plays a roll, and counts the frames in which each row is clear of the fades.
fn is_slow_enough(setting: Setting, window: Window, frames: Int, minimum: Int) -> Bool {
  travel = setting.height + window.bottom - window.top
  tops = List.filled_by(frames, frame => window.bottom - travel * frame / frames)
  setting.rows.all(row => {
    tops.count(top => window.top + 40 <= top + row <= window.bottom - 40 - 64) >= minimum
  })
}

// Counts down from a length that has a frame to spare for every name, until one is cut short.
fn frames_for_roll(setting: Setting, window: Window, minimum: Int) -> Int {
  height = window.bottom - window.top
  var frames = (minimum + 1) * (setting.height + height) / (height - 2 * 40 - 64)
  while is_slow_enough(setting, window, frames, minimum) { frames -= 1 }
  frames + 1
}

// A card or a roll that has the credits up to `end`, and needs this many frames.
data Choice { end: Int, need: Int, is_exact: Bool = false }

fn promised(job: Job, credit: Credit) -> Terms { job.terms.get(credit.block) else Terms {} }

fn is_still(job: Job, credit: Credit) -> Bool {
  credit.kind is :solo or promised(job, credit).hold is not none
}

fn roll_from(job: Job, first: Int, window: Window, most: Int) -> Choice {
  rest = job.credits[first..]
  end = rest.find_where(it => {
    is_still(job, it) or (it.block != rest[0].block and promised(job, it).starts_at is not none)
  })

  credits = rest[..end else rest.size]
  setting = set_in_type(job, credits, most)
  need = max(frames_for_roll(setting, window, job.minimum), frames_for_load(job, setting))
  Choice { end: first + credits.size, need }
}

// Lengthens a card until it has this many frames that are in neither of its fades.
pub fn frames_for_card(job: Job, at_full_strength: Int) -> Int {
  var frames = 0, counted = 0
  while counted < at_full_strength {
    if frames >= job.card_fade { counted += 1 }
    frames += 1
  }

  frames + job.card_fade
}

fn cards_from(job: Job, first: Int, window: Window, most: Int) -> List<Choice> {
  (rest, columns) = (job.credits[first..], columns_of(job, job.credits[first], most))
  left = rest.count(credit => credit.block == rest[0].block)
  height = window.bottom - window.top

  // What's left of the block is cut into the fewest even parts that fit.
  var count = left, parts = 1
  while set_in_type(job, rest[..count], most).height > height {
    parts += 1
    count = left.ceil_div(columns).ceil_div(parts) * columns
  }

  // A whole department may have those after it on its card.
  var counts: List<Int> = [count]
  if job.departments_share and job.credits.get(first - 1)?.block != rest[0].block {
    for n in left + 1..=rest.size {
      if rest.get(n)?.block == rest[n - 1].block { continue }
      if promised(job, rest[n - 1]) != Terms {} { break }
      if rest[..n].all(credit => credit.kind is :department) { counts.push(n) }
    }
  }

  counts.filter_map(n => {
    setting = set_in_type(job, rest[..n], most)
    need = frames_for_card(job, max(job.minimum, frames_for_load(job, setting)))
    if setting.height <= height { some(Choice { end: first + n, need }) } else { none }
  })
}

// A single card, or the one card of a held list. Each card with equal time is at full strength for
// `equal` frames.
fn still_card(job: Job, first: Int, window: Window, most: Int, equal: Int) -> List<Choice> {
  (rest, terms) = (job.credits[first..], promised(job, job.credits[first]))
  count = if rest[0].kind is :solo { 1 } else { rest.count(it => it.block == rest[0].block) }
  setting = set_in_type(job, rest[..count], most)
  var need: Int = max(job.minimum, frames_for_load(job, setting)), exact = List<Int>()
  if terms.hold is some(:at_least(frames)) { need = max(need, frames) }
  if terms.hold is some(:exactly(frames)) { exact.push(frames) }
  if terms.has_equal_time { exact.push(equal) }
  if setting.height > window.bottom - window.top { return [] }
  if exact.any(frames => frames < need or frames != exact[0]) { return [] }
  frames = frames_for_card(job, exact.first() else need)
  [Choice { end: first + count, need: frames, is_exact: not exact.is_empty() }]
}

// Says whether each slot from 0 to `last` can be filled, by trying every choice at every frame.
// Each cue has to have `percent` of what it needs.
pub fn fillable_slots(
  job: Job,
  is_roll: Bool,
  most_columns: Int,
  last: Int,
  percent: Int = 100,
  equal: Int = 0,
) -> List<Bool> {
  var can_finish = List.filled(job.credits.size + 1, List.filled(last + 1, false))
  can_finish[0][0] = true
  for first, credit in job.credits {
    var can_start = copy can_finish[first]
    begins_block = job.credits.get(first - 1)?.block != credit.block
    if begins_block and promised(job, credit).starts_at is some(start) {
      for frame in 0..=last { can_start[frame] = can_start[frame] and frame == start }
    }

    if not can_start.has(true) { continue }
    for window in windows(job) {
      choices: List<Choice> = if is_still(job, credit) {
        still_card(job, first, window, most_columns, equal)
      } else if is_roll {
        [roll_from(job, first, window, most_columns)]
      } else {
        cards_from(job, first, window, most_columns)
      }

      in_the_way = job.captions.filter(caption => not window.avoids.has(caption.edge))
      var earliest_start: Int? = none
      for frame in 0..last {
        if earliest_start is none and can_start[frame] { earliest_start = frame }
        if in_the_way.any(it => it.start <= frame < it.end) { earliest_start = none }
        start = earliest_start else continue
        for choice in choices {
          can_end = if choice.is_exact {
            frame + 1 - start >= choice.need and can_start[frame + 1 - choice.need]
          } else {
            (frame + 1 - start) * 100 >= choice.need * percent
          }

          if can_end { can_finish[choice.end][frame + 1] = true }
        }
      }
    }
  }

  can_finish[job.credits.size]
}
