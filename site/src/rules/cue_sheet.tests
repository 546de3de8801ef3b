// The export is what goes to air, so these tests read it back, and hold it against what was typed.
import ./cue { Strength }
import ./drafts { Draft, frames_in_day }
import ./outcome
import ./screen { Band }

// One row of the export. Its times are frames of the programme, counted on past midnight, and
// `text` has a list of lines for each block.
data Row {
  number: Int,
  start: Int,
  end: Int,
  frames: Int,
  rate: Text,
  kind: Text,
  columns: Int,
  top: Int,
  bottom: Int,
  speed: Text,
  captions: Int,
  text: List<List<Text>>,
  fade: Text,
}

fn number_in(text: Str) -> Int { text.to_int() else panic("it's a number") }

// Drop-frame timecode skips 2 numbers in 30 at each minute but the tenth.
fn frame_of(code: Str, draft: Draft) -> Int {
  parts = code.replace(";", ":").split(':').list().map(number_in)
  [hours, minutes, seconds, frames] = parts else panic("it's a timecode")
  if hours >= 24 { panic("timecode wraps at 24 hours") }
  rate = draft.rate.label.cut(' ').0.to_float() else panic("it's a rate")
  per_second = rate.round().to_int_clamped(1, 60)
  skipped = if code.has(';') { per_second / 15 } else { 0 }
  all_minutes = hours * 60 + minutes
  frame =
    (all_minutes * 60 + seconds) * per_second + frames - skipped * (all_minutes - all_minutes / 10)
  draft.origin() + (frame - draft.origin()).floor_mod(frames_in_day(draft.rate))
}

fn read_back(file: Str, draft: Draft) -> List<Row> {
  var rows = List<Row>(), reader = csv.named_reader(file, ',')
  while reader.next() {
    cells = Map.of(reader.names, name => (name, Text(reader.get(name) else "")))
    rows.push(Row {
      number: number_in(cells["Cue"]),
      start: frame_of(cells["In"], draft),
      end: frame_of(cells["Out"], draft),
      frames: number_in(cells["Frames"]),
      rate: cells["Frame rate"],
      kind: cells["Type"],
      columns: number_in(cells["Columns"]),
      top: number_in(cells["Top (px)"]),
      bottom: number_in(cells["Bottom (px)"]),
      speed: cells["Speed (px/frame)"],
      captions: number_in(cells["Captions"]),
      text: blocks_in(csv.unescape_formula(cells["Text"])),
      fade: cells["Fade (frames)"],
    })
  }

  rows
}

fn blocks_in(text: Str) -> List<List<Text>> {
  text.split_text("\n\n").list().map(block => block.lines().map(line => Text(line)))
}

// A draft's export. If its slot is too short, it's given the one that's offered.
data Export { plan: Plan, slot: Int, rows: List<Row> }

fn export_of(draft: Draft) -> Export? {
  var project = draft.project()
  slot = draft.slot_frames() + (try outcome.of(project).attempt()).chosen.extra()
  if slot > draft.slot_frames() { project.slot = "{slot}f" }
  plan = outcome.of(project).plan() else panic("the slot that's offered fits")
  Export { plan, slot, rows: read_back(to_csv(plan), draft) }
}

// The credits that each row should have, going by how many lines it has that aren't headings.
fn credits_by_row(rows: [Row], credits: [Credit]) -> List<List<Credit>> {
  var found = List<List<Credit>>(), next = 0
  for row in rows {
    first = next
    for lines in row.text {
      next += lines.size - if credits[next].heading.is_empty() { 0 } else { 1 }
    }

    found.push(credits[first..next].map(credit => credit))
  }

  found
}

test "the exported times join up, and their frames make the slot" (draft: Draft) {
  Export { rows, slot, .. } = export_of(draft) else return
  var frame = draft.origin()
  for i, row in rows {
    expect (row.number, row.rate) == (i + 1, draft.rate.label)
    expect row.start == frame and row.frames == row.end - row.start
    expect row.frames >= draft.minimum_frames()
    frame = row.end
  }

  expect rows.sum(row => row.frames) == slot
}

test "the export has every name in order, with its own role and heading" (draft: Draft) {
  Export { rows, .. } = export_of(draft) else return
  credits = draft.credits()
  var next = 0
  for lines in rows.flat_map(row => row.text) {
    first = credits[next]
    names_from = if first.heading.is_empty() { 0 } else { 1 }
    expect lines.size > names_from and (names_from == 0 or lines[0] == first.heading)
    for line in lines[names_from..] {
      Credit { block, role, name, .. } = credits[next]
      expect block == first.block and line == if role.is_empty() { name } else { "{role} | {name}" }
      next += 1
    }
  }

  expect next == credits.size
}

test "each exported cue is of the kind that was promised or asked for" (draft: Draft) {
  Export { rows, .. } = export_of(draft) else return
  for i, credits in credits_by_row(rows, draft.credits()) {
    row = rows[i]
    expect row.columns <= (draft.columns else 3) and row.speed.is_empty() == (row.kind != "Roll")
    if credits.any(credit => credit.kind is :solo) {
      expect row.kind == "Single card" and credits.size == 1
    } else if draft.format is :roll {
      expect row.kind == "Roll"
    } else {
      expect row.kind == "Card"
      may_share = draft.departments_share and credits.all(credit => credit.kind is :department)
      expect row.text.size == 1 or may_share
    }
  }
}

test "each exported cue leaves room for the captions that play over it" (draft: Draft) {
  Export { rows, .. } = export_of(draft) else return
  for row in rows {
    (start, end) = (row.start - draft.origin(), row.end - draft.origin())
    playing = draft.meant_captions().filter(caption => caption.start < end and start < caption.end)
    expect row.captions == playing.size and 54 <= row.top < row.bottom <= 1026
    for caption in playing {
      room = if caption.edge is :top { row.top - 54 } else { 1026 - row.bottom }
      expect room >= max(caption.lines, draft.caption_lines) * 64 + 40
    }
  }
}

test "the exported places, columns and speeds are those of the preview" (draft: Draft) {
  Export { plan, rows, .. } = export_of(draft) else return
  for i, row in rows {
    sheet = plan.cues[i].sheet
    expect sheet.names.map(name => Int(sheet.names.count(it => it.top == name.top))).max()
      == row.columns
    if row.kind == "Roll" {
      expect plan.cues[i].motion == :roll(Band { top: row.top, bottom: row.bottom })

      // The speed has three decimals, and takes the whole sheet through the window.
      speed = row.speed.to_float() else panic("it's a number")
      expect (speed - F64(sheet.height + row.bottom - row.top) / F64(row.frames)).abs() < 0.00051
    } else {
      picture = plan.picture(row.start - draft.origin())
      expect picture.size == row.text.sum(lines => lines.size + lines.count(line => line.has('|')))
      expect picture.map(label => label.top).min() == row.top
      expect picture.map(label => label.band().bottom).max() == row.bottom
    }
  }
}

test "each card fades by its exported frames, and has the minimum besides" (draft: Draft) {
  Export { plan, rows, .. } = export_of(draft) else return
  for row in rows {
    expect row.fade == if row.kind == "Roll" { "" } else { "{draft.fade_frames()}" }
    fade = row.fade.to_int() else continue
    held = row.frames - 2 * fade
    expect held >= draft.minimum_frames()
    up = List.filled_by(fade, i => i + 1)
    for i, part in up + List.filled(held, fade + 1) + up.reversed() {
      frame = row.start - draft.origin() + i
      label = plan.picture(frame).last() else panic("a card is never blank")
      expect plan.cues[plan.cue_at(frame)].strength(label, frame)
        == Strength { part, whole: fade + 1 }
    }
  }
}

test "the page's tables agree with the export" (draft: Draft) {
  Export { plan, rows, .. } = export_of(draft) else return
  by_row = credits_by_row(rows, draft.credits())
  expect cue_rows(plan).map(it => (frame_of(it.in_time, draft), frame_of(it.out_time, draft)))
    == rows.map(row => (row.start, row.end))
  expect cue_rows(plan).map(it => it.names) == by_row.map(credits => Int(credits.size))
  expect cue_rows(plan).map(it => it.fade) == rows.map(row => row.fade.to_int())

  names = name_rows(plan)
  expect names.map(it => it.name) == draft.credits().map(credit => credit.name)
  for name in names {
    (row, start) = (rows[name.cue - 1], frame_of(name.in_time, draft))
    expect by_row[name.cue - 1].any(credit => credit.name == name.name)
    expect row.start <= start and start + name.frames <= row.end
    expect name.frames >= draft.minimum_frames()
  }
}
