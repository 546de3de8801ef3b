import ../desk
import ../rules/reading
import ../rules/screen
import ../rules/timecode { Rate }
import ./fields { TypedField }

pub view Settings() {
  <div class="stack">
    <ReadingTime/>
    <Programme/>
    <Picture/>
  </div>
}

view ReadingTime() {
  live frames = reading.minimum_of(desk.project) catch _ { 0 }

  <h2>"Reading time"</h2>
  <TypedField
    place={:minimum}
    label="Minimum for each name"
    typed={desk.project.minimum}
    on.type={desk.type_in(value.field, it => it.minimum = copy value.text)}
  >
    if @frames > 0 {
      "Every name can be read for at least {desk.project.rate.length_text(@frames)}, or {@frames.with_noun("frame", "frames")}."
    } else {
      "In seconds, or as a timecode."
    }
  </TypedField>
  <TypedField
    place={:speed}
    label="Fastest reading speed"
    typed={desk.project.speed}
    on.type={desk.type_in(value.field, it => it.speed = copy value.text)}
  >
    "In characters a second, counting headings and roles. Crowded cards stay up for longer."
  </TypedField>
}

view Programme() {
  <h2>"Programme"</h2>
  <label>
    "Frame rate"
    <select value={desk.project.rate} on.change={desk.change(it => it.rate = value)}>
      for rate in Rate.all { <option value={rate.name}>"{rate.label} fps"</option> }
    </select>
  </label>
  <TypedField
    place={:start}
    label="Credits start at"
    typed={desk.project.start}
    on.type={desk.type_in(value.field, it => it.start = copy value.text)}
  >
    "The cue sheet goes by this timecode. Line up a caption file's clock with it under Captions."
  </TypedField>
}

view Picture() {
  live in_use = desk.attempt?.job.caption_lines else desk.project.caption_lines

  <h2>"Picture"</h2>
  <CardFade/>
  <label>
    "Caption area"
    <select
      aria-label="Caption area"
      value={desk.project.caption_lines}
      on.change={desk.change(it => it.caption_lines = value)}
    >
      for lines in 1..=screen.most_caption_lines {
        <option value="{lines}">{lines.with_noun("line", "lines")}</option>
      }
    </select>
    if @in_use > desk.project.caption_lines {
      <small>"The captions need {@in_use} lines, so that many are kept clear."</small>
    }
  </label>
  <label>
    <input
      type="checkbox"
      role="switch"
      checked={desk.project.departments_share}
      on.change={desk.change(it => it.departments_share = checked)}
    />
    "Small departments may share a card"
  </label>
}

view CardFade() {
  live frames = reading.card_fade_of(desk.project) catch _ { 0 }

  <TypedField
    place={:card_fade}
    label="Card fade"
    typed={desk.project.card_fade}
    on.type={desk.type_in(value.field, it => it.card_fade = copy value.text)}
  >
    if @frames > 0 {
      "Each still card fades for {@frames.with_noun("frame", "frames")} at each end, on top of its reading time or hold."
    } else {
      "Such as 0.3 or 8f, or blank for a cut."
    }
  </TypedField>
}
