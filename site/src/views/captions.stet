// The list of captions that play over the credits.
import icons { Icon }
import uploads
import ../desk
import ../files
import ../player
import ../rules/project { Position, TypedCaption }
import ../rules/reading
import ../rules/screen
import ./fields { TypedField }

const new_caption_ms = 2000

pub fn reveal_caption(id: Int) {
  Window.reveal_row("captions", "{id}")
  fields.focus(:caption(id))
}

fn add_caption() {
  // If the start can't be read, there's no fit anyway, and that mistake is shown elsewhere.
  origin = reading.origin_of(desk.project) catch _ { 0 }
  (id, start, clock) = (desk.project.unused_id(), origin + player.frame, desk.clock)
  desk.change(it => it.add_caption(start, start + it.rate.frames_in(new_caption_ms, :up), clock))
  reveal_caption(id)
}

fn remove_earlier() {
  clock = desk.clock else return
  desk.change(it => it.captions.retain(caption => not reading.is_over(caption, clock)))
}

pub view Captions() {
  live earlier =
    desk.project.captions.count(it => { desk.clock is some(clock) and reading.is_over(it, clock) })

  <div class="stack">
    <div class="row">
      <button on.click={add_caption()}><Icon name={icons.plus}/>"Add at playhead"</button>
      <uploads.FileButton
        class="import"
        accept=".srt,.vtt"
        multiple={false}
        on.files={for file in value { files.open(file) }}
      >
        <Icon name={icons.file_up}/>
        "Import SRT or VTT"
      </uploads.FileButton>
    </div>
    <ClockSetting/>
    if @earlier > 0 {
      <button class="link" on.click={remove_earlier()}>
        "Remove {@earlier.with_noun("caption", "captions")} from before the credits"
      </button>
    }
    if desk.project.captions.is_empty() {
      <p class="empty">"With no captions, the credits can use the whole picture."</p>
    }
    <ol id="captions" tabindex="-1" aria-label="Caption list">
      for i, caption in desk.project.captions row_height 110 {
        <CaptionRow caption={caption} number={i + 1}/>
      }
    </ol>
  </div>
}

view ClockSetting() {
  <div class="clock-setting" role="group" aria-label="The captions' clock">
    <TypedField
      place={:caption_time}
      label="Caption time"
      typed={desk.project.caption_time}
      on.type={desk.type_in(value.field, it => it.caption_time = copy value.text)}
    >
      "In real time, as in their file."
    </TypedField>
    <TypedField
      place={:caption_timecode}
      label="is timecode"
      typed={desk.project.caption_timecode}
      on.type={desk.type_in(value.field, it => it.caption_timecode = copy value.text)}
    >
      "It moves no caption that's typed as timecode or frames."
    </TypedField>
  </div>
}

view CaptionRow(caption: TypedCaption, number: Int) {
  fn type_in(field: Str, make_change: pure fn(edit TypedCaption)) {
    id = caption.id
    desk.type_in("{field}-{id}", it => it.change_caption(id, make_change))
  }

  fn remove() {
    id = caption.id
    desk.change(it => it.captions.retain(other => other.id != id))
  }

  <li class="caption-row">
    <input
      id={fields.id_of(:caption(caption.id))}
      class="timecode"
      aria-label="Caption {number} in"
      placeholder="In"
      value={caption.start}
      on.input={type_in("in", it => it.start = copy value)}
    />
    <Icon name={icons.arrow_right}/>
    <input
      class="timecode"
      aria-label="Caption {number} out"
      placeholder="Out"
      value={caption.end}
      on.input={type_in("out", it => it.end = copy value)}
    />
    <button
      class="icon ghost small"
      aria-label="Remove caption {number}"
      data-tip="Remove"
      on.click={remove()}
    >
      <Icon name={icons.trash_2}/>
    </button>
    <div class="words">
      <textarea
        rows="1"
        aria-label="Caption {number} text"
        placeholder="Its words, for the preview"
        value={caption.text}
        on.input={type_in("text", it => it.text = copy value)}
      ></textarea>
      <select
        aria-label="Caption {number} position"
        value={caption.position}
        on.change={type_in("position", it => it.position = value)}
      >
        for position in Position.all {
          if position != :elsewhere or caption.position is :elsewhere {
            <option value={position.name}>{position.label}</option>
          }
        }
      </select>
    </div>
    if caption.line_length < screen.longest_caption_line {
      <small class="narrow">
        "Its file makes it narrow, with {caption.line_length.with_noun("character", "characters")} to a line."
      </small>
    }
    if remark_on(caption) is some((text, is_mistake)) {
      <small class="remark" class.danger={is_mistake}>{text}</small>
    }
  </li>
}

// Says why a caption can't be used, or won't be seen, and whether that's a mistake.
fn remark_on(typed: TypedCaption) -> (Text, Bool)? {
  if desk.problem_at(:caption(typed.id)) is some(message) { return (message, true) }
  clock = try desk.clock
  if reading.is_over(typed, clock) { return ("This is over before the credits start.", false) }
  caption = reading.caption_of(typed, clock) catch mistake { return (mistake.message, true) }
  slot = reading.slot_of(desk.project) catch _ { return none }
  if caption.start >= slot { ("This comes after the slot ends.", false) } else { none }
}
