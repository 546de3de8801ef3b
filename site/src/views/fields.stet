// The fields that a mistake can be in.
import ../desk
import ../rules/reading { Place }

// The id of the field at each place. A caption has several fields, and this is its first.
pub fn id_of(place: Place) -> HtmlName {
  match place {
    :slot => "slot"
    :start => "start"
    :minimum => "minimum"
    :speed => "speed"
    :card_fade => "card-fade"
    :caption_time => "caption-time"
    :caption_timecode => "caption-timecode"
    :block(id) => "names-{id}"
    :hold(id) => "hold-{id}"
    :block_start(id) => "starts-at-{id}"
    :caption(id) => "caption-{id}"
  }
}

pub fn focus(place: Place) { Window.focus(id_of(place)) }

// The text that's now in a field, and that field's id, by which Undo tells one run from the next.
pub data Typing { field: Text, text: Text }

// A field for a time or a number, which is kept as it's typed. `children` is a hint.
pub view TypedField(place: Place, label: Str, typed: Str, on.type: Typing, children: view()) {
  live problem = desk.problem_at(place)

  <label>
    {label}
    <input
      id={id_of(place)}
      class="timecode"
      aria-label={label}
      aria-invalid={@problem is not none}
      autocomplete="off"
      spellcheck="false"
      value={typed}
      on.input={on.type(Typing { field: "{id_of(place)}", text: value })}
    />
    <small>children()</small>
  </label>
}
