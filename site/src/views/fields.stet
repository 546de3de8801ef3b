import ../desk
import ../rules/reading { Place }

// A field for a time or a number, which is kept as it's typed. `children` is a hint.
pub view TypedField(
  id: HtmlName,
  label: Str,
  typed: Str,
  place: Place,
  on.type: Text,
  children: view(),
) {
  live problem = desk.problem_at(place)

  <label>
    {label}
    <input
      id={id}
      class="timecode"
      aria-label={label}
      aria-invalid={@problem is not none}
      autocomplete="off"
      spellcheck="false"
      value={typed}
      on.input={on.type(value)}
    />
    <small>children()</small>
  </label>
}
