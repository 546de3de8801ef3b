// The fields for a block's terms.
import ../desk
import ../rules/project { Block, HoldKind, TypedTerms }
import ./fields { TypedField }

// The terms as they were typed, for the block's row.
pub fn summary(block: Block) -> Text {
  TypedTerms { hold_kind, hold, starts_at, .. } = block.terms
  var parts = List<Text>()
  if not hold.is_blank() { parts.push("{hold_kind.label} {with_unit(hold.trim())}") }
  if block.has_equal_time() { parts.push("Equal time") }
  if not starts_at.is_blank() { parts.push("Starts at {starts_at.trim()}") }
  parts.join("; ")
}

fn with_unit(time: Str) -> Text {
  if time.to_float() is none { time } else { "{time} s" }
}

pub view TermFields(block: Block) {
  fn change(make_change: pure fn(edit Block)) {
    id = block.id
    desk.change(it => it.change_block(id, make_change))
  }

  fn type_in(field: Str, make_change: pure fn(edit Block)) {
    id = block.id
    desk.type_in(field, it => it.change_block(id, make_change))
  }

  <div class="term-fields" role="group" aria-label="Terms">
    <label>
      "Hold"
      <select
        aria-label="Hold"
        value={block.terms.hold_kind}
        on.change={change(it => it.terms.hold_kind = value)}
      >
        for kind in HoldKind.all { <option value={kind.name}>{kind.label}</option> }
      </select>
      <small>
        if block.kind is :solo {
          "For each name's card."
        } else {
          "It makes the list one still card."
        }
      </small>
    </label>
    <TypedField
      place={:hold(block.id)}
      label="Hold time"
      typed={block.terms.hold}
      on.type={type_in(value.field, it => it.terms.hold = copy value.text)}
    >
      "Such as 4 or 100f, or blank for no hold."
    </TypedField>
    <TypedField
      place={:block_start(block.id)}
      label="Starts at"
      typed={block.terms.starts_at}
      on.type={type_in(value.field, it => it.terms.starts_at = copy value.text)}
    >
      "A timecode, or blank."
    </TypedField>
    if block.kind is :solo {
      <label class="equal">
        <input
          type="checkbox"
          role="switch"
          checked={block.terms.has_equal_time}
          on.change={change(it => it.terms.has_equal_time = checked)}
        />
        "Equal time"
      </label>
    }
  </div>
}
