// The stack of blocks, one of which can be open for editing.
import icons { Icon }
import extra/sortable { Sortable }
import ../desk
import ../player
import ../rules/entries
import ../rules/job { Kind }
import ../rules/project { Block }
import ./fields
import ./terms { TermFields }

var open_id: Int? = none

table heading_hint(kind: Kind) -> Str {
  :cast       => "Cast"
  :department => "Camera"
  :solo       => "Directed by"
}

fn heading_id(block: Int) -> HtmlName { "heading-{block}" }

fn add_block(kind: Kind) {
  desk.change(it => it.add_block(kind))
  open(desk.project.blocks.last()?.id else return)
}

// The focus goes to the heading only if that has still to be typed.
pub fn open(id: Int) {
  @open_id = id
  is_new = desk.project.blocks.any(it => it.id == id and it.heading == "" and it.names == "")
  if is_new { Window.focus(heading_id(id)) } else { fields.focus(:block(id)) }
}

fn toggle(id: Int) {
  @open_id = if @open_id == id { none } else { id }
  if @open_id == id { player.show_block(id) }
}

pub view Blocks() {
  <div class="stack">
    if desk.project.blocks.is_empty() {
      <p class="empty">"The credits run from top to bottom. Add the first block below."</p>
    }
    <Sortable
      class="blocks"
      items={desk.project.blocks}
      id={block => block.id}
      name={block => block.title()}
      label="Blocks"
      by_handle_only
      on.move={desk.change(it => value.apply(edit it.blocks, block => block.id))}
    >
      view row(block) { <BlockRow block={block}/> }
    </Sortable>
    <div class="adders">
      for kind in Kind.all {
        <button class="kind-{kind.name}" aria-label="Add {kind.label}" on.click={add_block(kind)}>
          <Icon name={icons.plus}/>
          {kind.label}
        </button>
      }
    </div>
  </div>
}

view BlockRow(block: Block) {
  live is_open = @open_id == block.id
  live promised = terms.summary(block)
  live problem = desk.problem_at(:block(block.id))
    else desk.problem_at(:hold(block.id))
    else desk.problem_at(:block_start(block.id))

  <div class="block kind-{block.kind.name}" class.on-air={player.blocks_on_air.has(block.id)}>
    <button
      class="plain summary"
      aria-label="Edit {block.title()}"
      aria-expanded={@is_open}
      on.click={toggle(block.id)}
    >
      <b>{block.title()}</b>
      <small>{summary(block)}</small>
      if @promised != "" { <small class="terms">{@promised}</small> }
    </button>
    <button
      class="icon ghost small"
      aria-label="Remove {block.title()}"
      data-tip="Remove"
      on.click={remove(block.id)}
    >
      <Icon name={icons.trash_2}/>
    </button>
    if @is_open { <BlockFields block={block}/> }
    if @problem is some(message) { <p class="note danger">{message}</p> }
    for i, role in entries.unfilled_roles(block) key i {
      <p class="note warning">"“{role}” has no name yet, so it's left out."</p>
    }
  </div>
}

fn remove(id: Int) { desk.change(it => it.blocks.retain(block => block.id != id)) }

fn summary(block: Block) -> Text {
  people = entries.people_in(block)
  if people.is_empty() { return "No names yet, so it's left out" }
  if block.kind is :solo {
    return "{block.kind.label} · {people.map(person => person.name).join(", ")}"
  }

  "{block.kind.label} · {people.size.with_noun("name", "names")}"
}

view BlockFields(block: Block) {
  live names_label = if block.kind is :solo { "Name" } else { "Names" }

  fn set_heading(text: Text) {
    id = block.id
    desk.type_in(
      heading_id(id),
      it => it.change_block(id, (edit found) => found.heading = copy text),
    )
  }

  fn set_names(text: Text) {
    id = block.id
    desk.type_in(
      fields.id_of(:block(id)),
      it => it.change_block(id, (edit found) => found.names = copy text),
    )
  }

  <div class="fields">
    <label>
      "Heading"
      <input
        id={heading_id(block.id)}
        placeholder={heading_hint(block.kind)}
        value={block.heading}
        on.input={set_heading(value)}
      />
    </label>
    // A field of one line would run two pasted names together, and put them on one card.
    <label>
      {@names_label}
      <textarea
        id={fields.id_of(:block(block.id))}
        aria-label={@names_label}
        spellcheck="false"
        value={block.names}
        on.input={set_names(value)}
      ></textarea>
      <small>
        if block.kind is :solo {
          "This person has a card to themselves, even in a roll. So does anyone on another line."
        } else {
          "One to a line, as Name or Role | Name. You can paste two columns from a spreadsheet."
        }
      </small>
    </label>
    <TermFields block={block}/>
  </div>
}
