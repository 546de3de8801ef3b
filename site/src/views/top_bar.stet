import icons { Icon }
import ../desk
import ../files

pub view TopBar() {
  <header>
    <h1><Icon name={icons.clapperboard}/><span>"Closing Credits Builder"</span></h1>
    <input
      aria-label="Programme"
      placeholder="Untitled programme"
      value={desk.project.title}
      on.input={desk.type_in("title", it => it.title = copy value)}
    />
    <button
      class="icon ghost"
      aria-label="Undo"
      data-tip="Undo"
      disabled={not desk.can_undo}
      on.click={desk.undo_change()}
    >
      <Icon name={icons.undo_2}/>
    </button>
    <button
      class="icon ghost"
      aria-label="Redo"
      data-tip="Redo"
      disabled={not desk.can_redo}
      on.click={desk.redo_change()}
    >
      <Icon name={icons.redo_2}/>
    </button>
    <button class="primary" disabled={desk.plan is none} on.click={files.export_cue_sheet()}>
      <Icon name={icons.download}/>
      <span>"Export cue sheet"</span>
    </button>
  </header>
}
