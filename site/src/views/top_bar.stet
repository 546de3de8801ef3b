import icons { Icon }
import uploads
import widgets/menus
import ../commands
import ../desk
import ../files
import ../rules/project { Project }
import ../rules/sample { sample }

pub view TopBar() {
  <header>
    <h1><Icon name={icons.clapperboard}/><span>"Closing Credits Builder"</span></h1>
    <input
      aria-label="Programme"
      placeholder="Untitled programme"
      value={desk.project.title}
      on.input={desk.type_in("title", it => it.title = copy value)}
    />
    <button
      class="icon ghost"
      aria-label="Undo"
      data-tip="Undo"
      disabled={not desk.can_undo}
      on.click={desk.undo_change()}
    >
      <Icon name={icons.undo_2}/>
    </button>
    <button
      class="icon ghost"
      aria-label="Redo"
      data-tip="Redo"
      disabled={not desk.can_redo}
      on.click={desk.redo_change()}
    >
      <Icon name={icons.redo_2}/>
    </button>
    <ProjectMenu/>
    <button class="primary" disabled={desk.plan is none} on.click={files.export_cue_sheet()}>
      <Icon name={icons.download}/>
      <span>"Export cue sheet"</span>
    </button>
  </header>
}

view ProjectMenu() {
  <uploads.FileButton
    class="icon ghost"
    aria-label="Open a project"
    data-tip="Open a project"
    accept=".json"
    multiple={false}
    on.files={for file in value { files.open(file) }}
  >
    <Icon name={icons.folder_open}/>
  </uploads.FileButton>
  <menus.Menu class="icon ghost" aria-label="More">
    view label() { <Icon name={icons.ellipsis}/> }
    <menus.MenuItem on.click={files.save_project()}>"Save the project to a file"</menus.MenuItem>
    <menus.MenuItem
      on.click={files.replace_project(Project { blocks: [] }, "Started a new project.")}
    >
      "Start a new project"
    </menus.MenuItem>
    <menus.MenuItem on.click={files.replace_project(sample(), "Opened the sample.")}>
      "Open the sample"
    </menus.MenuItem>
    <menus.MenuItem on.click={commands.run(:help)}>"Help and keys"</menus.MenuItem>
  </menus.Menu>
}
