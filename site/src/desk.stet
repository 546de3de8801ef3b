// The project that's open, which is saved in the browser at every change.
import storage
import extra/undo
import ./rules/caption_clock { CaptionClock }
import ./rules/outcome
import ./rules/project { Project }
import ./rules/reading { Place }
import ./rules/sample { sample }

const typing_pause = 2s

var history = undo.History<Project>.new(max_steps: 200)

// The field that the latest change was typed in, and when.
var last_typed: (Text, Moment)? = none

// Undo mustn't erase what was done in another tab.
live saved = storage.slot("project", sample(), on.outside_change: forget_history())

pub live project: Project = @saved.value

// This is none while a value that it's made from can't be read.
pub live clock: CaptionClock? = some(reading.clock_of(@project)) catch _ { none }
pub live fit = outcome.of(@project)
pub live attempt = @fit.attempt()
pub live plan = @fit.plan()
pub live can_undo = @history.can_undo()
pub live can_redo = @history.can_redo()

pub fn problem_at(place: Place) -> Text? {
  if @fit is :mistaken(mistake) and mistake.place == place { mistake.message } else { none }
}

// Makes a change, as one step for Undo.
pub fn change(make_change: pure fn(edit Project)) { _ = take_step(make_change) }

// A run of typing in one field is undone all at once. It begins with the first key that changes
// something, since only that makes a step.
pub fn type_in(field: Str, make_change: pure fn(edit Project)) {
  catch_up()
  now = Clock.now()
  if @last_typed is some((last_field, at)) and last_field == field and now - at < typing_pause {
    @saved.change(make_change)
  } else if not take_step(make_change) {
    return
  }

  @last_typed = (field, now)
}

// Returns false if nothing changed.
fn take_step(make_change: pure fn(edit Project)) -> Bool {
  catch_up()
  @last_typed = none
  before = copy @project
  @saved.change(make_change)
  if @project == before { return false }
  @history.record(before)
  true
}

pub fn undo_change() {
  catch_up()
  var earlier = copy @project
  if @history.undo(edit earlier) { restore(earlier) }
}

pub fn redo_change() {
  catch_up()
  var later = copy @project
  if @history.redo(edit later) { restore(later) }
}

// A tab that was frozen doesn't hear what the others saved meanwhile.
fn catch_up() { @saved.read_again() }

fn restore(version: Project) {
  @last_typed = none
  @saved.set(version)
}

fn forget_history() {
  @last_typed = none
  @history.clear()
}
