// The project that's open, which is saved in the browser at every change.
import storage
import ./rules/outcome
import ./rules/project { Project }
import ./rules/reading { Place }
import ./rules/sample { sample }

live saved = storage.slot("project", sample())

pub live project: Project = @saved.value
pub live fit = outcome.of(@project)
pub live plan = @fit.plan()

pub fn problem_at(place: Place) -> Text? {
  if @fit is :mistaken(mistake) and mistake.place == place { mistake.message } else { none }
}

pub fn change(make_change: pure fn(edit Project)) { @saved.change(make_change) }
