// The project that's open, which is saved in the browser at every change.
import storage
import ./rules/outcome
import ./rules/project { Project }
import ./rules/sample { sample }

live saved = storage.slot("project", sample())

pub live project: Project = @saved.value
pub live fit = outcome.of(@project)
pub live plan = @fit.plan()
