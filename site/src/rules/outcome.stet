// What comes of trying to fit a project.
import ./fit { Trial }
import ./job { Job }
import ./plan { Plan }
import ./project { Project }
import ./reading { Mistake }
import ./typeset { TooWide }

// `chosen` is the one of the `trials` that's used, or that comes closest.
pub data Attempt { job: Job, trials: List<Trial>, chosen: Trial }

// A fit is `rejected` if the plan's own check finds fault with it, which would be a bug here.
pub type Outcome =
  | no_names
  | mistaken(Mistake)
  | too_short(Attempt)
  | fitted(Attempt, Plan)
  | rejected

pub fn of(project: Project) -> Outcome {
  job = reading.job_of(project) catch mistake { return :mistaken(mistake) }
  if job.credits.is_empty() { return :no_names }
  attempt_fit(project, job) catch too_wide { :mistaken(explain(too_wide, project, job)) }
}

fn attempt_fit(project: Project, job: Job) -> Outcome {
  trials = fit.trials(job)
  chosen = fit.choose(trials, project.format, project.columns) else panic("all are tried")
  attempt = Attempt { job, trials, chosen }
  if chosen.extra > 0 { return :too_short(attempt) }
  :fitted(attempt, fit.build(job, chosen.arrangement) else return :rejected)
}

fn explain(too_wide: TooWide, project: Project, job: Job) -> Mistake {
  Mistake {
    place: :block(project.blocks[job.credits[too_wide.credit].block].id),
    message: "“{too_wide.text}” is too wide for the picture. Shorten it.",
  }
}

pub fn Outcome.attempt(self) -> Attempt? {
  match self {
    :too_short(attempt) | :fitted(attempt, _) => attempt
    else => none
  }
}

pub fn Outcome.plan(self) -> Plan? {
  if self is :fitted(_, plan) { plan } else { none }
}

// Another arrangement that fits the slot as it is. One in the same format is preferred.
pub fn Attempt.alternative(self) -> Trial? {
  @trials
    .filter(trial => trial.extra == 0)
    .min_by(trial => trial.arrangement.format != @chosen.arrangement.format)
}
