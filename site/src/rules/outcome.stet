// What comes of trying to fit a project.
import ./characters { is_visible }
import ./depth { is_deep_enough }
import ./entries { typed_credits }
import ./fit { Trial }
import ./job { Job }
import ./needs
import ./plan { Plan }
import ./project { Block, Project }
import ./reading { Mistake }
import ./typeset { TooWide }

// `chosen` is the one of the `trials` that's used, or that comes closest.
pub data Attempt { job: Job, trials: List<Trial>, chosen: Trial }

// A fit is `rejected` if the plan's own check finds fault with it, which would be a bug here.
pub type Outcome =
  | no_names
  | mistaken(Mistake)
  | refused(Attempt)
  | fitted(Attempt, Plan)
  | rejected

pub fn of(project: Project) -> Outcome {
  // The plan's rules are about its job, and that job is the one that was typed.
  claim if result.plan() is some(plan) { is_for(plan.job, project) }

  // Nobody is credited by a name that can't be seen.
  claim if result.plan() is some(plan) {
    every credit in plan.job.credits { is_visible(credit.name) }
  }

  // The job that a refusal is about, and that the timeline shows, is the typed one too.
  claim if result.attempt() is some(attempt) { is_for(attempt.job, project) }
  claim if result is :fitted(attempt, plan) { plan.job == attempt.job }
  claim if result is :no_names { typed_credits(project.blocks).is_empty() }

  job = reading.job_of(project) catch mistake { return :mistaken(mistake) }
  if job.credits.is_empty() { return :no_names }
  if mistaken_hold(project, job) is some(mistake) { return :mistaken(mistake) }
  attempt_fit(project, job) catch too_wide { :mistaken(explain(too_wide, project, job)) }
}

spec fn is_for(job: Job, project: Project) -> Bool {
  reading.is_as_typed(job, project) and is_deep_enough(job.caption_lines, job.captions, job.slot)
}

fn attempt_fit(project: Project, job: Job) -> Outcome {
  trials = fit.trials(job, depth.depths(job.captions, project.caption_lines))
  chosen = fit.choose(trials, project.format, project.columns) else panic("all are tried")
  attempt = Attempt { job, trials, chosen }
  if not chosen.fits() { return :refused(attempt) }
  :fitted(attempt, fit.build(job, chosen.arrangement) else return :rejected)
}

fn mistaken_hold(project: Project, job: Job) -> Mistake? {
  (credit, frames, clash) = try needs.first_clash(job)
  reason = match clash {
    :under_own_need(need) => "its card needs {need} frames"
    :under_equal_need(other, need) =>
      "it has equal time with “{block_of(other, project, job).title()}”, which needs {need} frames"
    :unequal_holds(other, theirs) => "it has equal time with “{block_of(other, project, job).title()}”, which is held for exactly {theirs}"
  }

  block = block_of(credit, project, job)
  Mistake {
    place: :hold(block.id),
    message: "“{block.title()}” is held for exactly {frames.with_noun("frame", "frames")}, but {reason}.",
  }
}

fn block_of(credit: Int, project: Project, job: Job) -> Block {
  project.blocks[job.credits[credit].block]
}

fn explain(too_wide: TooWide, project: Project, job: Job) -> Mistake {
  Mistake {
    place: :block(block_of(too_wide.credit, project, job).id),
    message: if too_wide.beside is some(name) {
      "“{too_wide.text}” and “{name}” are too wide to line up in one block. Shorten one, or split the block."
    } else {
      "“{too_wide.text}” is too wide for the picture. Shorten it."
    },
  }
}

pub fn Outcome.attempt(self) -> Attempt? {
  match self {
    :refused(attempt) | :fitted(attempt, _) => attempt
    else => none
  }
}

pub fn Outcome.plan(self) -> Plan? {
  if self is :fitted(_, plan) { plan } else { none }
}

// Another arrangement that fits the slot as it is. One in the same format is preferred.
pub fn Attempt.alternative(self) -> Trial? {
  @trials
    .filter(trial => trial.fits())
    .min_by(trial => trial.arrangement.format != @chosen.arrangement.format)
}
