import ./drafts { Draft }
import ./helpers { cast_of, message_for }

test "there's nothing to fit without a name" { expect of(cast_of(" \nGuard |")) == :no_names }

test "whatever is typed, a fit is never rejected by its own check" (
  blocks: List<Block>,
  like: Project,
  card_fade: u8?,
) {
  project = Project {
    ..like,
    blocks,
    captions: [],
    start: "0",
    slot: "20",
    minimum: "1",
    speed: "60",
    card_fade: "{card_fade else 0}f",
  }

  expect of(project) != :rejected and of(like) != :rejected
}

test "a project is fitted, or is told of a slot that fits where a frame less doesn't" (
  draft: Draft,
) {
  project = draft.project()
  outcome = of(project)
  expect outcome != :rejected
  if outcome is :fitted(attempt, plan) { expect plan.job == attempt.job }
  :refused(attempt) = outcome else return
  offered = attempt.job.slot + attempt.chosen.extra()
  expect of(Project { ..project, slot: "{offered}f" }).plan()?.job.slot == offered
  expect of(Project { ..project, slot: "{offered - 1}f" }) is :refused(_)
}

test "a line that fits isn't called too wide because of another" {
  role = "The second assistant to the lighthouse keeper's elder daughter"
  name = "Anastasia Featherstonehaugh-Cholmondeley"
  expect message_for(cast_of("{role} | Al\nCook | {name}"))
    == "“{role}” and “{name}” are too wide to line up in one block. Shorten one, or split the block."
}

type Letters = Int where 0 <= it <= 42

test "what's quoted as too wide is too wide with no other line" (sizes: List<(Letters, Letters)>) {
  lines = sizes.map(((role, name)) => ("M".repeat(role), "W".repeat(name + 1)))
  message = message_for(cast_of(lines.map(it => "{it.0} | {it.1}").join("\n"))) else return

  // Roles are all M and names all W, so the message shows which of each it blames.
  role = "M".repeat(message.bytes.count(c => c == 'M'))
  name = "W".repeat(message.bytes.count(c => c == 'W'))
  expect message_for(cast_of("{role} | {name}")) is not none
  expect message.contains("too wide for the picture")
    == lines.any(it => it.0 == role and it.1 == name)
}
