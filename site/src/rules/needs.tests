import ./helpers { cast_of, held_exactly, message_for, single_cards }
import ./outcome
import ./project { Block, Project, TypedTerms }

test "an exact hold that can't be kept says what stands in its way" {
  equal = held_exactly("4", has_equal_time: true)
  expect message_for(single_cards([held_exactly("75f"), held_exactly("74f")]))
    == "“Card 1” is held for exactly 74 frames, but its card needs 75 frames."
  expect message_for(single_cards([equal, TypedTerms { hold: "101f", has_equal_time: true }]))
    == "“Card 0” is held for exactly 100 frames, but it has equal time with “Card 1”, which needs 101 frames."
  expect message_for(single_cards([
    equal,
    held_exactly("6"),
    equal,
    held_exactly("5", has_equal_time: true),
  ]))
    == "“Card 3” is held for exactly 125 frames, but it has equal time with “Card 0”, which is held for exactly 100."
}

test "an exact hold has to cover a list's whole reading load, or a single card's longest name" {
  // With its heading, the list has 18 characters, and each takes a frame.
  var project = Project { ..cast_of("Nurse | Ann\nBo"), minimum: "1f", speed: "25", slot: "18f" }
  project.blocks[0].terms = held_exactly("18f")
  expect outcome.of(project) is :fitted(_, _)
  project.blocks[0].terms = held_exactly("17f")
  expect message_for(project)?.ends_with("needs 18 frames.") == true
  project.blocks[0] = Block { ..project.blocks[0], kind: :solo, names: "Ann\nBartholomew" }
  expect message_for(project)?.ends_with("needs 19 frames.") == true
}
