// Small jobs for the tests of the rules.
import ./job { Credit, Job, Kind }

// Each block is a kind and a number of names. Every name has ten characters, as in "Person 007",
// and there are no headings or roles, so a reading load is easy to work out by hand.
pub fn credits_of(blocks: [(Kind, Int)]) -> List<Credit> {
  var credits = List<Credit>()
  for block, (kind, count) in blocks {
    for _ in 0..count {
      name = "Person {credits.size.zero_pad(3)}"
      credits.push(Credit { block, kind, heading: "", role: "", name })
    }
  }

  credits
}

// The minimum is 50 frames, and each name takes 10 frames to read.
pub fn job_of(blocks: [(Kind, Int)], slot: Int) -> Job {
  Job { credits: credits_of(blocks), rate: :fps_25, slot, minimum: 50, speed: 25 }
}
