import ./drafts { Draft }
import ./reading

test "each slot has just one depth, and it's the one that its captions need" (draft: Draft) {
  job = reading.job_of(draft.project()) catch _ { return }
  found = depths(job.captions, draft.caption_lines)
  for start in [0, job.slot] + job.captions.map(caption => max(caption.start, 0)) {
    for slot in max(start, 1)..=start + 1 {
      expect found.filter(it => it.shortest <= slot <= it.longest).map(it => Int(it.lines))
        == [draft.lines_needed(slot: slot)]
    }
  }
}
