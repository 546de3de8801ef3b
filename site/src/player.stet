// The preview's playhead.
import ./desk

var position = 0

pub var is_playing = false

// The slot may have been shortened since the playhead was put where it is.
pub live frame = @position.clamp(0, @last_frame)

// The position of the cue that's at the playhead.
pub live on_air = if desk.plan is some(plan) { some(plan.cue_at(@frame)) } else { none }

// The ids of the blocks that have a name in that cue.
pub live blocks_on_air: Set<Int> = if desk.plan is some(plan) and @on_air is some(at) {
  Set.of(plan.credits_in(plan.cues[at]).map(credit => desk.project.blocks[credit.block].id))
} else {
  Set()
}

live last_frame = (desk.plan?.job.slot else 1) - 1

pub fn seek(to: Int) {
  @is_playing = false
  @position = to.clamp(0, @last_frame)
}

pub fn toggle() {
  if desk.plan is none { return }
  if not @is_playing and @frame == @last_frame { @position = 0 }
  @is_playing = not @is_playing
}

// Goes to the start of this cue, or if it's there already, of the one before.
pub fn previous_cue() {
  plan = desk.plan else return
  seek(plan.cues.last_where(cue => cue.start < @frame)?.start else 0)
}

pub fn next_cue() {
  plan = desk.plan else return
  seek(plan.cues.first_where(cue => cue.start > @frame)?.start else @last_frame)
}

// Goes to where a name is easiest to see: its card's first frame at full strength, or halfway up
// its roll.
pub fn show_credit(credit: Size) {
  plan = desk.plan else return
  if credit >= plan.job.credits.size { return }
  showing = plan.showing(credit)
  is_rolling = plan.cues[showing.cue].motion is :roll(_)
  seek(showing.span.start + if is_rolling { showing.span.frames() / 2 } else { 0 })
}

pub fn show_block(id: Int) {
  block = desk.project.blocks.find_where(it => it.id == id) else return
  show_credit(desk.plan?.job.credits.find_where(credit => credit.block == block) else return)
}

// The frame is worked out from the time since playing began, so that no error builds up.
task play {
  run while @is_playing
  restart on desk.project.rate

  first = @frame
  began = await Window.next_frame()
  loop {
    now = await Window.next_frame()
    elapsed = (now - began).to_int_clamped(0, 1 << 40)
    reached = first + desk.project.rate.frames_in(elapsed, :down)
    if desk.plan is none {
      @is_playing = false
    } else if reached > @last_frame {
      seek(@last_frame)
    } else {
      @position = reached
    }
  }
}
