// Takes the place of the preview when there's no fit, and says what would give one.
import ../desk
import ../rules/fit { Arrangement }
import ../rules/job { Job }
import ../rules/obstacle { Obstacle }
import ../rules/outcome { Attempt }
import ../rules/project { Block }
import ../rules/timecode { Rate }
import ../rules/typed_time
import ./editor

pub view Refusal() {
  <div class="refusal" role="status">
    match desk.fit {
      :refused(attempt) => <Refused attempt={attempt}/>
      :no_names => {
        <h2>"Nobody to credit yet"</h2>
        <p>"Add a cast list, a department or a single card, and type or paste its names."</p>
      }
      :mistaken(mistake) => {
        <h2>"Something needs mending"</h2>
        <p>{mistake.message}</p>
        if mistake.place != :slot {
          <button on.click={editor.reveal_place(mistake.place)}>"Show me"</button>
        }
      }
      :rejected => {
        <h2>"This fit failed its final check"</h2>
        <p>"That's a fault in the builder. Another arrangement or slot may get round it."</p>
      }
      :fitted(_, _) => {}
    }
  </div>
}

view Refused(attempt: Attempt) {
  live job = attempt.job
  live arranged = "As {attempt.chosen.arrangement.description()}"

  match attempt.chosen.verdict {
    :too_short(extra) => {
      <h2 class="shortfall">"Needs {@job.rate.length_text(extra)} more"</h2>
      <p>
        "{@arranged}, {@job.credits.size.with_noun("name", "names")} "
        if @job.has_terms() { "can't keep their terms " } else { "can't be read " }
        "in {@job.slot.with_noun("frame", "frames")}. "
        "It takes {extra.with_noun("more frame", "more frames")}."
      </p>
      <Remedies attempt={attempt}>
        <SlotOffer frames={@job.slot + extra} rate={@job.rate}/>
      </Remedies>
    }
    :too_long(excess) => {
      <h2 class="shortfall">"The slot is {excess.with_noun("frame", "frames")} too long"</h2>
      <p>
        "{@arranged}, the credits can't keep their terms and fill "
        "{@job.slot.with_noun("frame", "frames")}, or any longer slot."
      </p>
      <Remedies attempt={attempt}>
        <SlotOffer frames={@job.slot - excess} rate={@job.rate}/>
      </Remedies>
    }
    :no_slot(obstacle) => {
      block = desk.project.blocks[obstacle.block]
      <h2 class="shortfall">"No slot would help"</h2>
      <p>"{@arranged}, {reason(block, obstacle, @job)}"</p>
      <Remedies attempt={attempt}>
        <button class="primary" on.click={editor.reveal_place(:block(block.id))}>"Show me"</button>
      </Remedies>
    }
    :fits(_) => {}
  }
}

fn reason(block: Block, obstacle: Obstacle, job: Job) -> Text {
  if obstacle.early_by is some(frames) {
    return "“{block.title()}” starts {frames.with_noun("frame", "frames")} too early for the blocks before it."
  }

  is_held_list = block.kind != :solo and job.terms.get(obstacle.block)?.hold is not none
  hint = if is_held_list {
    " A list with a hold has to fit on one card, clear of the captions."
  } else {
    ""
  }

  "“{block.title()}” is the first block at which the terms can't all be kept.{hint}"
}

// `children` is the first remedy, and another arrangement may be a second.
view Remedies(attempt: Attempt, children: view()) {
  <div class="row">
    children()
    if attempt.alternative() is some(other) {
      <button on.click={rearrange(other.arrangement)}>
        "Use {other.arrangement.description()}"
      </button>
    }
  </div>
}

view SlotOffer(frames: Int, rate: Rate) {
  live typed = rate.length_timecode(frames)

  fn accept() {
    slot = @typed
    desk.change(it => it.slot = copy slot)
  }

  if typed_time.parse(@typed, rate) is none {
    <p>"But no slot can reach 100 hours."</p>
  } else {
    <button class="primary" on.click={accept()}>"Make the slot {@typed}"</button>
  }
}

// If the builder was choosing the columns, it goes on doing so, and will find these.
fn rearrange(arrangement: Arrangement) {
  desk.change(it => {
    it.format = arrangement.format
    if it.columns is not none { it.columns = arrangement.columns }
  })
}
