// Takes the place of the preview when there's no fit, and says what would give one.
import ../desk
import ../rules/fit { Arrangement }
import ../rules/outcome { Attempt }
import ./editor

pub view Refusal() {
  <div class="refusal" role="status">
    match desk.fit {
      :refused(attempt) => <TooShort attempt={attempt}/>
      :no_names => {
        <h2>"Nobody to credit yet"</h2>
        <p>"Add a cast list, a department or a single card, and type or paste its names."</p>
      }
      :mistaken(mistake) => {
        <h2>"Something needs mending"</h2>
        <p>{mistake.message}</p>
        if mistake.place != :slot {
          <button on.click={editor.reveal_place(mistake.place)}>"Show me"</button>
        }
      }
      :rejected => {
        <h2>"This fit failed its final check"</h2>
        <p>"That's a fault in the builder. Another arrangement or slot may get round it."</p>
      }
      :fitted(_, _) => {}
    }
  </div>
}

view TooShort(attempt: Attempt) {
  live job = attempt.job
  live extra = attempt.chosen.extra()
  live longer_slot = @job.rate.length_timecode(@job.slot + @extra)

  fn lengthen() {
    slot = @longer_slot
    desk.change(it => it.slot = copy slot)
  }

  <h2 class="shortfall">"Needs {@job.rate.length_text(@extra)} more"</h2>
  <p>
    "As {attempt.chosen.arrangement.description()}, {@job.credits.size.with_noun("name", "names")} "
    "can't be read in {@job.slot.with_noun("frame", "frames")}. "
    "It takes {@extra.with_noun("more frame", "more frames")}."
  </p>
  <div class="row">
    <button class="primary" on.click={lengthen()}>"Make the slot {@longer_slot}"</button>
    if attempt.alternative() is some(other) {
      <button on.click={rearrange(other.arrangement)}>
        "Use {other.arrangement.description()}"
      </button>
    }
  </div>
}

// If the builder was choosing the columns, it goes on doing so, and will find these.
fn rearrange(arrangement: Arrangement) {
  desk.change(it => {
    it.format = arrangement.format
    if it.columns is not none { it.columns = arrangement.columns }
  })
}
