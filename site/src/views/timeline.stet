// The cues and the captions, laid along the slot.
import ../desk
import ../player
import ../rules/fit { Trial }
import ../rules/job { Job }
import ../rules/plan { Plan }
import ../rules/ruler
import ../rules/timecode { Rate }

// How wide a colon is, at most.
const colon_in_digits = 0.6

// Time that's lacking is drawn beyond the end of the slot, and time that's left over inside it.
pub view Timeline(job: Job, trial: Trial) {
  live length = job.slot + trial.extra()

  <div class="timeline">
    <div class="scrub">
      <Ruler length={@length} rate={job.rate}/>
      if desk.plan is some(plan) {
        <Cues plan={plan}/>
        <Playhead job={job}/>
      } else {
        <div class="lane cues">
          <Bar class="allowed" start={0} end={job.slot} length={@length}>"Slot"</Bar>
          if trial.verdict is :too_short(extra) {
            <Bar class="overrun" start={job.slot} end={@length} length={@length}>
              "+{job.rate.length_text(extra)}"
            </Bar>
          } else if trial.verdict is :too_long(excess) {
            <Bar class="overrun" start={job.slot - excess} end={job.slot} length={@length}>
              "−{job.rate.length_text(excess)}"
            </Bar>
          }
        </div>
      }
    </div>
    <Captions job={job} length={@length}/>
  </div>
}

// Each label has the room up to the next mark. Its own width is taken from that as padding, so the
// style sheet can hide it if too little is left.
view Ruler(length: Int, rate: Rate) {
  live ticks = ruler.ticks(length, rate)

  <div class="ruler" aria-hidden="true">
    for i, tick in @ticks {
      <Bar
        start={tick.frame}
        end={@ticks.get(i + 1)?.frame else length}
        length={length}
        style.padding-right="{F64(tick.text.size - 1) + colon_in_digits}ch"
      >
        <span>{tick.text}</span>
      </Bar>
    }
  </div>
}

view Cues(plan: Plan) {
  <div class="lane cues">
    for i, cue in plan.cues key i {
      <Bar
        class="cue kind-{plan.credits_in(cue)[0].kind.name}"
        class.rolling={cue.motion is :roll(_)}
        class.on-air={player.on_air == i}
        start={cue.start}
        end={cue.end()}
        length={plan.job.slot}
      >
        <b>{plan.title_of(cue)}</b>
        <span>{plan.job.rate.length_text(cue.frames)}</span>
      </Bar>
    }
  </div>
}

// The slider can't be seen. It lies over the lanes, to give them a slider's dragging and keys.
view Playhead(job: Job) {
  <input
    type="range"
    aria-label="Playhead"
    aria-valuetext={job.timecode(player.frame)}
    min="0"
    max={job.slot - 1}
    value={player.frame}
    on.input={player.seek(value)}
    on.keydown.space.prevent={player.toggle()}
  />
  <div class="playhead" style.left="{percent(player.frame, job.slot)}%"></div>
}

view Captions(job: Job, length: Int) {
  <div class="lane captions">
    for i, caption in job.captions.filter(it => it.overlaps(0, length)) key i {
      <Bar
        class="caption"
        start={max(caption.start, 0)}
        end={min(caption.end, length)}
        length={length}
      >
        <span>{caption.lines.join(" ")}</span>
      </Bar>
    }
    if not job.captions.any(it => it.overlaps(0, length)) {
      <p>"No captions during the credits"</p>
    }
  </div>
}

view Bar(start: Int, end: Int, length: Int, children: view(), ...div) {
  <div style.left="{percent(start, length)}%" style.width="{percent(end - start, length)}%" ...>
    children()
  </div>
}

fn percent(frames: Int, length: Int) -> F64 {
  (F64(frames) * 100_000.0 / F64(length)).round() / 1000.0
}
