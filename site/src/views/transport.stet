// The preview's buttons, and its clock.
import icons { Icon }
import ../desk
import ../player

pub view Transport(edit shows_guides: Bool) {
  <fieldset class="transport" aria-label="Playback" disabled={desk.plan is none}>
    <button
      class="icon ghost"
      aria-label="Previous cue"
      data-tip="Previous cue"
      data-tip-keys="J"
      on.click={player.previous_cue()}
    >
      <Icon name={icons.skip_back}/>
    </button>
    <button
      class="icon play"
      aria-label={if player.is_playing { "Pause" } else { "Play" }}
      on.click={player.toggle()}
    >
      <Icon name={if player.is_playing { icons.pause } else { icons.play }}/>
    </button>
    <button
      class="icon ghost"
      aria-label="Next cue"
      data-tip="Next cue"
      data-tip-keys="L"
      on.click={player.next_cue()}
    >
      <Icon name={icons.skip_forward}/>
    </button>
    if desk.plan is some(plan) {
      <span class="clock">{plan.job.timecode(player.frame)}</span>
      <span class="on-air muted">"Cue {(player.on_air else 0) + 1} of {plan.cues.size}"</span>
    } else {
      <span class="clock muted">"--:--:--:--"</span>
    }
    <label class="guides">
      <input type="checkbox" role="switch" checked={edit @shows_guides}/>"Guides"
    </label>
  </fieldset>
}
