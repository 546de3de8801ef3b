import widgets/dialog
import widgets/shortcuts
import ../commands

pub view Help() {
  // The page doesn't hear a key that's pressed in a dialog.
  <dialog.Dialog
    aria-label="Help"
    on.close={commands.close_help()}
    on.keydown={_ = commands.undo_or_redo(event)}
  >
    <div class="stack">
      <h2>"How it works"</h2>
      <p>
        "Stack your blocks, set the slot, and enter the captions that play over it. "
        "The builder uses the fewest columns that fit, and shares the frames by how much there is to read."
      </p>
      <p>
        "The cues always add up to the slot. Every name is shown in order for at least the minimum "
        "time, clear of any caption, and a single card is never shared. "
        "If that can't be done, you're told how much more time it takes."
      </p>
      <p>
        "Open a block to give it a contract's terms: a hold, equal time with other single cards, or a timecode to start at. "
        "Each is kept to the frame, or you're told what would help."
      </p>
      <p>
        "Type a time as " <code>"12.5"</code> ", " <code>"1:30"</code> ", "
        <code>"00:00:12:12"</code> " or " <code>"312f"</code> "."
      </p>
      <shortcuts.Sheet commands={commands.all}/>
      <button on.click={commands.close_help()}>"Close"</button>
    </div>
  </dialog.Dialog>
}
