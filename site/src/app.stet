import widgets/toasts
import widgets/tooltips
import ./commands
import ./desk
import ./files
import ./player
import ./views/editor { Editor }
import ./views/top_bar { TopBar }
import ./views/help { Help }
import ./views/monitor { Monitor }
import ./views/refusal { Refusal }
import ./views/reports { Reports }
import ./views/slot_bar { SlotBar }
import ./views/timeline { Timeline }
import ./views/transport { Transport }

view Page() {
  <div
    class="app dark"
    on.keydown={commands.press(event)}
    on.drop={for file in event.files { files.open(file) }}
  >
    <TopBar/>
    <Editor/>
    <main class="suite">
      <SlotBar/>
      <Preview/>
      if desk.plan is some(plan) { <Reports plan={plan}/> }
    </main>
    if commands.shows_help { <Help/> }
    <toasts.ToastList/>
    <tooltips.Tooltips/>
  </div>
}

view Preview() {
  var shows_guides = true

  <section class="preview" aria-label="Preview and timeline">
    <div id="screen" class="screen">
      if desk.plan is some(plan) {
        <Monitor plan={plan} frame={player.frame} shows_guides={@shows_guides}/>
      } else {
        <Refusal/>
      }
    </div>
    <Transport shows_guides={edit @shows_guides}/>
    if desk.attempt is some(attempt) {
      <Timeline job={attempt.job} trial={attempt.chosen}/>
    }
  </section>
}
