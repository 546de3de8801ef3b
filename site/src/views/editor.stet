// The side of the page where the project is typed in.
import widgets/tabs
import ../rules/reading { Place }
import ./blocks { Blocks }
import ./captions { Captions }
import ./settings { Settings }

type Section = credits | captions | settings

var section = Section.credits

// Brings a mistake into view, and puts the focus there.
pub fn reveal_place(place: Place) {
  match place {
    :block(id) => {
      @section = :credits
      blocks.open(id)
    }
    :hold(id) => reveal_term(id, "hold")
    :block_start(id) => reveal_term(id, "starts-at")
    :caption(id) => {
      @section = :captions
      captions.reveal_caption(id)
    }
    :slot => Window.focus("slot")
    :start => reveal_field(:settings, "start")
    :minimum => reveal_field(:settings, "minimum")
    :speed => reveal_field(:settings, "speed")
    :card_fade => reveal_field(:settings, "card-fade")
    :caption_time => reveal_field(:captions, "caption-time")
    :caption_timecode => reveal_field(:captions, "caption-timecode")
  }
}

fn reveal_term(id: Int, field: Str) {
  blocks.open(id)
  reveal_field(:credits, "{field}-{id}")
}

fn reveal_field(part: Section, id: Str) {
  @section = part
  Window.focus(id)
}

pub view Editor() {
  <aside class="editor" aria-label="Project">
    <tabs.Tabs
      id="editor"
      aria-label="Parts of the project"
      items={Section.all}
      selected={@section}
      on.select={@section = value}
    >
      view label(tab) {
        match tab {
          :credits => "Credits"
          :captions => "Captions"
          :settings => "Settings"
        }
      }
    </tabs.Tabs>
    <tabs.Panel id="editor">
      match @section {
        :credits => <Blocks/>
        :captions => <Captions/>
        :settings => <Settings/>
      }
    </tabs.Panel>
  </aside>
}
