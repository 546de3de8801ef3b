// The side of the page where the project is typed in.
import widgets/tabs
import ../rules/reading { Place }
import ./blocks { Blocks }
import ./captions { Captions }
import ./fields
import ./settings { Settings }

type Section = credits | captions | settings

var section = Section.credits

// The slot isn't in any section.
fn section_of(place: Place) -> Section? {
  match place {
    :block(_) | :hold(_) | :block_start(_) => :credits
    :caption(_) | :caption_time | :caption_timecode => :captions
    :start | :minimum | :speed | :card_fade => :settings
    :slot => none
  }
}

// Brings a mistake into view, and puts the focus there.
pub fn reveal_place(place: Place) {
  if section_of(place) is some(part) { @section = part }
  match place {
    :block(id) => blocks.open(id)
    :caption(id) => captions.reveal_caption(id)
    :hold(id) | :block_start(id) => {
      blocks.open(id)
      fields.focus(place)
    }
    else => fields.focus(place)
  }
}

pub view Editor() {
  <aside class="editor" aria-label="Project">
    <tabs.Tabs
      id="editor"
      aria-label="Parts of the project"
      items={Section.all}
      selected={@section}
      on.select={@section = value}
    >
      view label(tab) {
        match tab {
          :credits => "Credits"
          :captions => "Captions"
          :settings => "Settings"
        }
      }
    </tabs.Tabs>
    <tabs.Panel id="editor">
      match @section {
        :credits => <Blocks/>
        :captions => <Captions/>
        :settings => <Settings/>
      }
    </tabs.Panel>
  </aside>
}
