// The whole chain around a part, and whose review time is being eaten in it.
import widgets/tabs
import ../../share/outline { Outline }
import ./chain_map { ChainMap }
import ./chain_timeline { ChainTimeline }
import ./review_days { Squeeze }

table Drawing | label: Str {
  map         | "Map"
  timeline    | "Timeline"
}

// This is outside the view, so that it lasts as someone goes from part to part.
var drawing = Drawing.map

pub view ChainSection(chain: Outline, selected: Size) {
  <section>
    <h2>"The chain"</h2>
    <div class="squeezes">
      for i, level in chain.squeezed() key i { <Squeeze chain={chain} level={level}/> }
    </div>
    <tabs.Tabs
      id="drawing"
      aria-label="Drawings"
      items={Drawing.all}
      selected={@drawing}
      on.select={@drawing = value}
    >
      view label(choice) { {choice.label} }
    </tabs.Tabs>
    <tabs.Panel id="drawing">
      match @drawing {
        :map => <ChainMap chain={chain} selected={selected}/>
        :timeline => <ChainTimeline chain={chain} selected={selected}/>
      }
    </tabs.Panel>
  </section>
}
