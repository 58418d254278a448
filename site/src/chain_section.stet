// The whole chain around a part, and whose review time is being eaten in it.
import ../../share/outline { Outline }
import ./chain_map { ChainMap }
import ./review_days { Squeeze }

pub view ChainSection(chain: Outline, selected: Size) {
  <section>
    <h2>"The chain"</h2>
    <div class="squeezes">
      for i, level in chain.squeezed() key i { <Squeeze chain={chain} level={level}/> }
    </div>
    <ChainMap chain={chain} selected={selected}/>
  </section>
}
