import extra/zoomable { Zoomable }
import ../game
import ./slate { Slate }

pub view LightTable() {
  <section class="light-table" aria-label="Light table">
    <Zoomable label="Light table" class="glass">
      <svg viewBox="-3500 -3000 59000 23000" role="img" aria-label="The fossil wing">
        <Slate fossil={game.fossil} number={game.current.slate}/>
      </svg>
    </Zoomable>
    <p class="fossil-key">"Fossil, {game.fossil.cell_count()} cells"</p>
  </section>
}
