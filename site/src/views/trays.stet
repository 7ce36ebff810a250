import ../game
import ./card { Card }

pub view Trays() {
  <section class="trays" aria-label="Dragonflies">
    <ul class="tray">
      for one in game.current.founders { <Card one={one}/> }
    </ul>
  </section>
}
