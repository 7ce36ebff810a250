import widgets/tabs
import ../game { Tray }
import ../rules/dragonfly { Dragonfly }
import ./card { Card }

fn contents(tray: Tray) -> List<Dragonfly> {
  match tray {
    :pond => game.current.founders
    :brood => game.current.brood
  }
}

pub view Trays() {
  <section class="trays" aria-label="Dragonflies">
    <tabs.Tabs
      id="trays"
      aria-label="Trays"
      items={Tray.all.filter(tray => not contents(tray).is_empty())}
      selected={game.tray}
      on.select={game.open_tray(value)}
    >
      view label(tray) { {tray.label} }
    </tabs.Tabs>
    <tabs.Panel id="trays">
      <ul class="tray tray-{game.tray.name}">
        for one in contents(game.tray) { <Card one={one}/> }
      </ul>
    </tabs.Panel>
  </section>
}
