import widgets/tabs
import ../game
import ../rules/trays { Tray, cards }
import ./card { Card }

// A caption that came and went with those who are leaving would move their cards.
table caption(tray: Tray) -> Str {
  :pond   => "These stay, and can be parents. Any marked “leaving” fly off with the next brood, unless you pin them or choose them."
  :brood  => "These fly off with the next brood. Pin one to keep it in the pond."
  :drawer => "Each was the closest yet in its season, and can still be a parent."
}

pub view Trays() {
  <section class="trays" aria-label="Dragonflies">
    <tabs.Tabs
      id="trays"
      aria-label="Trays"
      items={Tray.all.filter(tray => not cards(game.current, tray).is_empty())}
      selected={game.tray}
      on.select={game.open_tray(value)}
    >
      view label(tray) { {tray.label} }
    </tabs.Tabs>
    <tabs.Panel id="trays">
      <p class="caption">{caption(game.tray)}</p>
      <ul key={game.tray} class="tray tray-{game.tray.name}">
        for one in cards(game.current, game.tray) { <Card one={one}/> }
      </ul>
    </tabs.Panel>
  </section>
}
