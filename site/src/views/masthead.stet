import widgets/dialog
import ../game
import ../rules/likeness { percent, revival }
import ./logbook { Logbook }
import ./report { Story }

table Leaflet | title: Str {
  help        | "How to play"
  logbook     | "Logbook"
}

pub view Masthead() {
  var open: Leaflet? = none
  live best = game.current.drawer.closest().likeness

  <header class="masthead">
    <h1>"The Wing in the Slate"</h1>
    <p class="standing">
      <span>"Slate {game.current.slate}"</span>
      <progress aria-label="Toward the fossil" max={revival} value={@best}></progress>
      <span>
        "Closest " <b>{percent(@best)}</b>
        if game.current.is_revived() { ", flying again" } else { ", goal {revival / 10}%" }
      </span>
    </p>
    <div class="tools">
      for leaflet in Leaflet.all {
        <button class="ghost small" on.click={@open = leaflet}>{leaflet.title}</button>
      }
      <button class="ghost small" on.click={game.ask_for_next_slate()}>"Next slate"</button>
    </div>
  </header>
  if @open is some(leaflet) {
    <dialog.Dialog class="leaflet" aria-label={leaflet.title} on.close={@open = none}>
      // If the focus went to Close, a long leaflet would open scrolled to its end.
      <div tabindex="-1" autofocus>
        match leaflet {
          :help => <Story/>
          :logbook => {
            <h2>"Logbook"</h2>
            <Logbook pond={game.current}/>
          }
        }
      </div>
      <footer><button on.click={@open = none}>"Close"</button></footer>
    </dialog.Dialog>
  }
}
