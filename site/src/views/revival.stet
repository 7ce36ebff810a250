import widgets/dialog
import ../game
import ../rules/dragonfly { Dragonfly }
import ../rules/likeness { percent }
import ../rules/wing { grow }
import ./flight { Flight }

// The end of a slate's story, shown once, when the first wing reaches the goal.
pub view Revival(one: Dragonfly) {
  live origin = one.origin
  live living = grow(@origin)

  <dialog.Dialog class="revival" aria-label="It flies again" on.close={game.end_celebration()}>
    <svg
      viewBox="1200 -5000 49600 27500"
      role="img"
      aria-label="{one.name()}, flying over the pond"
    >
      <Flight one={one} wing={@living}/>
    </svg>
    <h2>"It flies again."</h2>
    <p>
      "After {one.season().with_noun("season", "seasons")}, {one.name()} has the wing in the slate: "
      "{percent(one.likeness)} alike, with {@living.cell_count()} cells "
      "to the fossil's {game.fossil.cell_count()}."
    </p>
    <footer>
      <button on.click={game.end_celebration()}>"Stay by the pond"</button>
      <button
        class="primary"
        on.click={
          game.end_celebration()
          game.ask_for_next_slate()
        }
      >
        "Find another fossil"
      </button>
    </footer>
  </dialog.Dialog>
}
