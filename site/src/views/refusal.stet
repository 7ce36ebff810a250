import widgets/dialog
import ../game

// This stands in front of the whole page, since any move would be saved over the old game.
pub view Refusal() {
  // Escape doesn't close it, and the focus starts off the button, so no stray key can agree.
  <dialog.AlertDialog aria-label="Unreadable game" on.close={}>
    <h2 tabindex="-1" autofocus>"Your saved game couldn't be read."</h2>
    <p>
      "It may be damaged, or come from a newer version of this page, so try reloading first. "
      "If you start again at slate 1, a copy of it stays in this browser's storage."
    </p>
    <footer><button on.click={game.start_again()}>"Start again"</button></footer>
  </dialog.AlertDialog>
}
