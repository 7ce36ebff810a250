import widgets/dialog
import widgets/toasts
import widgets/tooltips
import ./game
import ./rules/pond
import ./views/forecast { Forecast }
import ./views/light_table { LightTable }
import ./views/masthead { Masthead }
import ./views/nursery { Nursery }
import ./views/refusal { Refusal }
import ./views/report { Report }
import ./views/revival { Revival }
import ./views/trays { Trays }

// A game is only given up after the player has agreed to it.
claim before game.leave_slate(_) { dialog.confirm returned true }
claim never uses pond.Pond.new except [game.leave_slate, game.starting_pond]
claim never uses Storage.set except [game.change]

view Page() {
  <div class="room dark">
    <Masthead/>
    <main>
      <LightTable/>
      <Report/>
      <div class="pondside"><Trays/><Nursery/></div>
      <Forecast/>
    </main>
    if game.celebrated is some(one) { <Revival one={one}/> }
    <dialog.ConfirmDialog/>
    if game.is_save_refused { <Refusal/> }
    <toasts.ToastList/>
    <tooltips.Tooltips/>
  </div>
}
