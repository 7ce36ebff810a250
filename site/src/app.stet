import widgets/dialog
import widgets/toasts
import widgets/tooltips
import ./game
import ./views/light_table { LightTable }
import ./views/masthead { Masthead }
import ./views/nursery { Nursery }
import ./views/report { Report }
import ./views/revival { Revival }
import ./views/trays { Trays }

view Page() {
  <div class="room dark">
    <Masthead/>
    <main>
      <div class="study"><LightTable/><Report/></div>
      <div class="pondside"><Trays/><Nursery/></div>
    </main>
    if game.celebrated is some(one) { <Revival one={one}/> }
    <dialog.ConfirmDialog/>
    <toasts.ToastList/>
    <tooltips.Tooltips/>
  </div>
}
