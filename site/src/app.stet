import widgets/toasts
import widgets/tooltips
import ./views/light_table { LightTable }
import ./views/nursery { Nursery }
import ./views/report { Report }
import ./views/trays { Trays }

view Page() {
  <div class="room dark">
    <header class="masthead"><h1>"The Wing in the Slate"</h1></header>
    <main>
      <div class="study"><LightTable/><Report/></div>
      <div class="pondside"><Trays/><Nursery/></div>
    </main>
    <toasts.ToastList/>
    <tooltips.Tooltips/>
  </div>
}
