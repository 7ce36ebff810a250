import ./views/light_table { LightTable }

view Page() {
  <div class="room dark">
    <header class="masthead"><h1>"The Wing in the Slate"</h1></header>
    <main><LightTable/></main>
  </div>
}
