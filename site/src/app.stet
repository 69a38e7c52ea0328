import ./views/house { House }
import ./views/panel { Panel }

view Page() {
  <div class="page light">
    <header><h1>"Best Costume Goes to Bear"</h1></header>
    <main>
      <div class="scene"><House/></div>
      <Panel/>
    </main>
  </div>
}
