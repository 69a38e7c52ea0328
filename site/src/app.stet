import ./views/clock { TimeLeft }
import ./views/house { House }
import ./views/panel { Panel }
import ./views/scoreboard { Scoreboard }

view Page() {
  <div class="page light">
    <header><h1>"Best Costume Goes to Bear"</h1><TimeLeft/></header>
    <main>
      <div class="scene"><House/><Scoreboard/></div>
      <Panel/>
    </main>
  </div>
}
