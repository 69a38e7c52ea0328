import widgets/dialog
import widgets/tooltips
import ./fresh_start
import ./game
import ./keys
import ./spotlight
import ./views/ceremony { Ceremony, Scorecard }
import ./views/clock { TimeLeft }
import ./views/house { House }
import ./views/panel { Panel }
import ./views/scoreboard { Scoreboard }
import ./views/toolbar { Toolbar }
import ./views/warning { SaveWarning }

// Another tab can change the evening while a question is open, and only this function checks that.
claim never uses dialog.confirm except [fresh_start.start_if_sure]

view Page() {
  <div class="page light" on.keydown={keys.press(event)}>
    <header>
      <hgroup>
        <h1>"Best Costume Goes to Bear"</h1>
        <p id="party">"Party {game.number.with_commas()}"</p>
      </hgroup>
      <TimeLeft/>
      <Toolbar/>
    </header>
    <main
      id={spotlight.play_area}
      class.panel-first={not game.is_engaged and game.party.phase != :over}
    >
      <div class="scene">
        if game.party.phase == :over { <Ceremony/> <Scorecard/> } else { <House/> <Scoreboard/> }
      </div>
      <Panel/>
    </main>
    if keys.reading is none { <SaveWarning/> }
    <dialog.ConfirmDialog/>
    <tooltips.Tooltips/>
  </div>
}
