import icons { Icon }
import widgets/dialog
import ../game
import ./drawer { Drawer }
import ./life_story { LifeStory }

type Reading = life_story

var reading: Reading? = none

action start_over() {
  skip if running

  is_sure = game.party.phase == :over
    or await dialog.confirm(
      "Start this party again?",
      detail: "Everyone will forget you.",
      accept: "Start again",
      decline: "Keep playing",
    )
  if is_sure { game.start(game.number) }
}

pub view Toolbar() {
  <div class="toolbar">
    <button class="ghost" aria-label="Life story" on.click={@reading = :life_story}><Icon name={icons.book_open}/><span class="wide-only">"Life story"</span></button>
    <button
      class="ghost icon"
      aria-label="Start over"
      data-tip="Start over"
      disabled={game.party.moves.is_empty()}
      on.click={start_over()}
    >
      <Icon name={icons.rotate_ccw}/>
    </button>
  </div>
  if @reading == :life_story {
    <Drawer title="Your life story" on.close={@reading = none}><LifeStory/></Drawer>
  }
}
