import icons { Icon }
import ../fresh_start
import ../game
import ../keys
import ./drawer { Drawer }
import ./help { Help }
import ./life_story { LifeStory }
import ./scrapbook { Scrapbook }

action start_over() {
  skip if running

  _ = await fresh_start.start_if_sure(
    game.number,
    "Start this party again?",
    detail: "Everyone will forget you.",
    accept: "Start again",
  )
}

pub view Toolbar() {
  <div class="toolbar">
    <button class="ghost" aria-label="Life story" on.click={keys.open(:life_story)}>
      <Icon name={icons.book_open}/><span class="wide-only">"Life story"</span>
    </button>
    <button class="ghost" aria-label="Scrapbook" on.click={keys.open(:scrapbook)}>
      <Icon name={icons.book_heart}/><span class="wide-only">"Scrapbook"</span>
    </button>
    <button
      class="ghost icon"
      aria-label="Start over"
      data-tip="Start over"
      disabled={game.party.moves.is_empty()}
      on.click={start_over()}
    >
      <Icon name={icons.rotate_ccw}/>
    </button>
    <button
      class="ghost icon"
      aria-label="How to play"
      data-tip="How to play"
      on.click={keys.open(:help)}
    >
      <Icon name={icons.circle_question_mark}/>
    </button>
  </div>
  match keys.reading {
    some(:life_story) => <Drawer title="Your life story" on.close={keys.close()}>
      <LifeStory/>
    </Drawer>
    some(:scrapbook) => <Drawer title="Your scrapbook" is_wide={true} on.close={keys.close()}>
      <Scrapbook/>
    </Drawer>
    some(:help) => <Drawer title="How to play" on.close={keys.close()}><Help/></Drawer>
    none => {}
  }
}
