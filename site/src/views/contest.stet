// The sentences about tonight's contest that the opening panel and the help share.
import ../game
import ../rules/judging { front_runners, score_to_beat }
import ../rules/wording { names }

pub view Contest() {
  live rivals = front_runners(game.judges)

  <p class="contest">
    "Tonight’s judges are " <b>{names(game.judges)}</b>
    if @rivals.size == 1 { ". The one to beat is " } else { ". The ones to beat are " }
    <b>{names(@rivals)}</b> ", with {score_to_beat(game.judges)}."
  </p>
}
