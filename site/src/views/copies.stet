// The buttons that keep a copy of the scrapbook in a file.
import icons { Icon }
import ../game

pub view Copies() {
  <div class="row">
    <button disabled={game.scrapbook.is_empty()} on.click={game.save_copy()}>
      <Icon name={icons.download}/>"Save a copy"
    </button>
  </div>
}
